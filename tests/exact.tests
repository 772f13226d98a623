// Judges any matrix in big integers, so that no cancellation can hide how thin it is or which way
// it faces. It calls none of the package's code.

import big { Integer }
import ./plain

pub fn determinant_sign<n>(matrix: [[F64; n]; n]) -> Int { determinant(whole(matrix)).sign() }

// Returns each stretch as a fraction of the largest, in falling order, to about four digits. The
// matrix scales areas by at most its two largest stretches, and volumes by all three.
pub fn relative_stretches<n>(matrix: [[F64; n]; n]) -> List<F64> {
  if plain.largest_entry(matrix) == 0.0 { return List.filled(n, 0.0) }
  rows = whole(matrix)
  unit = in_units_of(plain.largest_entry(matrix), last_bit(matrix))
  length = plain.largest_stretch(plain.rescaled(matrix))
  volume = ratio(determinant(rows), unit.pow(n)).abs() / length.powi(n)
  if n == 2 { return [1.0, volume] }

  var cofactors = [[0.0; n]; n]
  for i in 0..n {
    for j in 0..n { cofactors[i][j] = ratio(cofactor(rows, i, j), unit.pow(2)) }
  }

  area = plain.largest_stretch(cofactors) / length.powi(2)
  [1.0, area, if area == 0.0 { 0.0 } else { volume / area }]
}

// Multiplies a matrix by a power of two that makes every entry whole.
fn whole<n>(matrix: [[F64; n]; n]) -> List<List<Integer>> {
  exponent = last_bit(matrix)
  matrix.map(row => row.map(x => in_units_of(x, exponent)))
}

// Every entry is a multiple of two to this power.
fn last_bit<n>(matrix: [[F64; n]; n]) -> Int {
  exponents = matrix.flat_map(row => row.map(x => x.frexp().1 - 53))
  exponents.min() else panic("a matrix has entries")
}

fn in_units_of(x: F64, unit_exponent: Int) -> Integer {
  (fraction, exponent) = x.frexp()
  digits = fraction.ldexp(53).to_int() else panic("a finite F64 has 53 bits")
  Integer.from_int(digits).shl(exponent - 53 - unit_exponent)
}

fn cofactor(rows: [List<Integer>], i: Int, j: Int) -> Integer {
  (a, b, x, y) = ((i + 1) % 3, (i + 2) % 3, (j + 1) % 3, (j + 2) % 3)
  rows[a][x].mul(rows[b][y]).sub(rows[a][y].mul(rows[b][x]))
}

fn determinant(rows: [List<Integer>]) -> Integer {
  if rows.size == 2 {
    return rows[0][0].mul(rows[1][1]).sub(rows[0][1].mul(rows[1][0]))
  }

  var sum = Integer.from_int(0)
  for j in 0..3 { sum = sum.add(rows[0][j].mul(cofactor(rows, 0, j))) }
  sum
}

fn ratio(a: Integer, b: Integer) -> F64 { a.divide_to_float(b) else panic("the ratio is small") }

test "it sees a determinant that schoolbook arithmetic rounds to zero" {
  matrix = [[1e9 + 1, 1e9], [1e9, 1e9 - 1]]
  expect plain.determinant(matrix) == 0.0 and determinant_sign(matrix) == -1
  expect relative_stretches(matrix)[1].is_near(2.5e-19, 1e-23)
}

test "it finds stretches that were hidden between two turns" {
  (before, after) = (plain.turn_about<3>([1, 2, 3], 1), plain.turn_about<3>([3, -1, 2], 2))
  matrix = plain.product(after, plain.product(plain.diagonal([8e-6, -8.0, 2.0]), before))
  stretches = relative_stretches(matrix)
  expect determinant_sign(matrix) == -1
  expect stretches[1].is_near(0.25, 1e-14) and stretches[2].is_near(1e-6, 1e-14)
}
