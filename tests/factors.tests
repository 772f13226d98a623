import affine { Factors, Matrix, NotFinite, Rotation, Tolerance, Transform }
import math { pi }
import random
import ./helpers { reflection_matrix }
import ./plain { diagonal, is_near, is_near_matrix, product }
import ./samples { Entry }

test "round numbers come back exactly" {
  factors = Transform([[0, -3], [2, 1]], [5, 6]).factors()
  expect factors.shift == [5, 6] and factors.rotation.angle() == pi / 2
  expect factors.stretch == [2, 3] and factors.shear == [0.5]
  expect factors.reflection is none and factors.flattening is none
}

test "the shears are xy, xz and yz, and come before the stretch and the reflection" {
  factors = Transform([[2, 2, 4], [0, -3, -9], [0, 0, 4]]).factors()
  expect factors.stretch == [2, 3, 4] and factors.shear == [1, 2, 3]
  expect factors.reflection == :y and factors.rotation.angle() == 0.0
}

test "two flipped axes are a half turn" {
  factors = Transform([[-1, 0], [-0.0, -1]]).factors()
  expect factors.reflection is none and factors.rotation.angle() == pi
}

test "edited factors make a new transform" {
  var factors = Transform([[2, 1], [0, -3]]).factors()
  factors.reflection = none
  factors.shear = [0]
  expect factors.compose() == Transform([[2, 0], [0, 3]])
  factors.stretch[0] = F64.nan()
  expect factors.compose() fails NotFinite {}
}

test "a scale of zero isn't given a rotation" {
  scales = [each(0.0, 2.0), each(0.0, 3.0), each(0.0, 4.0)]
  factors = Transform(diagonal(scales)).factors()
  expect factors.stretch == scales
    and factors.shear == [0, 0, 0]
    and factors.rotation.angle() == 0.0
}

test "a slanting projection is a shear and then a stretch of zero" {
  factors = Transform([[1, 1], [0, 0]]).factors()
  expect factors.stretch == [1, 0] and factors.shear == [1] and factors.rotation.angle() == 0.0
}

test "only a stretch that doesn't fit is refused" {
  huge = F64.max_value()
  expect Transform(diagonal([huge, huge])).factors().compose().linear == diagonal([huge, huge])
  expect Transform([[huge, -huge], [huge, huge]]).factors() fails NotFinite {}
}

test "a stretch that nearly underflows still restores the matrix" {
  matrix = [[1000.0, 999.0, 0.0], [1001.0, 1000.0, 900.0], [0.0, 0.0, 900.0]]
  expect_factored(product(diagonal([each(5e-324, 1e-320, 1e-315); 3]), matrix), 1e-12)
}

test "the values that a transform was built from come back" (seed: u64) {
  var rng = random.new(seed)
  built = Factors<3> {
    shift: samples.vector<3>(edit rng),
    rotation: Rotation<3>.from_quaternion(samples.vector<4>(edit rng)),
    reflection: none,
    stretch: samples.vector_from<3>(edit rng, [0.25, 1, 3]),
    shear: samples.vector<3>(edit rng),
  }

  found = built.compose().factors()
  expect found.shift == built.shift and found.reflection is none
  expect is_near_matrix(found.rotation.matrix, built.rotation.matrix)
  expect is_near(found.stretch, built.stretch) and is_near(found.shear, built.shear)
}

test "the factors of every sign matrix restore it" {
  for matrix in samples.every_sign_matrix<2>() { expect_factored(matrix, 1e-12) }
  for matrix in samples.every_sign_matrix<3>() { expect_factored(matrix, 1e-12) }
}

test "the factors of hard matrices restore them" (seed: u64) {
  for tolerance in [1e-12, 1e-9, 0.5] {
    for matrix in samples.matrices<2>(seed) { expect_factored(matrix, tolerance) }
    for matrix in samples.matrices<3>(seed) { expect_factored(matrix, tolerance) }
  }
}

test "the factors of any matrix restore it, at any tolerance" (
  planar: [[Entry; 2]; 2],
  spatial: [[Entry; 3]; 3],
  tolerance: Tolerance,
) {
  expect_factored(samples.from_entries(planar), tolerance)
  expect_factored(samples.from_entries(spatial), tolerance)
}

test "the factors of matrices near underflow restore them" (seed: u64) {
  for matrix in samples.underflowing<2>(seed) { expect_factored(matrix, 1e-9) }
  for matrix in samples.underflowing<3>(seed) { expect_factored(matrix, 1e-9) }
}

fn expect_factored<n>(matrix: Matrix<n>, tolerance: Tolerance) {
  transform = Transform(matrix, matrix[0])
  factors = transform.factors(tolerance)
  expect plain.is_rotation(factors.rotation.matrix)
  expect (factors.reflection is not none) == (transform.handedness(tolerance) == :mirrored)
  expect factors.flattening == transform.flattening(tolerance)

  lost_count = factors.flattening?.lost.size else 0
  expect factors.stretch.count(stretch => stretch == 0.0) == lost_count
  expect factors.stretch.all(stretch => stretch >= 0.0)

  // If the class is general, only rounding may move a column that wasn't squared to a longer one.
  (restored, class) = (factors.compose(), transform.classify(tolerance))
  (columns, size) = (plain.transpose(matrix), plain.largest_stretch(matrix))
  for i, column in plain.transpose(restored.linear) {
    squaring = if is_square_to_longer(factors, i, size) { tolerance / 2 } else { 0.0 }
    error = if class == :general { 1e-14 + squaring } else { tolerance }
    expect is_near(column, columns[i], error * size + 1e-322)
  }

  expect restored.shift == transform.shift
  expect plain.is_restored(multiplied(factors), restored.linear, 1e-14)
  if factors.reflection is some(axis) {
    expect plain.is_best_reflection(factors.rotation.matrix, Int(axis), tolerance)
  }
}

// Whether axis i has no shear from some later axis that was four times as long. That one may since
// have been moved itself, but is still three times as long.
fn is_square_to_longer<n>(factors: Factors<n>, i: Int, size: F64) -> Bool {
  plain.transpose(stretched_shear(factors))[i + 1..].any(column => {
    var length = 0.0
    for x in column[i..] { length = length.hypot(x) }
    rounding = 1e-14 * size + 1e-322
    column[i].abs() <= rounding and length / 3 + rounding >= factors.stretch[i]
  })
}

// This follows README.md, so that `factors` and `compose` can't agree on a mistake.
fn multiplied<n>(factors: Factors<n>) -> Matrix<n> {
  reflection = reflection_matrix<n>(factors.reflection)
  product(factors.rotation.matrix, product(reflection, stretched_shear(factors)))
}

fn stretched_shear<n>(factors: Factors<n>) -> Matrix<n> {
  plain.stretched_shear(factors.stretch, factors.shear)
}

test "a thin axis keeps its shear, unless noise could explain it" {
  tolerance = each(samples.tolerances)
  amount = each(0.45, 0.55, 0.9, 1.1)

  // This leaves the x column that many tolerances from being at right angles to the y column.
  shear = amount * tolerance / (0.125 * 0.125)
  found = Transform([[0.125, 0.125 * shear], [0, 1]]).factors(tolerance).shear
  expect is_near(found, [if amount < 1.0 { 0.0 } else { shear }])

  // Where another shear makes the class general, only half the tolerance is put down to noise.
  general = Transform([[0.125, 0.125 * shear, 0.125], [0, 1, 0], [0, 0, 0.125]])
  expect general.factors(tolerance).shear[0].is_near(if amount < 0.5 { 0.0 } else { shear }, 1e-13)
}

test "in a general transform, an axis that isn't thin keeps even a faint shear" {
  general = Transform([[1, 1e-7, 0], [0, 3.5, 3.5], [0, 0, 1]])
  expect general.factors(affine.f32_tolerance).shear == [1e-7, 0, 1]
}

test "the factors of a shape that's only just solid aren't flat or inside out" (seed: u64) {
  var rng = random.new(seed)
  for tolerance in samples.tolerances {
    // Each of the first two columns is a few tolerances long, and may be moved.
    var shape = diagonal([0.0, 0.0, 1.0])
    for edit row in shape {
      for j in 0..2 { row[j] = 3 * tolerance * (rng.float() - 0.5) }
    }

    expect_factored(product(samples.rotation<3>(edit rng), shape), tolerance)
  }
}

test "factors restore a matrix whose columns only just depend on each other" (seed: u64) {
  var rng = random.new(seed)
  for tolerance in samples.tolerances {
    var shape = [[0.0; 3]; 3]
    for edit row in shape {
      for edit x in row {
        x = tolerance * (rng.float() - 0.5) + samples.pick(edit rng, [0, 0, 0, 1])
      }
    }

    expect_factored(product(samples.rotation<3>(edit rng), shape), tolerance)
  }
}

test "the factors of a line turn its first axis the short way" (seed: u64) {
  var rng = random.new(seed)
  direction = samples.rotation<3>(edit rng)[0]
  for first, row in [[1.0, -2.0, 3.0], [0.0, 1.0, -2.0], [0.0, 0.0, 1.0]] {
    factors = Transform(product(diagonal(direction), [row; 3])).factors()
    expect is_near(factors.stretch, diagonal([1.0; 3])[first])
    expect factors.rotation.angle().cos().is_near(direction[first], 1e-13)
  }
}
