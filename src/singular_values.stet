// The singular value decomposition, by one-sided Jacobi rotations. That method never squares the
// matrix, so it finds small stretches as accurately as large ones.

import ./algebra { Matrix, Vector, dot, length, vector_by }

// The matrix takes the unit vector `input` to `stretch` times the unit vector `output`.
pub data PrincipalAxis<n> { input: Vector<n>, output: Vector<n>, stretch: F64 }

// `image` is where the matrix takes `input`. For each of its components, `magnitude` adds up the
// sizes of the terms that went into it, which bounds its rounding error.
type Column<n> { input: Vector<n>, image: Vector<n>, magnitude: Vector<n> }

const rounding = 8 * F64.epsilon()

// A shorter vector has lost digits to underflow, so it has no dependable direction.
const shortest_length = F64.smallest_normal() / F64.epsilon()

// The sweeps converge quadratically, and a 3 by 3 matrix seldom takes more than five.
const max_sweeps = 100

// Returns the axes whose stretch isn't zero, largest first. Their inputs are at right angles, and
// so are their outputs. A stretch can be n times the largest entry, and the caller must leave room
// for that.
pub fn principal_axes<n>(matrix: Matrix<n>) -> List<PrincipalAxis<n>> {
  var axes = List<PrincipalAxis<n>>()
  for column in orthogonal_columns(matrix) {
    stretch = length(column.image)
    if stretch < shortest_length { continue }
    output = vector_by<n>(i => column.image[i] / stretch)
    axes.push(PrincipalAxis { input: column.input, output, stretch })
  }

  axes.sort_by(axis => -axis.stretch)
  axes
}

fn orthogonal_columns<n>(matrix: Matrix<n>) -> [Column<n>; n] {
  var columns = [Column { input: [0.0; n], image: [0.0; n], magnitude: [0.0; n] }; n]
  for j in 0..n {
    columns[j].input[j] = 1.0
    columns[j].image = algebra.column(matrix, j)
    columns[j].magnitude = vector_by<n>(i => matrix[i][j].abs())
  }

  for _ in 0..max_sweeps {
    var has_converged = true
    for i in 0..n {
      for j in i + 1..n {
        (long, short) = orthogonalize(columns[i], columns[j]) else continue
        columns[i] = long
        columns[j] = short
        has_converged = false
      }
    }

    if has_converged { return columns }
  }

  panic("Jacobi sweeps converge for every finite matrix")
}

// Turns two columns until their images are at right angles, and returns the longer one first.
// Returns none if there's nothing to do.
fn orthogonalize<n>(a: Column<n>, b: Column<n>) -> (Column<n>, Column<n>)? {
  (a_length, b_length) = (length(a.image), length(b.image))
  (long, short) = if a_length >= b_length { (a, b) } else { (b, a) }
  (long_length, short_length) = (max(a_length, b_length), min(a_length, b_length))
  if short_length < shortest_length { return none }

  direction = vector_by<n>(i => long.image[i] / long_length)
  overlap = dot(direction, short.image) / short_length
  if overlap.abs() <= rounding { return none }

  // The turn's tangent is `slope * ratio`. That can underflow, so the short image is found without
  // it.
  ratio = short_length / long_length
  gap = (1.0 - ratio) * (1.0 + ratio)
  slope = 2.0 * overlap / (gap + length([gap, 2.0 * overlap * ratio]))
  cos = 1.0 / length([1.0, slope * ratio])
  sin = cos * slope * ratio

  longer = Column {
    input: vector_by<n>(i => cos * long.input[i] + sin * short.input[i]),
    image: vector_by<n>(i => cos * long.image[i] + sin * short.image[i]),
    magnitude: vector_by<n>(i => cos * long.magnitude[i] + sin.abs() * short.magnitude[i]),
  }

  shorter = Column {
    input: vector_by<n>(i => cos * short.input[i] - sin * long.input[i]),
    image: vector_by<n>(i => cos * (short.image[i] - slope * short_length * direction[i])),
    magnitude: vector_by<n>(i => cos * short.magnitude[i] + sin.abs() * long.magnitude[i]),
  }

  (longer, shorter.without_noise())
}

// An image that has canceled down to its rounding error is zero, and must not pass for a stretch.
fn Column.without_noise(self) -> Column<n> {
  for i in 0..n {
    if @image[i].abs() > rounding * @magnitude[i] { return self }
  }

  Column { ..self, image: [0.0; n] }
}

// Returns the axes of a symmetric matrix whose entries are at most 1, from the most stretched down.
// One that it reverses has a negative stretch.
pub fn signed_axes<n>(matrix: Matrix<n>) -> List<PrincipalAxis<n>> {
  // Adding this to every stretch makes them all positive, and moves no axis.
  lift = 4.0
  var lifted = algebra.matrix_by<n>((i, j) => (matrix[i][j] + matrix[j][i]) / 2.0)
  for i in 0..n { lifted[i][i] += lift }

  var axes = principal_axes(lifted)
  for edit axis in axes { axis.stretch -= lift }
  axes
}

// Returns the symmetric matrix that has these axes, with a new stretch in place of each one's own.
pub fn with_stretches<n>(axes: [PrincipalAxis<n>], replacement: fn(F64) -> F64) -> Matrix<n> {
  var sum = [[0.0; n]; n]
  for axis in axes {
    image = algebra.scale(axis.input, replacement(axis.stretch))
    algebra.add_outer_product(edit sum, image, axis.input)
  }

  sum
}
