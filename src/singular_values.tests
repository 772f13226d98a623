import math
import /tests/plain
import /tests/samples

test "a unit shear stretches by the golden ratio and its inverse" {
  axes = principal_axes([[1.0, 1.0], [0.0, 1.0]])
  golden = (1.0 + (5.0).sqrt()) / 2.0
  expect axes.size == 2
  expect plain.is_near([axes[0].stretch, axes[1].stretch], [golden, 1.0 / golden])
}

test "rounding noise isn't a stretch" {
  expect principal_axes([[1.0, 2.0, 3.0], [4.0, 5.0, 6.0], [7.0, 8.0, 9.0]]).size == 2
  expect principal_axes([[0.0; 3]; 3]).is_empty()
}

test "a small stretch is accurate beside a huge one" {
  expect principal_axes([[1e300, 1e-30], [0.0, 1e-30]])[1].stretch.is_near(1e-30, 1e-44)
  expect principal_axes([[1e20, 1e20], [0.0, 1.0]])[1].stretch.is_near((0.5).sqrt(), 1e-14)
}

test "the principal axes are at right angles, and add up to the matrix" (seed: u64) {
  for matrix in samples.matrices<2>(seed) { expect_decomposed(matrix) }
  for matrix in samples.matrices<3>(seed) { expect_decomposed(matrix) }
}

fn expect_decomposed<n>(matrix: Matrix<n>) {
  axes = principal_axes(matrix)
  expect plain.are_orthonormal(axes.map(axis => axis.input))
  expect plain.are_orthonormal(axes.map(axis => axis.output))
  for i in 1..axes.size { expect axes[i - 1].stretch >= axes[i].stretch }

  sum = algebra.matrix_by<n>(
    (i, j) => math.sum_of(axes, axis => axis.stretch * axis.output[i] * axis.input[j])
  )
  expect plain.is_near_matrix(sum, matrix, 1e-13 * plain.largest_entry(matrix) + shortest_length)
}
