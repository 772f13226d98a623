import affine { Flattening, Handedness, Transform }
import random { Rng }
import ./plain { diagonal, image, is_near }
import ./samples

test "a shadow loses the direction of the light, and lands on the ground" {
  shadow = Transform([[1, 0, -0.75], [0, 1, 0], [0, 0, 0]])
  expect shadow.flattening() is some(flat)
    and is_near(flat.lost[0], [0.6, 0, 0.8])
    and flat.normals == [[0.0, 0.0, 1.0]]
}

test "a transform that keeps nothing loses the coordinate axes" {
  expect Transform([[0, 0], [0, 0]], [3, 4]).flattening()
    == Flattening<2> { lost: [[1, 0], [0, 1]], normals: [[1, 0], [0, 1]] }
}

test "small isn't flat" {
  size = each(5e-324, 1e-200, 1.0, F64.max_value())
  expect Transform(diagonal([size, size, size])).handedness() == :unmirrored
  expect Transform(diagonal([size, -size, size])).handedness() == :mirrored
}

test "the tolerance decides how thin is flat" {
  thin = Transform(diagonal([1.0, -1e-7]))
  expect thin.handedness() == :mirrored and thin.flattening() is none
  expect thin.handedness(affine.f32_tolerance) == :flat
}

test "handedness is the sign of the exact determinant" {
  for matrix in samples.every_sign_matrix<2>() {
    expect Transform(matrix).handedness() == by_sign(plain.determinant(matrix))
  }

  for matrix in samples.every_sign_matrix<3>() {
    expect Transform(matrix).handedness() == by_sign(plain.determinant(matrix))
  }
}

fn by_sign(determinant: F64) -> Handedness {
  if determinant > 0.0 { :unmirrored } else if determinant < 0.0 { :mirrored } else { :flat }
}

test "every lost direction is found, and no other" (seed: u64) {
  var rng = random.new(seed)
  for _ in 0..20 {
    expect_losses_found<2>(edit rng)
    expect_losses_found<3>(edit rng)
  }
}

fn expect_losses_found<n>(edit rng: Rng) {
  stretches = samples.vector_from<n>(edit rng, [0, 0, 1, -1, 0.5, 1e-9, -1e-9])
  matrix = samples.with_stretches(edit rng, stretches)
  transform = Transform(matrix)
  expect transform.handedness() == by_sign(plain.determinant(diagonal(stretches)))

  lost_count = stretches.count(stretch => stretch == 0.0)
  expect (transform.flattening() is none) == (lost_count == 0)
  flat = transform.flattening() else return
  expect flat.lost.size == lost_count and flat.normals.size == lost_count
  expect plain.are_orthonormal(flat.lost) and plain.are_orthonormal(flat.normals)

  error = 1e-13 * plain.largest_entry(matrix)
  expect flat.lost.all(direction => is_near(image(matrix, direction), [0.0; n], error))
  expect flat.normals.all(
    normal => is_near(image(plain.transpose(matrix), normal), [0.0; n], error)
  )
}
