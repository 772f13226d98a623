import affine { Flattening, Handedness, Matrix, Tolerance, Transform }
import random { Rng }
import ./exact
import ./plain { diagonal, image, is_near }
import ./samples

test "a shadow loses the direction of the light, and lands on the ground" {
  shadow = Transform([[1, 0, -0.75], [0, 1, 0], [0, 0, 0]])
  expect shadow.flattening() is some(flat)
    and is_near(flat.lost[0], [0.6, 0, 0.8])
    and flat.normals == [[0.0, 0.0, 1.0]]
}

test "a transform that keeps nothing loses the coordinate axes" {
  expect Transform([[0, 0], [0, 0]], [3, 4]).flattening()
    == Flattening<2> { lost: [[1, 0], [0, 1]], normals: [[1, 0], [0, 1]] }
}

test "small isn't flat" {
  size = each(5e-324, 1e-200, 1.0, F64.max_value())
  expect Transform(diagonal([size, size, size])).handedness() == :unmirrored
  expect Transform(diagonal([size, -size, size])).handedness() == :mirrored
}

test "the tolerance decides how thin is flat" {
  thin = Transform(diagonal([1.0, -1e-7]))
  expect thin.handedness() == :mirrored and thin.flattening() is none
  expect thin.handedness(affine.f32_tolerance) == :flat
}

test "handedness is the sign of the exact determinant" {
  for matrix in samples.every_sign_matrix<2>() {
    expect Transform(matrix).handedness() == by_sign(plain.determinant(matrix))
  }

  for matrix in samples.every_sign_matrix<3>() {
    expect Transform(matrix).handedness() == by_sign(plain.determinant(matrix))
  }
}

fn by_sign(determinant: F64) -> Handedness {
  if determinant > 0.0 { :unmirrored } else if determinant < 0.0 { :mirrored } else { :flat }
}

test "every lost direction is found, and no other" (seed: u64) {
  var rng = random.new(seed)
  for _ in 0..20 {
    expect_losses_found<2>(edit rng)
    expect_losses_found<3>(edit rng)
  }
}

fn expect_losses_found<n>(edit rng: Rng) {
  stretches = samples.vector_from<n>(edit rng, [0, 0, 1, -1, 0.5, 1e-9, -1e-9])
  matrix = samples.with_stretches(edit rng, stretches)
  transform = Transform(matrix)
  expect transform.handedness() == by_sign(plain.determinant(diagonal(stretches)))

  lost_count = stretches.count(stretch => stretch == 0.0)
  expect (transform.flattening() is none) == (lost_count == 0)
  flat = transform.flattening() else return
  expect flat.lost.size == lost_count and flat.normals.size == lost_count
  expect plain.are_orthonormal(flat.lost) and plain.are_orthonormal(flat.normals)

  error = 1e-13 * plain.largest_entry(matrix)
  expect flat.lost.all(direction => is_near(image(matrix, direction), [0.0; n], error))
  expect flat.normals.all(
    normal => is_near(image(plain.transpose(matrix), normal), [0.0; n], error)
  )
}

test "hard matrices face the way that exact arithmetic says, and lose what it says" (seed: u64) {
  for matrix in samples.matrices<2>(seed) { expect_as_exact(matrix) }
  for matrix in samples.matrices<3>(seed) { expect_as_exact(matrix) }
}

test "a direction is lost at half the tolerance, and not just over it" (seed: u64) {
  var rng = random.new(seed)
  for tolerance in samples.tolerances {
    stretches = [1.0, 0.49 * tolerance, -0.49 * tolerance, 0.51 * tolerance, -0.51 * tolerance]
    [a, b] = samples.vector_from<2>(edit rng, stretches)
    expect_as_exact(samples.with_stretches(edit rng, [1.0, a]))
    expect_as_exact(samples.with_stretches(edit rng, [1.0, a, b]))
  }
}

// The judge's own stretches are only this accurate, so it can't rule on one that's nearer to the
// edge of flatness.
const doubt = 1e-3

fn expect_as_exact<n>(matrix: Matrix<n>) {
  transform = Transform(matrix)
  stretches = exact.relative_stretches(matrix)
  hand = by_sign(F64(exact.determinant_sign(matrix)))
  for tolerance in samples.tolerances {
    edge = tolerance / 2
    flattening = transform.flattening(tolerance)
    lost_count = flattening?.lost.size else 0
    expect lost_count >= stretches.count(stretch => stretch <= edge * (1 - doubt))
    expect lost_count <= stretches.count(stretch => stretch <= edge * (1 + doubt))
    expect transform.handedness(tolerance) == if lost_count > 0 { :flat } else { hand }
    if flattening is some(flat) {
      expect_lost(plain.rescaled(matrix), flat.lost, tolerance)
      expect_lost(plain.transpose(plain.rescaled(matrix)), flat.normals, tolerance)
    }
  }
}

fn expect_lost<n>(matrix: Matrix<n>, directions: [[F64; n]], tolerance: Tolerance) {
  longest = tolerance / 2 * (1 + doubt) * plain.largest_stretch(matrix)
  expect plain.are_orthonormal(directions)
  for direction in directions { expect plain.length(image(matrix, direction)) <= longest }
}

test "a lost direction or a normal is the nearest to a positive coordinate axis" {
  line = Transform(plain.product(diagonal([0.0, 4.0, -3.0]), [[3.0, 4.0, 0.0]; 3]))
  flat = line.flattening() else panic("a line is flat")
  expect is_near(flat.lost[0], [0, 0, 1]) and is_near(flat.lost[1], [0.8, -0.6, 0])
  expect is_near(flat.normals[0], [1, 0, 0]) and is_near(flat.normals[1], [0, 0.6, 0.8])
}
