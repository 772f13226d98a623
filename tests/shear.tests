// An importer asks for the class, and unless it's `general`, keeps the factors without their shear.

import affine { Factors, Matrix, Tolerance, Transform, f32_tolerance }
import math { pi }
import random { Rng }
import ./plain { diagonal, is_near, is_near_matrix, product }
import ./samples { Entry, Storage, pick }

test "a thin shape has a shear only at a tolerance that calls it general" {
  thin = Transform([[0.001, 0.009], [0, 1]])
  coarse = thin.factors(f32_tolerance)
  expect thin.classify(f32_tolerance) == :shear_free and coarse.shear == [0]
  expect coarse.rotation.angle().is_near(-0.009, 2e-5)
  expect is_near(coarse.stretch, [0.001, 1.00004], 2e-5)

  fine = thin.factors()
  expect thin.classify() == :general and fine.shear == [9]
  expect fine.rotation.angle() == 0.0 and fine.stretch == [0.001, 1]
}

test "a shear-free shape that's nearly flat is restored without a shear" {
  sliver = Transform([[1e-5, 0.9], [0, 1]])
  factors = sliver.factors(f32_tolerance)
  expect sliver.classify(f32_tolerance) == :shear_free and factors.shear == [0]
  expect factors.stretch.all(stretch => stretch > 0.0)
  expect is_near_matrix(factors.compose().linear, sliver.linear, 1.35e-5)
}

test "a turned scale that's written to six places has no shear, mirrored or not" {
  sign = each(1.0, -1.0)
  node = Transform([[sign * 1.732051, -1.5], [sign, 2.598076]])
  factors = node.factors(f32_tolerance)
  expect node.classify(f32_tolerance) == :shear_free and factors.shear == [0]
  expect factors.rotation.angle().is_near(0.523599, 2e-5) and is_near(factors.stretch, [2, 3], 5e-5)
  expect if sign < 0.0 { factors.reflection == :x } else { factors.reflection is none }
}

test "a rotation that's written to six places has no shear" {
  node = Transform([
    [0.782756, -0.481954, 0.393718],
    [0.548799, 0.832889, -0.071526],
    [-0.293451, 0.272059, 0.916444],
  ])
  expect node.classify(f32_tolerance) == :rigid and node.factors(f32_tolerance).shear == [0, 0, 0]
}

test "an identity has no shear, though both of its columns lean" {
  node = Transform([[1, 9e-6], [9e-6, 1]])
  expect node.classify(f32_tolerance) == :identity and node.fixed_set(f32_tolerance) == :everywhere

  factors = node.factors(f32_tolerance)
  expect factors.shear == [0]
  expect plain.is_restored(factors.compose().linear, node.linear, f32_tolerance)
}

test "a faint shear is dropped just where the class ignores it" {
  node = Transform([[1, 1e-7], [0, 3.5]])
  expect node.classify(f32_tolerance) == :shear_free and node.factors(f32_tolerance).shear == [0]
  expect node.classify() == :general and node.factors().shear == [1e-7]
}

test "a thin shape keeps a shear that the class can see" {
  node = Transform([[0.01, 0.005], [0, 1]])
  expect node.classify(f32_tolerance) == :general and node.factors(f32_tolerance).shear == [0.5]
}

test "dropping a faint shear doesn't change the other factors" {
  node = Transform([[1, 1e-7], [0, 3.5]])
  expect node.factors(f32_tolerance) == Factors { ..node.factors(), shear: [0] }
}

test "a column that leans toward two others is general if it can't be squared to both" {
  // Each pair of columns is at right angles to within 0.9 tolerances. Without a shear, z moves that
  // far along both of the others, and an eighth of a turn puts all of that in one entry.
  tolerance = each(1e-12, affine.default_tolerance, f32_tolerance)
  shape = [[1, 0, 0.9 * tolerance], [0, 1, 0.9 * tolerance], [0, 0, 0.01]]
  turned = product(plain.turn_about<3>([0, 0, 1], pi / 4), shape)
  expect Transform(shape).classify(tolerance) == :shear_free
  expect Transform(turned).classify(tolerance) == :general
  expect_agreement(shape, tolerance)
  expect_agreement(turned, tolerance)
}

test "a stored turned scale has no shear, whichever axes are thin or mirrored" (seed: u64) {
  var rng = random.new(seed)
  for storage in Storage.all {
    var stretch = samples.vector_from<3>(edit rng, [3e-5, -1e-4, 0.01, 0.3, -0.3, 1, 2])
    stretch[rng.below(3)] = pick(edit rng, [0.3, -1, 3])
    matrix = storage.matrix(product(samples.rotation<3>(edit rng), diagonal(stretch)))
    expect Transform(matrix).classify(f32_tolerance) is not :general | :flat
    expect_agreement(matrix, f32_tolerance)
  }
}

test "the class and the factors agree on shapes that are nearly turned scales" (
  seed: u64,
  any_tolerance: Tolerance,
) {
  var rng = random.new(seed)
  for tolerance in samples.tolerances[..] + [any_tolerance] {
    for size in [1.0, 1.0, 1.0, 40.0, 1e290, 1e-315] {
      expect_agreement(leaning<2>(edit rng, size, tolerance), tolerance)
      expect_agreement(leaning<3>(edit rng, size, tolerance), tolerance)
    }
  }
}

test "the class and the factors agree on hard matrices" (seed: u64) {
  for tolerance in [1e-12, f32_tolerance, 0.5] {
    for matrix in samples.matrices<2>(seed) { expect_agreement(matrix, tolerance) }
    for matrix in samples.matrices<3>(seed) { expect_agreement(matrix, tolerance) }
  }
}

test "the class and the factors agree on any matrix, at any tolerance" (
  planar: [[Entry; 2]; 2],
  spatial: [[Entry; 3]; 3],
  tolerance: Tolerance,
) {
  expect_agreement(samples.from_entries(planar), tolerance)
  expect_agreement(samples.from_entries(spatial), tolerance)
}

test "in the plane, the rule for right angles alone tells shear-free from general" (seed: u64) {
  var rng = random.new(seed)
  for tolerance in samples.tolerances {
    matrix = leaning<2>(edit rng, 1, tolerance)
    beyond = largest_lean(matrix) - tolerance * plain.largest_stretch(matrix)
    class = Transform(matrix).classify(tolerance)
    if class == :shear_free { expect beyond < 1e-15 }
    if class == :general { expect beyond > -1e-15 }
  }
}

test "in space, right angles aren't general if a turned scale is within the tolerance" (seed: u64) {
  var rng = random.new(seed)
  for _ in 0..40 {
    tolerance = pick(edit rng, samples.tolerances)
    var stretch = samples.vector_from<3>(edit rng, [1, -1, 0.3, 0.1, 10 * tolerance])
    stretch[rng.below(3)] = 1
    var matrix = product(samples.rotation<3>(edit rng), diagonal(stretch))
    for edit row in matrix {
      for edit x in row { x += tolerance * pick(edit rng, [0, 0, 0.95, -0.95]) }
    }

    if largest_lean(matrix) < tolerance * plain.largest_stretch(matrix) - 1e-15 {
      expect Transform(matrix).classify(tolerance) != :general
    }

    expect_agreement(matrix, tolerance)
  }
}

test "a shear that can only just be left out doesn't make right angles general" {
  needle = [
    [-0.9999895495408293, -9.9899997e-6, -9.961210656e-6],
    [0.0009518084040704168, 9.99e-6, 2.0009986186e-5],
    [-9.98e-6, 3.999e-5, -9.99e-6],
  ]
  expect Transform(needle).classify(f32_tolerance) == :shear_free
  expect_agreement(needle, f32_tolerance)
}

test "a barely solid shape isn't flattened to be rid of its shear" {
  // A turned scale would fit this, but only with a z stretch of under half the tolerance.
  sheet = Transform([
    [-0.0053078685, 0.3458167065, 4.3612e-6],
    [0.0051963071, -0.5886338073, 5.2798e-6],
    [-0.0066859798, -0.7307038006, 9.8015e-6],
  ])
  expect sheet.classify(f32_tolerance) == :general
  expect sheet.factors(f32_tolerance).compose().flattening(f32_tolerance) is none
}

// How far the shorter of some two columns is from being at right angles to the longer.
fn largest_lean<n>(matrix: Matrix<n>) -> F64 {
  columns = plain.transpose(matrix)
  var largest = 0.0
  for i, a in columns {
    for b in columns[..i] {
      largest = max(largest, plain.dot(a, b).abs() / max(plain.length(a), plain.length(b)))
    }
  }

  largest
}

// Draws a turned scale whose axes may be tied or barely solid, and whose columns lean toward each
// other by about the tolerance.
fn leaning<n>(edit rng: Rng, size: F64, tolerance: F64) -> Matrix<n> {
  stretches = [1.0, 1.0, 1.0, -1.0, 0.3, 0.001, 3 * tolerance, 0.6 * tolerance]
  var shape = diagonal(samples.vector_from<n>(edit rng, stretches))
  for edit row in shape {
    for edit x in row {
      any_amount = 3 * rng.float() - 1.5
      x += tolerance * pick(edit rng, [0, 0, 0, 0.9, -0.99, 1, any_amount])
    }
  }

  product(diagonal([size; n]), product(samples.rotation<n>(edit rng), shape))
}

fn expect_agreement<n>(matrix: Matrix<n>, tolerance: Tolerance) {
  transform = Transform(matrix)
  class = transform.classify(tolerance)
  if class == :flat { return }

  factors = transform.factors(tolerance)
  expect factors.shear.any(shear => shear != 0.0) == (class == :general)
  expect plain.is_restored(factors.compose().linear, matrix, tolerance)
  expect plain.is_rotation(factors.rotation.matrix) and factors.stretch.all(x => x > 0.0)
}
