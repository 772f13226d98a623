// The Euler angles at gimbal lock: first of a single transform's factors, and then of curves.

import affine { Matrix, Rotation, Tolerance, Track, Transform, Vector, f32_tolerance }
import math { pi }
import random
import ./curve_checks { expect_angles, expect_multiplied_back }
import ./plain { diagonal, is_near, product, turn_by_angles, turned }
import ./samples { keyframes, pick }

test "a quarter turn about y that was stored as F32 reads as just that" {
  transform = Transform([[-4.37e-8, 0, 1], [0, 1, 0], [-1, 0, -4.37e-8]])
  rotation =
    each(transform.factors(f32_tolerance).rotation, transform.polar(f32_tolerance).rotation)
  expect is_near(rotation.euler_angles(), [0, pi / 2, 0], 1e-7)
}

fn both_rotations(matrix: Matrix<3>, tolerance: Tolerance) -> [Rotation<3>; 2] {
  [Transform(matrix).factors(tolerance).rotation, Transform(matrix).polar(tolerance).rotation]
}

test "noise doesn't hide gimbal lock in either kind of factors, even of a sheet or a needle" (
  seed: u64,
) {
  var rng = random.new(seed)
  for scale in [[1.0, 1.0, 1.0], [0.3, 1.0, 2.0], [0.0, 1.0, 1.0], [0.01, 0.01, 1.0]] {
    angles = [6 * rng.float() - 3, pick(edit rng, [-pi / 2, pi / 2]), 0]
    stored = samples.with_noise(edit rng, product(turn_by_angles<3>(angles), diagonal(scale)))
    for rotation in both_rotations(stored, f32_tolerance) {
      expect rotation.euler_angles()[2] == 0.0 and is_near(rotation.euler_angles(), angles, 2e-4)
    }
  }
}

test "gimbal lock reaches as far as the tolerance, and changes only the Euler angles" {
  angles = [0.5, pi / 2 - 3e-5, 0.7]
  matrix = turn_by_angles<3>(angles)
  (free, locked) = (both_rotations(matrix, 1e-5), both_rotations(matrix, 1e-4))
  expect free.all(rotation => is_near(rotation.euler_angles(), angles, 1e-10))
  expect locked.all(rotation => is_near(rotation.euler_angles(), [-0.2, pi / 2, 0], 3e-5))
  expect locked == free
}

test "near gimbal lock, Euler angles multiply back, and are locked just when a curve's are" (
  seed: u64,
) {
  var rng = random.new(seed)
  for tolerance in samples.tolerances {
    for _ in 0..5 {
      y = pick(edit rng, [-pi / 2, pi / 2])
        + pick(edit rng, [4, 40]) * tolerance * (rng.float() - 0.5)
      stretch = samples.vector_from<3>(edit rng, [0, 0.01, -1, 1, 1, 1])
      shear = samples.vector_from<3>(edit rng, [0, 0, 0.5, 0.9 * tolerance])
      turn = turn_by_angles<3>([7 * rng.float(), y, 7 * rng.float()])
      expect_euler_angles(product(turn, plain.stretched_shear(stretch, shear)), tolerance)
    }
  }
}

fn expect_euler_angles(matrix: Matrix<3>, tolerance: Tolerance) {
  var factors = Transform(matrix).factors(tolerance), polar = Transform(matrix).polar(tolerance)
  (angles, polar_angles) = (factors.rotation.euler_angles(), polar.rotation.euler_angles())
  expect angles[1].abs() <= pi / 2 and polar_angles[1].abs() <= pi / 2

  factors.rotation = Rotation<3>.from_euler_angles(angles)
  polar.rotation = Rotation<3>.from_euler_angles(polar_angles)
  expect plain.is_restored(factors.compose().linear, matrix, tolerance + 1e-14)
  expect plain.is_restored(polar.compose().linear, matrix, tolerance + 1e-14)

  // A track's only key follows the identity, so at gimbal lock its z is 0 too.
  key = Track(samples.keyframes([matrix]), tolerance).curves()[0]
  if key.angles[1].cos().powi(2) <= tolerance {
    expect (angles[2] == 0.0) == (key.angles[2] == 0.0)
  }
}

const past_both_locks: [F64; 6] = [60, 90, 120, 210, 270, 300]

test "at gimbal lock, z keeps its neighbor's value" {
  size = diagonal([each(1.0, 1e300, 1e-318); 3])
  track = Track(keyframes(past_both_locks.map(y => product(turned([20, y, 30]), size))))
  error = if size[0][0] < 1 { 0.001 } else { 1e-11 }
  expect_angles(track, past_both_locks.flat_map(y => [20, y, 30]), error)
  expect_angles(Track(keyframes([turned([20, 90, 30])])), [-10, 90, 0])
}

test "noise doesn't hide gimbal lock, even in a sheet or a needle" (seed: u64) {
  var rng = random.new(seed)
  cases: List<(Vector<3>, F64)> = [
    ([1, 1, 1], 0.001),
    ([0.3, 1, 1], 0.001),
    ([0.001, 1, 1], 0.001),
    ([0, 1, 1], 0.001),
    ([0.01, 0.01, 1], 0.01),
    ([0.001, 1, 0.001], 0.1),
  ]
  for (scale, error) in cases {
    var poses = past_both_locks.map(y => product(turned([20, y, 30]), diagonal(scale)))
    for edit pose in poses { pose = samples.with_noise(edit rng, pose) }

    track = Track(keyframes(poses), affine.f32_tolerance)
    expect_angles(track, past_both_locks.flat_map(y => [20, y, 30]), error)
    expect_multiplied_back(edit rng, track)
  }
}

test "a key that's a few tolerances from gimbal lock has its own z" {
  keys = keyframes([turned([20, 60, 30]), turned([30, 89.998, 40])])
  expect_angles(Track(keys, 1e-5), [20, 60, 30, 30, 89.998, 40], 1e-8)
  expect_angles(Track(keys, 1e-4), [20, 60, 30, 20, 89.998, 30], 1e-4)
}

test "a line isn't spun into gimbal lock" {
  keys = keyframes([diagonal([1.0; 3]), product(turned([0, 0, 90]), diagonal([0.0, 1.0, 0.0]))])
  expect_angles(Track(keys), [0, 0, 0, 0, 0, 90])
  tilted = keyframes([turned([0, 40, 0]), product(turned([0, 40, 90]), diagonal([0.0, 1.0, 0.0]))])
  expect_angles(Track(tilted), [0, 40, 0, 0, 40, 90])
}

test "keys at the edge of gimbal lock multiply back, even if they also lose a shear" (seed: u64) {
  var rng = random.new(seed)
  for tolerance in samples.tolerances {
    poses = List.filled_by(20, _ => {
      y = samples.pick(edit rng, [-pi / 2, pi / 2]) + 4 * tolerance * (rng.float() - 0.5)
      stretch = samples.vector_from<3>(edit rng, [0, 0.01, 1, 1, 1])
      shear = samples.vector_from<3>(edit rng, [0, 0.5, 0.9 * tolerance, -0.49 * tolerance])
      turn = turn_by_angles<3>([7 * rng.float(), y, 7 * rng.float()])
      product(turn, plain.stretched_shear(stretch, shear))
    })

    expect_multiplied_back(edit rng, Track(keyframes(poses), tolerance))
  }
}
