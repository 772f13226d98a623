// Draws whole motions, and expects the blend of each one's ends to retrace it.

import affine { Blend, Matrix, Transform }
import math { pi }
import random { Rng }
import ./known_motion { KnownMotion, Stretch, any_motion }
import ./plain { diagonal, image, is_near, is_near_matrix, product }
import ./samples { pick }

// Stretches along the first few rows of `axes`, and loses the rest.
fn stretch_along<n>(edit rng: Rng, axes: Matrix<n>, kept_count: Int) -> Stretch<n> {
  var amounts = [0.0; n]
  for i in 0..kept_count { amounts[i] = pick(edit rng, [0.5, 1, 3]) }
  Stretch { axes, amounts }
}

// Draws a motion whose ends keep this many directions, and are stretched along unrelated axes.
fn keeping<n>(edit rng: Rng, first_kept: Int, last_kept: Int) -> KnownMotion<n> {
  require first_kept >= last_kept

  (first_axes, last_axes) = (samples.rotation<n>(edit rng), samples.rotation<n>(edit rng))
  start = stretch_along(edit rng, first_axes, first_kept)
  end = stretch_along(edit rng, last_axes, last_kept)

  // The smallest turn to a point is no turn at all, and to a line it's about an axis across it.
  any_angle = 6 * rng.float() - 3
  angle = if last_kept == 0 { 0.0 } else { pick(edit rng, [0, 1e-9, 1e-4, any_angle, any_angle]) }
  var motion = any_motion(edit rng, start, end, angle)
  if n == 3 and last_kept == 1 {
    for i, x in image(motion.orientation, last_axes[1]) { motion.axis[i] = x }
  }

  motion
}

fn expect_retraced<n>(motion: KnownMotion<n>) {
  for (storage, tolerance) in samples.precisions {
    (start, end) = (motion.at(0, storage), motion.at(1, storage))
    (forward, backward) = (Blend(start, end, tolerance), Blend(end, start, tolerance))
    for fraction in [0.1, 0.5, 0.8] {
      expected = motion.at(fraction)
      expect is_same_pose(forward.at(fraction), expected, 100 * storage.noise)
      expect is_same_pose(backward.at(1 - fraction), expected, 100 * storage.noise)
    }

    // However noisy an end is, the blend leaves it without a jump.
    expect is_same_pose(forward.at(1e-15), start, 1e-13)
    expect is_same_pose(forward.at(1 - 1e-15), end, 1e-13)
  }
}

fn is_same_pose<n>(a: Transform<n>, b: Transform<n>, error: F64) -> Bool {
  is_near_matrix(a.linear, b.linear, error) and is_near(a.shift, b.shift, error)
}

test "a blend retraces a motion between any two solid shapes" (seed: u64) {
  var rng = random.new(seed)
  expect_retraced(keeping<2>(edit rng, 2, 2))
  expect_retraced(keeping<3>(edit rng, 3, 3))
}

test "a blend retraces a motion from a solid shape to a sheet, a line or a point" (seed: u64) {
  var rng = random.new(seed)
  for kept in 0..2 { expect_retraced(keeping<2>(edit rng, 2, kept)) }
  for kept in 0..3 { expect_retraced(keeping<3>(edit rng, 3, kept)) }
}

test "a blend retraces a motion between two flat shapes" (seed: u64) {
  var rng = random.new(seed)
  for (first, last) in [(1, 1), (1, 0), (0, 0)] {
    expect_retraced(keeping<2>(edit rng, first, last))
  }

  for (first, last) in [(2, 2), (2, 1), (2, 0), (1, 0), (0, 0)] {
    expect_retraced(keeping<3>(edit rng, first, last))
  }
}

test "a line in space becomes another by the smallest turn that fits both" (seed: u64) {
  var rng = random.new(seed)
  (axes, orientation) = (samples.rotation<3>(edit rng), samples.rotation<3>(edit rng))

  // The kept directions are one angle apart, and their images are another. No turn that's smaller
  // than the difference could make up for that.
  apart = pick(edit rng, [0, pi / 2, 0.2 + 2.7 * rng.float()])
  images_apart = pick(edit rng, [apart, 0.2 + 2.7 * rng.float()])
  last_axes = product(plain.turn_about<3>([0, 0, 1], -apart), axes)
  expect_retraced(KnownMotion<3> {
    start: stretch_along(edit rng, axes, 1),
    end: stretch_along(edit rng, last_axes, 1),
    orientation,
    axis: image(orientation, axes[2]),
    angle: images_apart - apart,
    shifts: ([0, 0, 0], [1, 2, 3]),
  })
}

test "a shape that's scaled from one of its axes to another doesn't twist" {
  tilt = plain.turn_about<3>([1, 2, 3], 2)
  (start, end) =
    (product(tilt, diagonal([2.0, 0.0, 0.0])), product(tilt, diagonal([0.0, 4.0, 0.0])))
  frame = Blend(Transform(start), Transform(end)).at(0.5)
  expect is_near_matrix(frame.linear, product(tilt, diagonal([1.0, 2.0, 0.0])))
}

test "noise doesn't choose how a shape opens out between two flattenings onto one line" (
  seed: u64,
) {
  var rng = random.new(seed)
  tilt = plain.turn_about<3>(samples.rotation<3>(edit rng)[0], 1)
  start = product(tilt, [[1, 0, 0], [0, 0, 0], [0, 0, 0]])
  end = product(tilt, [[0.7, 1.3, 0], [0, 0, 0], [0, 0, 0]])
  expected = Blend(Transform(start), Transform(end)).at(0.5)
  for (storage, tolerance) in samples.precisions {
    blend = Blend(Transform(storage.matrix(start)), Transform(storage.matrix(end)), tolerance)
    expect is_same_pose(blend.at(0.5), expected, 100 * storage.noise)
  }
}
