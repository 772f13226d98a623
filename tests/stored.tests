// Matrices that have lost digits in a file, down to the limits that README.md gives.

import affine { Class, Handedness, Matrix, Track, Transform, f32_tolerance }
import math { pi }
import random { Rng }
import ./plain { diagonal, image, is_near, is_near_matrix, product }
import ./samples { Storage }

test "a shape as small as 0.3 keeps its class and its handedness" (seed: u64) {
  var rng = random.new(seed)
  cases: List<([F64; 3], Class, Handedness)> = [
    ([1, 1, -1], :isometry, :mirrored),
    ([0.3, 0.3, 0.3], :similarity, :unmirrored),
    ([0.3, 0.3, 0], :flat, :flat),
    ([0.3, 0, 0], :flat, :flat),
  ]
  for (stretches, class, hand) in cases {
    matrix = samples.with_stretches(edit rng, stretches)
    for storage in Storage.all {
      stored = Transform(storage.matrix(matrix))
      expect stored.classify(f32_tolerance) == class and stored.handedness(f32_tolerance) == hand

      lost = stored.flattening(f32_tolerance)?.lost else []
      expect lost.size == stretches.count(stretch => stretch == 0.0)
      expect lost.all(direction => is_near(image(matrix, direction), [0, 0, 0], 10 * storage.noise))
    }
  }
}

test "a smaller shape needs a tolerance of 3e-6 over its size, if it's written to six places" (
  seed: u64,
) {
  var rng = random.new(seed)
  for size in [0.01, 1e-4] {
    cases: List<(F64, Class)> = [(size, :similarity), (0, :flat)]
    for (depth, class) in cases {
      matrix = Storage.to_six_places.matrix(samples.with_stretches(edit rng, [size, size, depth]))
      expect Transform(matrix).classify(3e-6 / size) == class
    }
  }
}

test "the values that a stored matrix was built from come back, and noise gets no stretch" (
  seed: u64,
) {
  var rng = random.new(seed)
  rotation = samples.rotation<3>(edit rng)
  stretch = [1.0, samples.pick(edit rng, [0, 0.5]), 3.0]
  [xy, xz] = samples.vector<2>(edit rng)
  matrix = product(rotation, product(diagonal(stretch), [[1, xy, xz], [0, 1, 0], [0, 0, 1]]))
  for storage in Storage.all {
    (factors, error) =
      (Transform(storage.matrix(matrix)).factors(f32_tolerance), 30 * storage.noise)
    expect is_near_matrix(factors.rotation.matrix, rotation, error) and factors.reflection is none
    expect is_near(factors.stretch, stretch, error) and is_near(factors.shear, [xy, xz, 0], error)
    expect (factors.stretch[1] == 0.0) == (stretch[1] == 0.0)
  }
}

test "a sprite that's thin along x gets no shear from six places" {
  // This is a stretch by (0.0001, 1), and then a turn of 40 degrees.
  factors = Transform([[0.000077, -0.642788], [0.000064, 0.766044]]).factors(f32_tolerance)
  expect is_near(factors.shear, [0], 1e-5) and is_near(factors.stretch, [0.0001, 1], 1e-6)
  expect factors.rotation.angle().to_degrees().is_near(40, 1e-4)
}

test "a slanting shadow that's written to six places loses the axis that it was built without" {
  // Its y column is three times its x column.
  shadow = Transform([
    [-0.145717, -0.437152, -0.155641],
    [0.129104, 0.387311, -0.221528],
    [0.045812, 0.137437, 0.129234],
  ])
  factors = shadow.factors(f32_tolerance)
  expect is_near(factors.stretch, [0.2, 0, 0.3], 1e-6) and is_near(factors.shear, [3, 0, 0], 1e-5)
}

test "noise isn't magnified, whichever axes of a stored shape are thin or lost" (seed: u64) {
  var rng = random.new(seed)
  for _ in 0..10 {
    expect_shape_found<2>(edit rng)
    expect_shape_found<3>(edit rng)
  }
}

// Draws a stretch times a shear. Only a lost axis is sheared, onto an axis before it.
fn thin_shape<n>(edit rng: Rng) -> Matrix<n> {
  sizes = [0.0, 0.0, 1e-4, 1e-3, 0.01, 0.3, 1.0]
  var stretch = samples.vector_from<n>(edit rng, sizes)
  stretch[rng.below(n)] = samples.pick(edit rng, [0.5, 1])
  var shape = diagonal(stretch)
  for j in 1..n {
    i = rng.below(j)
    if stretch[j] == 0.0 and stretch[i] != 0.0 {
      shape[i][j] = samples.pick(edit rng, [-1, 1]) * samples.pick(edit rng, sizes)
    }
  }

  shape
}

fn expect_shape_found<n>(edit rng: Rng) {
  shape = thin_shape<n>(edit rng)
  matrix = product(samples.rotation<n>(edit rng), shape)
  for storage in Storage.all {
    tolerance = if storage == :as_f64 { affine.default_tolerance } else { f32_tolerance }
    (factors, error) = (Transform(storage.matrix(matrix)).factors(tolerance), 5 * storage.noise)
    for i, stretch in factors.stretch {
      expect stretch.is_near(shape[i][i], error) and (stretch == 0.0) == (shape[i][i] == 0.0)
    }

    // A shear is a ratio, so it has only as many digits as the stretch that it's divided by. It
    // also keeps the noise from an axis that's up to four times as long.
    for at, shear in factors.shear {
      (i, j) = [(0, 1), (0, 2), (1, 2)][at]
      if shape[i][i] == 0.0 {
        expect shear == 0.0
      } else {
        built = shape[i][j] / shape[i][i]
        expect shear.is_near(built, (2 + built.abs()) * error / shape[i][i])
      }
    }
  }
}

test "the polar factors that a stored matrix was built from come back" (seed: u64) {
  var rng = random.new(seed)
  (rotation, axes) = (samples.rotation<3>(edit rng), samples.rotation<3>(edit rng))
  amounts = diagonal([1.0, samples.pick(edit rng, [0, 0.5]), 3.0])
  stretch = product(plain.transpose(axes), product(amounts, axes))
  for storage in Storage.all {
    polar = Transform(storage.matrix(product(rotation, stretch))).polar(f32_tolerance)
    expect is_near_matrix(polar.rotation.matrix, rotation, 10 * storage.noise)
    expect is_near_matrix(polar.stretch, stretch, 10 * storage.noise) and polar.reflection is none
  }
}

test "a tile in any quarter-turned pose reflects the same axis, however it's stored" (seed: u64) {
  var rng = random.new(seed)
  for _ in 0..5 {
    expect_same_reflection<2>(edit rng)
    expect_same_reflection<3>(edit rng)
  }
}

fn expect_same_reflection<n>(edit rng: Rng) {
  angles = samples.per_pair_from<n>(edit rng, [0, pi / 2, pi, -pi / 2])
  shape = product(plain.reflection<n>(0), diagonal(samples.vector_from<n>(edit rng, [0.5, 1, 2])))
  pose = product(plain.turn_by_angles<n>(angles), shape)
  expected = Transform(pose).polar().reflection

  noisy = Transform(samples.with_noise(edit rng, pose))
  expect noisy.factors(f32_tolerance).reflection == expected
  expect noisy.polar(f32_tolerance).reflection == expected
  expect Track(samples.keyframes([noisy.linear]), f32_tolerance).curves()[0].reflection == expected
}

test "a stretch of 100 that's stored as F32 still has its fixed plane" (seed: u64) {
  var rng = random.new(seed)
  axes = samples.rotation<3>(edit rng)
  matrix = product(plain.transpose(axes), product(diagonal([1.0, 1.0, 100.0]), axes))
  expect Transform(Storage.as_f32.matrix(matrix)).fixed_set(f32_tolerance) is :plane(plane)
    and plain.dot(plane.normal, axes[2]).abs().is_near(1, 1e-12)
}

test "a distant hinge isn't called a screw, at the tolerance that its turn needs" (seed: u64) {
  var rng = random.new(seed)
  cases: List<(Storage, F64, F64)> = [
    (:as_f32, 0.5, f32_tolerance),
    (:to_six_places, 10, f32_tolerance),
    (:to_six_places, 1, 1e-4),
    (:to_six_places, 0.1, 1e-3),
  ]
  [axis, across, _] = samples.rotation<3>(edit rng)
  for (storage, degrees, tolerance) in cases {
    turn = plain.turn_about<3>(axis, degrees.to_radians())
    var shift = image(turn, across)
    for i in 0..3 { shift[i] = 10_000 * (across[i] - shift[i]) }
    expect Transform(storage.matrix(turn), storage.vector(shift)).fixed_set(tolerance) is :line(_)
  }
}

test "a stretch of 3 that's written to six significant digits still has its fixed plane" (
  seed: u64,
) {
  var rng = random.new(seed)
  axes = samples.rotation<3>(edit rng)
  matrix = product(plain.transpose(axes), product(diagonal([1.0, 1.0, 3.0]), axes))
  expect Transform(to_six_digits(matrix)).fixed_set(f32_tolerance) is :plane(_)
}

test "a shape that's written to six significant digits keeps its class" (seed: u64) {
  var rng = random.new(seed)
  cases: List<(F64, Class)> = [(1.6, :similarity), (0, :flat)]
  for (depth, class) in cases {
    matrix = to_six_digits(samples.with_stretches(edit rng, [1.6, 1.6, depth]))
    expect Transform(matrix).classify(f32_tolerance) == class
  }
}

test "a rotation that's written to four places needs a tolerance of 1e-3" {
  turn = Transform([[0.7828, -0.482, 0.3937], [0.5488, 0.8329, -0.0715], [-0.2935, 0.2721, 0.9164]])
  expect turn.classify(f32_tolerance) == :general and turn.fixed_set(f32_tolerance) is :point(_)
  expect turn.classify(1e-3) == :rigid and turn.fixed_set(1e-3) is :line(_)
}

test "to six significant digits, a fixed line 5 units from the origin can need 1e-4" {
  stretch = Transform([[1.19847, 0.101127], [0.101127, 1.05153]], [-1.11376, -0.567488])
  expect stretch.fixed_set(f32_tolerance) is :sliding_line(_, _)
  expect stretch.fixed_set(1e-4) is :line(line) and is_near(line.point, [4.455, 2.270], 0.001)
}

// An entry of just over 1 loses the most.
fn to_six_digits(take matrix: Matrix<3>) -> Matrix<3> {
  for edit row in matrix {
    for edit x in row {
      x = x.round_to(if x.abs() < 1 { 6 } else { 5 })
    }
  }

  matrix
}
