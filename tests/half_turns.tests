import affine { Blend, Matrix, Tolerance, Transform, Vector, default_tolerance, f32_tolerance }
import math { pi }
import random { Rng }
import ./helpers { halfway }
import ./plain { diagonal, is_near_matrix, product, turn, turn_about }
import ./samples { Storage, pick }

test "a sheared shape makes a half turn counterclockwise, there and back" {
  expect is_near_matrix(halfway([[2, 1], [0, 1]], [[-2, -1], [0, -1]]), [[0, -1], [2, 1]])
  expect is_near_matrix(halfway([[-2, -1], [0, -1]], [[2, 1], [0, 1]]), [[0, 1], [-2, -1]])
}

test "a mirrored shape makes a half turn counterclockwise" {
  expect is_near_matrix(halfway([[0, 1], [1, 3]], [[0, -1], [-1, -3]]), [[-1, -3], [0, 1]])
}

const solid: Matrix<3> = [[3, -2, 2], [0, 2, -2], [0, -1, -1]]

test "a half turn in space is about the axis whose largest component is positive" {
  frame = halfway(solid, [[0, 2, -2], [3, -2, 2], [0, 1, 1]])
  expected = [
    [1.5, -0.707107, -0.707107],
    [1.5, 0.707107, 0.707107],
    [-2.121320, 2.828427, -2.828427],
  ]
  expect is_near_matrix(frame, expected, 5e-7)
}

test "x wins the tie in a half turn about (1, -1, 0)" {
  frame = halfway(solid, [[0, -2, 2], [-3, 2, -2], [0, 1, 1]])
  expected = [[1.5, -1.292893, 2.707107], [-1.5, 2.707107, -1.292893], [2.121320, 0.0, 0.0]]
  expect is_near_matrix(frame, expected, 5e-7)
}

fn sprite(degrees: Int) -> Matrix<2> {
  product(turn(F64(degrees).to_radians()), diagonal([2.0, 3.0]))
}

test "a sprite makes a half turn counterclockwise from every whole degree" {
  for degrees in 0..360 {
    (start, end, expected) = (sprite(degrees), sprite(degrees + 180), sprite(degrees + 90))
    expect is_near_matrix(halfway(start, end), expected)
    rounded = halfway(Storage.as_f32.matrix(start), Storage.as_f32.matrix(end), f32_tolerance)
    expect is_near_matrix(rounded, expected, 1e-6)
    text = Storage.to_six_places
    expect is_near_matrix(
      halfway(text.matrix(start), text.matrix(end), f32_tolerance),
      expected,
      2e-6,
    )
  }
}

test "a turn that misses a half turn by more than the tolerance goes the short way" {
  frame = halfway(diagonal([1.0; 2]), turn(-(pi - 1e-6)))
  expect is_near_matrix(frame, turn(-(pi / 2 - 5e-7)))
}

test "a turn within the tolerance counts as a half turn, and still reaches its end" {
  end = turn(-(pi - 1e-6))
  blend = Blend(Transform<2>.identity(), Transform(end), 1e-5)
  expect is_near_matrix(blend.at(0.5).linear, turn(pi / 2 + 5e-7))
  expect is_near_matrix(blend.at(1 - 1e-12).linear, end, 1e-11)
}

test "a component has to tie with the largest, and not just with the next" {
  axis = [-0.570, 0.577, -0.584]
  frame = halfway(solid, product(turn_about<3>(axis, pi), solid), 0.01)
  expect is_near_matrix(frame, product(turn_about<3>(axis, pi / 2), solid))
}

test "a component of zero doesn't choose the way round, though a huge tolerance lets it tie" (
  seed: u64,
) {
  var rng = random.new(seed)
  for axis in [[0.0, 1.0, 1.0], [0.0, 1.0, -2.0], [0.001, -1.0, -1.0]] {
    shape = samples.with_stretches(edit rng, [1.0, 2.0, 3.0])
    frame = halfway(shape, product(turn_about<3>(axis, pi), shape), 0.9)
    expect is_near_matrix(frame, product(turn_about<3>(axis, pi / 2), shape))
  }
}

// Draws an axis that already points the way that a half turn about it has to go.
fn forward_axis<n>(edit rng: Rng, tolerance: Tolerance) -> Vector<3> {
  if n == 2 { return [0, 0, 1] }
  winner = rng.below(3)
  var axis = [1.0; 3]
  for i in 0..3 {
    if i == winner { continue }

    // A component before the winner may just miss a tie. One after it may tie, and be the larger.
    rival = if i < winner {
      1.0 - 3.0 * tolerance
    } else {
      pick(edit rng, [1.0, 1.0 + tolerance / 2])
    }

    axis[i] = pick(edit rng, [-1, 1]) * pick(edit rng, [0.0, 0.3, 0.9, rival, rival])
  }

  axis
}

test "all shapes make a half turn the same way round, and any other turn the short way" (
  seed: u64,
) {
  var rng = random.new(seed)
  for tolerance in [1e-12, default_tolerance, f32_tolerance, 0.01] {
    for _ in 0..5 {
      expect_right_way_round<2>(edit rng, tolerance)
      expect_right_way_round<3>(edit rng, tolerance)
    }
  }
}

// Draws a whole motion, and expects the blend of its ends to retrace it.
fn expect_right_way_round<n>(edit rng: Rng, tolerance: Tolerance) {
  axis = forward_axis<n>(edit rng, tolerance)
  angle = pick(edit rng, [
    pi,
    pi,
    pi - 0.9 * tolerance,
    pi + 0.9 * tolerance,
    pi - 1.1 * tolerance,
    1.1 * tolerance - pi,
  ])

  // The ends are sheared, and stretched differently. They may be mirrored, thin, flat, huge or
  // tiny.
  (before, after) = (samples.rotation<n>(edit rng), samples.rotation<n>(edit rng))
  (size, hand) = (pick(edit rng, [1, 1, 1e-290, 1e290]), pick(edit rng, [-1, 1]))
  var first = samples.vector_from<n>(edit rng, [0.5, 1, 3])
  var last = samples.vector_from<n>(edit rng, [0.5, 1, 3])
  thicknesses = [1.0, 1.0, 1.0, 1e-4, 1e-8, 1e-13, 0.0]
  first[0] *= hand * pick(edit rng, thicknesses)
  last[0] *= hand * pick(edit rng, thicknesses)

  fractions = [0.0, 1e-15, 0.25, 0.5, 0.75, 1 - 1e-15, 1.0]
  poses = fractions.map(fraction => {
    var stretches = [size; n]
    for i in 0..n {
      stretches[i] *= (1 - fraction) * first[i] + fraction * last[i]
    }

    shape = product(after, product(diagonal(stretches), before))
    product(turn_about<n>(axis, angle * fraction), shape)
  })

  blend = Blend(Transform(poses[0]), Transform(poses[poses.size - 1]), tolerance)
  for i, fraction in fractions {
    expect is_near_matrix(blend.at(fraction).linear, poses[i], 1e-13 * size)
  }
}

test "a needle as thin as the README allows still goes the right way round" (seed: u64) {
  var rng = random.new(seed)
  axis = each([0.0, 0.0, 1.0], [1.0, -1.0, 0.0], [1.0, -1.0, -1.0])
  (half, quarter) = (turn_about<3>(axis, pi), turn_about<3>(axis, pi / 2))
  depth = pick(edit rng, [-1, 0, 1])

  fine = samples.with_stretches(edit rng, [1.0, 1e-6, 1e-6 * depth])
  expect is_near_matrix(halfway(fine, product(half, fine)), product(quarter, fine), 1e-9)

  coarse = samples.with_stretches(edit rng, [1.0, 0.02, 0.02 * depth])
  frame = halfway(
    Storage.as_f32.matrix(coarse),
    Storage.as_f32.matrix(product(half, coarse)),
    f32_tolerance,
  )
  expect is_near_matrix(frame, product(quarter, coarse), 1e-5)
}

test "shapes that are flattened onto one line in space all reverse the same way" (seed: u64) {
  var rng = random.new(seed)
  row = samples.vector<3>(edit rng)
  line = product(diagonal([2.0, 1.0, -2.0]), [row; 3])
  frame = halfway(line, product(diagonal([-1.0; 3]), line))

  // Of the axes across (2, 1, -2), this is the nearest to a positive coordinate axis.
  expect is_near_matrix(frame, product(turn_about<3>([-1, 4, 1], pi / 2), line))
}
