// Which way round a turn goes: first in a blend, and then in a track's quaternions and angles.

import affine {
  Blend, Matrix, Tolerance, Track, Transform, Vector, default_tolerance, f32_tolerance,
}
import math { pi }
import random { Rng }
import ./curve_checks { expect_angles }
import ./helpers { halfway, reflection_matrix }
import ./plain {
  along, diagonal, is_near, is_near_matrix, product, transpose, turn, turn_about, turn_by_angles,
  turned, turned_scale,
}
import ./samples { Storage, keyframes, pick }

test "a sheared shape makes a half turn counterclockwise, there and back" {
  expect is_near_matrix(halfway([[2, 1], [0, 1]], [[-2, -1], [0, -1]]), [[0, -1], [2, 1]])
  expect is_near_matrix(halfway([[-2, -1], [0, -1]], [[2, 1], [0, 1]]), [[0, 1], [-2, -1]])
}

test "a mirrored shape makes a half turn counterclockwise" {
  expect is_near_matrix(halfway([[0, 1], [1, 3]], [[0, -1], [-1, -3]]), [[-1, -3], [0, 1]])
}

const solid: Matrix<3> = [[3, -2, 2], [0, 2, -2], [0, -1, -1]]

test "a half turn in space is about the axis whose largest component is positive" {
  frame = halfway(solid, [[0, 2, -2], [3, -2, 2], [0, 1, 1]])
  expected = [
    [1.5, -0.707107, -0.707107],
    [1.5, 0.707107, 0.707107],
    [-2.121320, 2.828427, -2.828427],
  ]
  expect is_near_matrix(frame, expected, 5e-7)
}

test "x wins the tie in a half turn about (1, -1, 0)" {
  frame = halfway(solid, [[0, -2, 2], [-3, 2, -2], [0, 1, 1]])
  expected = [[1.5, -1.292893, 2.707107], [-1.5, 2.707107, -1.292893], [2.121320, 0.0, 0.0]]
  expect is_near_matrix(frame, expected, 5e-7)
}

fn sprite(degrees: Int) -> Matrix<2> {
  product(turn(F64(degrees).to_radians()), diagonal([2.0, 3.0]))
}

test "a sprite makes a half turn counterclockwise from every whole degree" {
  for degrees in 0..360 {
    (start, end, expected) = (sprite(degrees), sprite(degrees + 180), sprite(degrees + 90))
    expect is_near_matrix(halfway(start, end), expected)
    rounded = halfway(Storage.as_f32.matrix(start), Storage.as_f32.matrix(end), f32_tolerance)
    expect is_near_matrix(rounded, expected, 1e-6)
    text = Storage.to_six_places
    expect is_near_matrix(
      halfway(text.matrix(start), text.matrix(end), f32_tolerance),
      expected,
      2e-6,
    )
  }
}

test "a turn that misses a half turn by more than the tolerance goes the short way" {
  frame = halfway(diagonal([1.0; 2]), turn(-(pi - 1e-6)))
  expect is_near_matrix(frame, turn(-(pi / 2 - 5e-7)))
}

test "a turn within the tolerance counts as a half turn, and still reaches its end" {
  end = turn(-(pi - 1e-6))
  blend = Blend(Transform<2>.identity(), Transform(end), 1e-5)
  expect is_near_matrix(blend.at(0.5).linear, turn(pi / 2 + 5e-7))
  expect is_near_matrix(blend.at(1 - 1e-12).linear, end, 1e-11)
}

test "a component has to tie with the largest, and not just with the next" {
  axis = [-0.570, 0.577, -0.584]
  frame = halfway(solid, product(turn_about<3>(axis, pi), solid), 0.01)
  expect is_near_matrix(frame, product(turn_about<3>(axis, pi / 2), solid))
}

test "a component of zero doesn't choose the way round, though a huge tolerance lets it tie" (
  seed: u64,
) {
  var rng = random.new(seed)
  for axis in [[0.0, 1.0, 1.0], [0.0, 1.0, -2.0], [0.001, -1.0, -1.0]] {
    shape = samples.with_stretches(edit rng, [1.0, 2.0, 3.0])
    frame = halfway(shape, product(turn_about<3>(axis, pi), shape), 0.9)
    expect is_near_matrix(frame, product(turn_about<3>(axis, pi / 2), shape))
  }
}

// Draws an axis that already points the way that a half turn about it has to go.
fn forward_axis<n>(edit rng: Rng, tolerance: Tolerance) -> Vector<3> {
  if n == 2 { return [0, 0, 1] }
  winner = rng.below(3)
  var axis = [1.0; 3]
  for i in 0..3 {
    if i == winner { continue }

    // A component before the winner may just miss a tie. One after it may tie, and be the larger.
    rival = if i < winner {
      1.0 - 3.0 * tolerance
    } else {
      pick(edit rng, [1.0, 1.0 + tolerance / 2])
    }

    axis[i] = pick(edit rng, [-1, 1]) * pick(edit rng, [0.0, 0.3, 0.9, rival, rival])
  }

  axis
}

test "all shapes make a half turn the same way round, and any other turn the short way" (
  seed: u64,
) {
  var rng = random.new(seed)
  for tolerance in [1e-12, default_tolerance, f32_tolerance, 0.01] {
    for _ in 0..5 {
      expect_right_way_round<2>(edit rng, tolerance)
      expect_right_way_round<3>(edit rng, tolerance)
    }
  }
}

// Draws a whole motion, and expects the blend of its ends to retrace it.
fn expect_right_way_round<n>(edit rng: Rng, tolerance: Tolerance) {
  axis = forward_axis<n>(edit rng, tolerance)
  angle = pick(edit rng, [
    pi,
    pi,
    pi - 0.9 * tolerance,
    pi + 0.9 * tolerance,
    pi - 1.1 * tolerance,
    1.1 * tolerance - pi,
  ])

  // The ends are sheared, and stretched differently. They may be mirrored, thin, flat, huge or
  // tiny.
  (before, after) = (samples.rotation<n>(edit rng), samples.rotation<n>(edit rng))
  (size, hand) = (pick(edit rng, [1, 1, 1e-290, 1e290]), pick(edit rng, [-1, 1]))
  var first = samples.vector_from<n>(edit rng, [0.5, 1, 3])
  var last = samples.vector_from<n>(edit rng, [0.5, 1, 3])
  thicknesses = [1.0, 1.0, 1.0, 1e-4, 1e-8, 1e-13, 0.0]
  first[0] *= hand * pick(edit rng, thicknesses)
  last[0] *= hand * pick(edit rng, thicknesses)

  fractions = [0.0, 1e-15, 0.25, 0.5, 0.75, 1 - 1e-15, 1.0]
  poses = fractions.map(fraction => {
    var stretches = [size; n]
    for i in 0..n {
      stretches[i] *= (1 - fraction) * first[i] + fraction * last[i]
    }

    shape = product(after, product(diagonal(stretches), before))
    product(turn_about<n>(axis, angle * fraction), shape)
  })

  blend = Blend(Transform(poses[0]), Transform(poses[poses.size - 1]), tolerance)
  for i, fraction in fractions {
    expect is_near_matrix(blend.at(fraction).linear, poses[i], 1e-13 * size)
  }
}

test "a needle as thin as the README allows still goes the right way round" (seed: u64) {
  var rng = random.new(seed)
  axis = each([0.0, 0.0, 1.0], [1.0, -1.0, 0.0], [1.0, -1.0, -1.0])
  (half, quarter) = (turn_about<3>(axis, pi), turn_about<3>(axis, pi / 2))
  depth = pick(edit rng, [-1, 0, 1])

  fine = samples.with_stretches(edit rng, [1.0, 1e-6, 1e-6 * depth])
  expect is_near_matrix(halfway(fine, product(half, fine)), product(quarter, fine), 1e-9)

  coarse = samples.with_stretches(edit rng, [1.0, 0.02, 0.02 * depth])
  frame = halfway(
    Storage.as_f32.matrix(coarse),
    Storage.as_f32.matrix(product(half, coarse)),
    f32_tolerance,
  )
  expect is_near_matrix(frame, product(quarter, coarse), 1e-5)
}

test "shapes that are flattened onto one line in space all reverse the same way" (seed: u64) {
  var rng = random.new(seed)
  row = samples.vector<3>(edit rng)
  line = product(diagonal([2.0, 1.0, -2.0]), [row; 3])
  frame = halfway(line, product(diagonal([-1.0; 3]), line))

  // Of the axes across (2, 1, -2), this is the nearest to a positive coordinate axis.
  expect is_near_matrix(frame, product(turn_about<3>([-1, 4, 1], pi / 2), line))
}

fn about_z(degrees: F64) -> Matrix<3> { turn_about<3>([0, 0, 1], degrees.to_radians()) }

test "quaternions keep going round" {
  curves = Track(keyframes([0.0, 120, 240, 0, 180].map(about_z))).curves()
  expected: List<Vector<4>> = [
    [0, 0, 0, 1],
    [0, 0, 0.866025, 0.5],
    [0, 0, 0.866025, -0.5],
    [0, 0, 0, -1],
    [0, 0, -1, 0],
  ]
  for i, quaternion in expected { expect is_near(curves[i].quaternion, quaternion, 5e-7) }
}

test "a quaternion's half turn goes forward in time, even before the leading key" {
  curves = Track(keyframes([diagonal([-1.0, 0.0]), diagonal([1.0, 1.0])])).curves()
  expect curves[0].quaternion == [0, 0, -1, 0] and curves[1].quaternion == [0, 0, 0, 1]
}

test "a difference within the tolerance of a half turn is an increase with time" {
  keys = keyframes([turned_scale([1, 0], 179.9), diagonal([1.0; 2]), turned_scale([1, 1], -179.9)])
  expect_angles(Track(keys, 0.002), [-180.1, 0, 180.1])
  expect_angles(Track(keys, 0.0015), [179.9, 0, -179.9])
  expect_angles(Track(keyframes([turned_scale([1, 1], -180)])), [180])
}

test "after thousands of half turns at the finest tolerance, each still goes forward and restores" {
  keys = keyframes(List.filled_by(10_000, i => turned_scale([1, 1], F64(10 + i % 2 * 180))))
  for i, key in Track(keys, 1e-12).curves() {
    expect key.angles[0].to_degrees().is_near(F64(10 + i * 180), 1e-8)
    expect is_near_matrix(key.compose().linear, keys[i].transform.linear)
  }
}

fn in_degrees<n>(take angles: [F64; n]) -> [F64; n] {
  for edit angle in angles { angle = angle.to_degrees() }
  angles
}

test "a sheared key that's written to six places makes its half turn as the track does" {
  keys = keyframes([
    [[0.023474, -0.871211], [0.044147, 0.491545]],
    [[-0.046947, 1.742422], [-0.088295, -0.983091]],
  ])
  curves = Track(keys, f32_tolerance).curves()
  expect is_near(in_degrees(curves[0].angles), [61.9994], 1e-4)
  expect is_near(in_degrees(curves[1].angles), [242.0001], 1e-4)
  expect is_near(curves[1].quaternion, [0, 0, 0.857, -0.515], 1e-3)
}

test "a steep key that's written to six places makes its half turn as the track does" {
  keys = keyframes([
    [[0.01541, -0.469472, 0.882813], [0.008193, 0.882948, 0.4694], [-0.999848, 0, 0.017452]],
    [[-0.030819, 0.938943, -1.765626], [-0.016387, -1.765895, -0.9388], [-1.999695, 0, 0.034905]],
  ])
  curves = Track(keys, f32_tolerance).curves()
  expect curves[0].angles[2].to_degrees().is_near(27.9981, 1e-4)
  expect curves[1].angles[2].to_degrees().is_near(208.0004, 1e-4)
}

test "an exact half roll goes the way that the track rolls" {
  (z, x) = each((170.0, -180.0), (10.0, 180.0))
  track = Track(keyframes([turned([0, 0, z]), turned([180, 0, z])]))
  expect is_near_matrix(track.at(0.5).linear, turned([x / 2, 0, z]))
  expect is_near(in_degrees(track.curves()[1].angles), [x, 0, z], 1e-11)
}

test "further from a half turn, an angle goes the short way whatever the shear does" {
  sheared = product(plain.turn((170.0).to_radians()), [[1, -0.5], [0, 1]])
  curves = Track(keyframes([plain.diagonal([1.0; 2]), sheared])).curves()
  expect curves[0].angles == [0] and is_near(in_degrees(curves[1].angles), [170], 1e-11)
}

test "the track is followed up to one degree from a half turn, and not from a flat key" {
  // Each of these shears makes the track turn clockwise.
  (depth, turn, expected) =
    each((1.0, 179.0, -181.0), (1.0, 178.99, 178.99), (1.0, 180.0, -180.0), (0.0, 179.5, 179.5))
  sheared = product(plain.turn(turn.to_radians()), [[1, -0.5], [0, depth]])
  key = Track(keyframes([plain.diagonal([1.0; 2]), sheared])).curves()[1]
  expect is_near(in_degrees(key.angles), [expected], 1e-11)
  expect key.quaternion[2].sign() == expected.sign()
}

test "from one gimbal lock to the other, y has no nearer way, and x follows the track" {
  (z, x) = each((170.0, 180.0), (10.0, -180.0))
  poses = [turned([0, 0, z]), turned([0, 90, z]), turned([180, -90, z])]
  expect is_near(in_degrees(Track(keyframes(poses)).curves()[2].angles), [x, 270, z], 1e-6)
}

test "halfway through any half turn, the other way round would be further from the track" (
  seed: u64,
) {
  var rng = random.new(seed)
  for (storage, tolerance) in samples.precisions {
    expect_track_followed(Track(keyframes(half_turns<2>(edit rng, storage)), tolerance))
    expect_track_followed(Track(keyframes(half_turns<3>(edit rng, storage)), tolerance))
  }
}

// From each pose to the next, one angle changes by about a half turn. The others may change too,
// and so may the shape, which can be thin, sheared, steep or mirrored.
fn half_turns<n>(edit rng: Rng, storage: Storage) -> List<Matrix<n>> {
  starts = [0, 89, 90, -90, 360 * rng.float(), 360 * rng.float(), 360 * rng.float()]
  var degrees = samples.per_pair_from<n>(edit rng, starts)
  mirror = plain.reflection<n>(if rng.below(2) == 0 { none } else { rng.below(n) })
  List.filled_by(8, _ => {
    half = rng.below(degrees.size)
    for i, edit angle in degrees {
      changes = if i == half { [180.0, 180.0, 179.1, 180.9] } else { [0.0, 0.0, 0.0, 40.0] }
      angle += pick(edit rng, changes)
    }

    stretch = samples.vector_from<n>(edit rng, [0.05, 1, 2])
    shear = samples.per_pair_from<n>(edit rng, [0, 0, 0.5, -0.5])
    shape = product(mirror, plain.stretched_shear(stretch, shear))
    storage.matrix(product(turn_by_angles<n>(degrees.map(x => x.to_radians())), shape))
  })
}

fn expect_track_followed<n>(track: Track<n>) {
  curves = track.curves()
  for i in 1..curves.size {
    (from, to) = (curves[i - 1], curves[i])
    (start, middle) = (track.keys[i - 1].transform, track.at(F64(i) - 0.5))
    turn =
      product(orientation(middle, track.tolerance), transpose(orientation(start, track.tolerance)))
    played = product(turn, plain.turn_by_quaternion<n>(from.quaternion))

    halfway = along(from.angles, to.angles, 0.5)
    for j, angle in to.angles {
      if not (angle - from.angles[j]).abs().to_degrees().is_near(180, 1) { continue }
      var rival = copy halfway
      rival[j] += pi
      expect is_nearer(turn_by_angles<n>(halfway), turn_by_angles<n>(rival), played)
    }

    if plain.dot(from.quaternion, to.quaternion).abs() <= (0.5).to_radians().sin() {
      opposite = along([0.0; 4], to.quaternion, -1)
      expect is_nearer(
        plain.turn_by_quaternion<n>(along(from.quaternion, to.quaternion, 0.5)),
        plain.turn_by_quaternion<n>(along(from.quaternion, opposite, 0.5)),
        played,
      )
    }
  }
}

fn orientation<n>(transform: Transform<n>, tolerance: F64) -> Matrix<n> {
  polar = transform.polar(tolerance)
  product(polar.rotation.matrix, reflection_matrix<n>(polar.reflection))
}

fn is_nearer<n>(chosen: Matrix<n>, rival: Matrix<n>, target: Matrix<n>) -> Bool {
  back = transpose(target)
  plain.angle(product(back, chosen)) < plain.angle(product(back, rival))
}
