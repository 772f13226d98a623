// Which way a track's curves go round a half turn. half_turns.tests has the way that blends go.

import affine { Matrix, Track, Transform, f32_tolerance }
import math { pi }
import random { Rng }
import ./helpers { reflection_matrix }
import ./plain { along, is_near, is_near_matrix, product, transpose, turn_by_angles, turned }
import ./samples { Storage, keyframes, pick }

fn in_degrees<n>(take angles: [F64; n]) -> [F64; n] {
  for edit angle in angles { angle = angle.to_degrees() }
  angles
}

test "a sheared key that's written to six places makes its half turn as the track does" {
  keys = keyframes([
    [[0.023474, -0.871211], [0.044147, 0.491545]],
    [[-0.046947, 1.742422], [-0.088295, -0.983091]],
  ])
  curves = Track(keys, f32_tolerance).curves()
  expect is_near(in_degrees(curves[0].angles), [61.9994], 1e-4)
  expect is_near(in_degrees(curves[1].angles), [242.0001], 1e-4)
  expect is_near(curves[1].quaternion, [0, 0, 0.857, -0.515], 1e-3)
}

test "a steep key that's written to six places makes its half turn as the track does" {
  keys = keyframes([
    [[0.01541, -0.469472, 0.882813], [0.008193, 0.882948, 0.4694], [-0.999848, 0, 0.017452]],
    [[-0.030819, 0.938943, -1.765626], [-0.016387, -1.765895, -0.9388], [-1.999695, 0, 0.034905]],
  ])
  curves = Track(keys, f32_tolerance).curves()
  expect curves[0].angles[2].to_degrees().is_near(27.9981, 1e-4)
  expect curves[1].angles[2].to_degrees().is_near(208.0004, 1e-4)
}

test "an exact half roll goes the way that the track rolls" {
  (z, x) = each((170.0, -180.0), (10.0, 180.0))
  track = Track(keyframes([turned([0, 0, z]), turned([180, 0, z])]))
  expect is_near_matrix(track.at(0.5).linear, turned([x / 2, 0, z]))
  expect is_near(in_degrees(track.curves()[1].angles), [x, 0, z], 1e-11)
}

test "further from a half turn, an angle goes the short way whatever the shear does" {
  sheared = product(plain.turn((170.0).to_radians()), [[1, -0.5], [0, 1]])
  curves = Track(keyframes([plain.diagonal([1.0; 2]), sheared])).curves()
  expect curves[0].angles == [0] and is_near(in_degrees(curves[1].angles), [170], 1e-11)
}

test "the track is followed up to one degree from a half turn, and not from a flat key" {
  // Each of these shears makes the track turn clockwise.
  (depth, turn, expected) =
    each((1.0, 179.0, -181.0), (1.0, 178.99, 178.99), (1.0, 180.0, -180.0), (0.0, 179.5, 179.5))
  sheared = product(plain.turn(turn.to_radians()), [[1, -0.5], [0, depth]])
  key = Track(keyframes([plain.diagonal([1.0; 2]), sheared])).curves()[1]
  expect is_near(in_degrees(key.angles), [expected], 1e-11)
  expect key.quaternion[2].sign() == expected.sign()
}

test "from one gimbal lock to the other, y has no nearer way, and x follows the track" {
  (z, x) = each((170.0, 180.0), (10.0, -180.0))
  poses = [turned([0, 0, z]), turned([0, 90, z]), turned([180, -90, z])]
  expect is_near(in_degrees(Track(keyframes(poses)).curves()[2].angles), [x, 270, z], 1e-6)
}

test "halfway through any half turn, the other way round would be further from the track" (
  seed: u64,
) {
  var rng = random.new(seed)
  for (storage, tolerance) in samples.precisions {
    expect_track_followed(Track(keyframes(half_turns<2>(edit rng, storage)), tolerance))
    expect_track_followed(Track(keyframes(half_turns<3>(edit rng, storage)), tolerance))
  }
}

// From each pose to the next, one angle changes by about a half turn. The others may change too,
// and so may the shape, which can be thin, sheared, steep or mirrored.
fn half_turns<n>(edit rng: Rng, storage: Storage) -> List<Matrix<n>> {
  starts = [0, 89, 90, -90, 360 * rng.float(), 360 * rng.float(), 360 * rng.float()]
  var degrees = samples.per_pair_from<n>(edit rng, starts)
  mirror = plain.reflection<n>(if rng.below(2) == 0 { none } else { rng.below(n) })
  List.filled_by(8, _ => {
    half = rng.below(degrees.size)
    for i, edit angle in degrees {
      changes = if i == half { [180.0, 180.0, 179.1, 180.9] } else { [0.0, 0.0, 0.0, 40.0] }
      angle += pick(edit rng, changes)
    }

    stretch = samples.vector_from<n>(edit rng, [0.05, 1, 2])
    shear = samples.per_pair_from<n>(edit rng, [0, 0, 0.5, -0.5])
    shape = product(mirror, plain.stretched_shear(stretch, shear))
    storage.matrix(product(turn_by_angles<n>(degrees.map(x => x.to_radians())), shape))
  })
}

fn expect_track_followed<n>(track: Track<n>) {
  curves = track.curves()
  for i in 1..curves.size {
    (from, to) = (curves[i - 1], curves[i])
    (start, middle) = (track.keys[i - 1].transform, track.at(F64(i) - 0.5))
    turn =
      product(orientation(middle, track.tolerance), transpose(orientation(start, track.tolerance)))
    played = product(turn, plain.turn_by_quaternion<n>(from.quaternion))

    halfway = along(from.angles, to.angles, 0.5)
    for j, angle in to.angles {
      if not (angle - from.angles[j]).abs().to_degrees().is_near(180, 1) { continue }
      var rival = copy halfway
      rival[j] += pi
      expect is_nearer(turn_by_angles<n>(halfway), turn_by_angles<n>(rival), played)
    }

    if plain.dot(from.quaternion, to.quaternion).abs() <= (0.5).to_radians().sin() {
      opposite = along([0.0; 4], to.quaternion, -1)
      expect is_nearer(
        plain.turn_by_quaternion<n>(along(from.quaternion, to.quaternion, 0.5)),
        plain.turn_by_quaternion<n>(along(from.quaternion, opposite, 0.5)),
        played,
      )
    }
  }
}

fn orientation<n>(transform: Transform<n>, tolerance: F64) -> Matrix<n> {
  polar = transform.polar(tolerance)
  product(polar.rotation.matrix, reflection_matrix<n>(polar.reflection))
}

fn is_nearer<n>(chosen: Matrix<n>, rival: Matrix<n>, target: Matrix<n>) -> Bool {
  back = transpose(target)
  plain.angle(product(back, chosen)) < plain.angle(product(back, rival))
}
