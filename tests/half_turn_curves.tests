// Which way a track's curves go round a half turn. half_turns.tests has the way that blends go.

import affine { Matrix, Track, Vector, f32_tolerance }
import arrays
import ./plain { is_near, is_near_matrix, product, turn_by_angles }
import ./samples { keyframes }

fn turned(degrees: Vector<3>) -> Matrix<3> { turn_by_angles<3>(degrees.map(x => x.to_radians())) }

fn in_degrees<n>(angles: [F64; n]) -> [F64; n] { arrays.map(angles, x => x.to_degrees()) }

test "a sheared key that's written to six places makes its half turn as the track does" {
  keys = keyframes([
    [[0.023474, -0.871211], [0.044147, 0.491545]],
    [[-0.046947, 1.742422], [-0.088295, -0.983091]],
  ])
  curves = Track(keys, f32_tolerance).curves()
  expect is_near(in_degrees(curves[0].angles), [61.9994], 1e-4)
  expect is_near(in_degrees(curves[1].angles), [242.0001], 1e-4)
  expect is_near(curves[1].quaternion, [0, 0, 0.857, -0.515], 1e-3)
}

test "a steep key that's written to six places makes its half turn as the track does" {
  keys = keyframes([
    [[0.01541, -0.469472, 0.882813], [0.008193, 0.882948, 0.4694], [-0.999848, 0, 0.017452]],
    [[-0.030819, 0.938943, -1.765626], [-0.016387, -1.765895, -0.9388], [-1.999695, 0, 0.034905]],
  ])
  curves = Track(keys, f32_tolerance).curves()
  expect curves[0].angles[2].to_degrees().is_near(27.9981, 1e-4)
  expect curves[1].angles[2].to_degrees().is_near(208.0004, 1e-4)
}

test "an exact half roll goes the way that the track rolls" {
  (z, x) = each((170.0, -180.0), (10.0, 180.0))
  track = Track(keyframes([turned([0, 0, z]), turned([180, 0, z])]))
  expect is_near_matrix(track.at(0.5).linear, turned([x / 2, 0, z]))
  expect is_near(in_degrees(track.curves()[1].angles), [x, 0, z], 1e-11)
}

test "further from a half turn, an angle goes the short way whatever the shear does" {
  sheared = product(plain.turn((170.0).to_radians()), [[1, -0.5], [0, 1]])
  curves = Track(keyframes([plain.diagonal([1.0; 2]), sheared])).curves()
  expect curves[0].angles == [0] and is_near(in_degrees(curves[1].angles), [170], 1e-11)
}
