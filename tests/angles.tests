// A key's angles are the nearest to its neighbor's. half_turns.tests and gimbal_lock.tests have the
// exceptions.

import affine { Track, Vector }
import math { pi, tau }
import ./curve_checks { expect_angles }
import ./plain { turned, turned_scale }
import ./samples { keyframes }

test "a flipped sprite's angle keeps going round" {
  poses = [0.0, 100, 200, 300, 40, 220].map(degrees => turned_scale([-1, 1], degrees))
  for (storage, tolerance) in samples.precisions {
    track = Track(keyframes(poses.map(pose => storage.matrix(pose))), tolerance)
    expect_angles(track, [0, 100, 200, 300, 400, 580], 1000 * storage.noise)
  }
}

test "flat keys have their neighbors' angle" {
  scales: List<Vector<2>> = [[0, 0], [1, 1], [0, 1], [-1, 1], [-1, 0], [0, 0]]
  expect_angles(Track(keyframes(scales.map(scale => turned_scale(scale, 130)))), [130.0; 6])
}

test "a turn about z in space keeps going round" {
  track = Track(keyframes([0.0, 120, 240, 0, 180].map(z => turned([0, 0, z]))))
  expect_angles(track, [0, 0, 0, 0, 0, 120, 0, 0, 240, 0, 0, 360, 0, 0, 540])
}

test "a yaw past a quarter turn is still only a yaw" {
  expect_angles(Track(keyframes([turned([0, 100, 0])])), [0, 100, 0])
  expect_angles(Track(keyframes([turned([0, 80, 0]), turned([0, 100, 0])])), [0, 80, 0, 0, 100, 0])
}

test "of two sets of angles that are as near, the one with the upright y wins" {
  (x, y) = (each(10.0, 35.0, 90.0, 150.0), each(85.0, 89.0))

  // The distances of (x, y, z) and (x - 180, 180 - y, z - 180) tie where the three add up to 270.
  angles = [x, y, 270 - x - y]
  expect_angles(Track(keyframes([turned(angles)])), angles)
}

test "no other angles for a key's rotation are nearer to its neighbor's" (seed: u64) {
  for track in samples.tracks<2>(seed) { expect_nearest_angles(track) }
  for track in samples.tracks<3>(seed) { expect_nearest_angles(track) }
}

fn expect_nearest_angles<n>(track: Track<n>) {
  curves = track.curves()
  leader = track.keys.find_where(key => key.transform.handedness(track.tolerance) != :flat) else 0
  for i, key in curves {
    neighbor = if i == leader {
      [0.0; n * (n - 1) / 2]
    } else {
      curves[i + (leader - i).sign()].angles
    }

    time_sign = if i < leader { -1.0 } else { 1.0 }
    is_solid_pair = i > leader
      and track.keys[i - 1..i + 1].all(end => end.transform.handedness(track.tolerance) != :flat)
    var sum = 0.0, rival_sum = 0.0
    for j, angle in key.angles {
      var increase = time_sign * (angle - neighbor[j])

      // Near a half turn between solid keys, half_turns.tests judges the way round.
      if is_solid_pair and increase.abs().to_degrees().is_near(180, 1 + 1e-7) {
        highest = track.tolerance + pi - 5e-14
        increase = highest - (highest - increase).floor_mod(tau)
      }

      expect increase.is_near(track.tolerance, pi + 1e-13)
      sum += increase.powi(2)

      // One that misses a half turn by just the tolerance may be rounded up to an increase.
      rival = if j == 1 { pi - angle } else { pi + angle }
      lowest = track.tolerance - pi + 1e-13
      rival_sum += (lowest + (time_sign * (rival - neighbor[j]) - lowest).floor_mod(tau)).powi(2)
    }

    // Gimbal lock has a rule of its own.
    if n == 2 or (key.angles[2] == neighbor[2] and key.angles[1].cos().powi(2) <= track.tolerance) {
      continue
    }

    expect sum.sqrt() <= rival_sum.sqrt() + 1.001e-9
  }
}
