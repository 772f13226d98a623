import affine { CurveKey, Matrix, NotFinite, Track, Transform, Vector }
import math { pi, tau }
import random { Rng }
import ./helpers { reflection_matrix }
import ./plain { diagonal, is_near, is_near_matrix, product, turn_by_angles, turned, turned_scale }
import ./samples { keyframes }

// The expected angles are in degrees, and those of all the keys are in one list.
fn expect_angles<n>(track: Track<n>, expected: [F64], error: F64 = 1e-11) {
  found = track.curves().flat_map(key => key.angles.map(angle => angle.to_degrees()))
  expect found.size == expected.size
  for i, angle in found { expect angle.is_near(expected[i], error) }
}

test "a flipped sprite's angle keeps going round" {
  poses = [0.0, 100, 200, 300, 40, 220].map(degrees => turned_scale([-1, 1], degrees))
  for (storage, tolerance) in samples.precisions {
    track = Track(keyframes(poses.map(pose => storage.matrix(pose))), tolerance)
    expect_angles(track, [0, 100, 200, 300, 400, 580], 1000 * storage.noise)
  }
}

test "flat keys have their neighbors' angle" {
  scales: List<Vector<2>> = [[0, 0], [1, 1], [0, 1], [-1, 1], [-1, 0], [0, 0]]
  expect_angles(Track(keyframes(scales.map(scale => turned_scale(scale, 130)))), [130.0; 6])
}

test "a turn about z in space keeps going round" {
  track = Track(keyframes([0.0, 120, 240, 0, 180].map(z => turned([0, 0, z]))))
  expect_angles(track, [0, 0, 0, 0, 0, 120, 0, 0, 240, 0, 0, 360, 0, 0, 540])
}

test "a yaw past a quarter turn is still only a yaw" {
  expect_angles(Track(keyframes([turned([0, 100, 0])])), [0, 100, 0])
  expect_angles(Track(keyframes([turned([0, 80, 0]), turned([0, 100, 0])])), [0, 80, 0, 0, 100, 0])
}

const past_both_locks: [F64; 6] = [60, 90, 120, 210, 270, 300]

test "at gimbal lock, z keeps its neighbor's value" {
  size = diagonal([each(1.0, 1e300, 1e-318); 3])
  track = Track(keyframes(past_both_locks.map(y => product(turned([20, y, 30]), size))))
  error = if size[0][0] < 1 { 0.001 } else { 1e-11 }
  expect_angles(track, past_both_locks.flat_map(y => [20, y, 30]), error)
  expect_angles(Track(keyframes([turned([20, 90, 30])])), [-10, 90, 0])
}

test "noise doesn't hide gimbal lock, even in a sheet or a needle" (seed: u64) {
  var rng = random.new(seed)
  cases: List<(Vector<3>, F64)> = [
    ([1, 1, 1], 0.001),
    ([0.3, 1, 1], 0.001),
    ([0.001, 1, 1], 0.001),
    ([0, 1, 1], 0.001),
    ([0.01, 0.01, 1], 0.01),
    ([0.001, 1, 0.001], 0.1),
  ]
  for (scale, error) in cases {
    var poses = past_both_locks.map(y => product(turned([20, y, 30]), diagonal(scale)))
    for edit pose in poses { pose = samples.with_noise(edit rng, pose) }

    track = Track(keyframes(poses), affine.f32_tolerance)
    expect_angles(track, past_both_locks.flat_map(y => [20, y, 30]), error)
    expect_multiplied_back(edit rng, track)
  }
}

test "a key that's a few tolerances from gimbal lock has its own z" {
  keys = keyframes([turned([20, 60, 30]), turned([30, 89.998, 40])])
  expect_angles(Track(keys, 1e-5), [20, 60, 30, 30, 89.998, 40], 1e-8)
  expect_angles(Track(keys, 1e-4), [20, 60, 30, 20, 89.998, 30], 1e-4)
}

test "a line isn't spun into gimbal lock" {
  keys = keyframes([diagonal([1.0; 3]), product(turned([0, 0, 90]), diagonal([0.0, 1.0, 0.0]))])
  expect_angles(Track(keys), [0, 0, 0, 0, 0, 90])
  tilted = keyframes([turned([0, 40, 0]), product(turned([0, 40, 90]), diagonal([0.0, 1.0, 0.0]))])
  expect_angles(Track(tilted), [0, 40, 0, 0, 40, 90])
}

test "keys at the edge of gimbal lock multiply back, even if they also lose a shear" (seed: u64) {
  var rng = random.new(seed)
  for tolerance in samples.tolerances {
    poses = List.filled_by(20, _ => {
      y = samples.pick(edit rng, [-pi / 2, pi / 2]) + 4 * tolerance * (rng.float() - 0.5)
      stretch = samples.vector_from<3>(edit rng, [0, 0.01, 1, 1, 1])
      shear = samples.vector_from<3>(edit rng, [0, 0.5, 0.9 * tolerance, -0.49 * tolerance])
      turn = turn_by_angles<3>([7 * rng.float(), y, 7 * rng.float()])
      product(turn, plain.stretched_shear(stretch, shear))
    })

    expect_multiplied_back(edit rng, Track(keyframes(poses), tolerance))
  }
}

test "a difference within the tolerance of a half turn is an increase with time" {
  keys = keyframes([turned_scale([1, 0], 179.9), diagonal([1.0; 2]), turned_scale([1, 1], -179.9)])
  expect_angles(Track(keys, 0.002), [-180.1, 0, 180.1])
  expect_angles(Track(keys, 0.0015), [179.9, 0, -179.9])
  expect_angles(Track(keyframes([turned_scale([1, 1], -180)])), [180])
}

test "of two sets of angles that are as near, the one with the upright y wins" {
  (x, y) = (each(10.0, 35.0, 90.0, 150.0), each(85.0, 89.0))

  // The distances of (x, y, z) and (x - 180, 180 - y, z - 180) tie where the three add up to 270.
  angles = [x, y, 270 - x - y]
  expect_angles(Track(keyframes([turned(angles)])), angles)
}

test "after thousands of half turns at the finest tolerance, each still goes forward and restores" {
  keys = keyframes(List.filled_by(10_000, i => turned_scale([1, 1], F64(10 + i % 2 * 180))))
  for i, key in Track(keys, 1e-12).curves() {
    expect key.angles[0].to_degrees().is_near(F64(10 + i * 180), 1e-8)
    expect is_near_matrix(key.compose().linear, keys[i].transform.linear)
  }
}

test "a key whose factors need all of the tolerance is still restored" {
  matrix = [[-0.000010000000000000006, 1.0000000000000009e-9], [0.1, 0.0]]
  restored = Track(keyframes([matrix]), 1e-12).curves()[0].compose()
  expect plain.is_restored(restored.linear, matrix, 1e-12)
}

test "a door's edited angle swings it about its hinge" {
  var keys = keyframes([diagonal([1.0; 3]), diagonal([1.0; 3])])
  keys[1].transform = Transform(turned([0, 0, 90]), [10, -10, 0])
  var curves = Track(keys, pivot: [10, 0, 0]).curves()
  expect curves.all(key => is_near(key.position, [10, 0, 0]))

  curves[1].angles[2] = pi
  open = curves[1].compose()
  expect is_near_matrix(open.linear, turned([0, 0, 180])) and is_near(open.shift, [20, 0, 0])
}

test "a key isn't equal to one that was only edited to have its angles" {
  still = Track(keyframes(List.filled(5, diagonal([1.0; 2])))).curves()[4]
  var spun = Track(keyframes([1.0, -1, 1, -1, 1].map(x => diagonal([x; 2])))).curves()[4]
  spun.angles = still.angles
  expect spun.quaternion == still.quaternion and spun != still
}

test "values that aren't finite can't be multiplied back" {
  var key = Track(keyframes([diagonal([0.0; 2])])).curves()[0]
  bad = each(F64.nan(), F64.infinity())
  if each(true, false) { key.angles[0] = bad } else { key.position[0] = bad }
  expect key.compose() fails NotFinite {}
}

test "curve values multiply back to their key, and edited ones to what they say" (seed: u64) {
  var rng = random.new(seed)
  for track in samples.tracks<2>(seed) { expect_multiplied_back(edit rng, track) }
  for track in samples.tracks<3>(seed) { expect_multiplied_back(edit rng, track) }
}

fn expect_multiplied_back<n>(edit rng: Rng, track: Track<n>) {
  var curves = track.curves()
  for i, edit key in curves {
    (original, restored) = (track.keys[i].transform, key.compose())
    expect plain.is_restored(multiplied(key), restored.linear, 1e-13)
    expect plain.is_restored(restored.linear, original.linear, track.tolerance)
    rounding = 1e-14 * (1 + plain.largest_entry(original.linear))
    expect is_near(restored.apply(track.pivot), original.apply(track.pivot), rounding)

    key.position = samples.vector<n>(edit rng)
    key.reflection = if rng.below(2) == 0 { none } else { affine.Axis.all[rng.below(n)] }
    key.stretch = samples.vector<n>(edit rng)
    for edit x in key.shear { x = rng.float() }
    for edit x in key.angles { x += samples.pick(edit rng, [0, 0, 1e-9, -20]) }
    edited = key.compose()
    expect is_near_matrix(edited.linear, multiplied(key))
    expect is_near(edited.apply(track.pivot), key.position)
  }
}

// This follows README.md, so that `curves` and `compose` can't agree on a mistake.
fn multiplied<n>(key: CurveKey<n>) -> Matrix<n> {
  reflection = reflection_matrix<n>(key.reflection)
  shape = product(reflection, plain.stretched_shear(key.stretch, key.shear))
  product(turn_by_angles<n>(key.angles), shape)
}

test "no other angles for a key's rotation are nearer to its neighbor's" (seed: u64) {
  for track in samples.tracks<2>(seed) { expect_nearest_angles(track) }
  for track in samples.tracks<3>(seed) { expect_nearest_angles(track) }
}

fn expect_nearest_angles<n>(track: Track<n>) {
  curves = track.curves()
  leader = track.keys.find_where(key => key.transform.handedness(track.tolerance) != :flat) else 0
  for i, key in curves {
    neighbor = if i == leader {
      [0.0; n * (n - 1) / 2]
    } else {
      curves[i + (leader - i).sign()].angles
    }

    time_sign = if i < leader { -1.0 } else { 1.0 }
    is_solid_pair = i > leader
      and track.keys[i - 1..i + 1].all(end => end.transform.handedness(track.tolerance) != :flat)
    var sum = 0.0, rival_sum = 0.0
    for j, angle in key.angles {
      var increase = time_sign * (angle - neighbor[j])

      // Near a half turn between solid keys, half_turn_curves.tests judges the way round.
      if is_solid_pair and increase.abs().to_degrees().is_near(180, 1 + 1e-7) {
        highest = track.tolerance + pi - 5e-14
        increase = highest - (highest - increase).floor_mod(tau)
      }

      expect increase.is_near(track.tolerance, pi + 1e-13)
      sum += increase.powi(2)

      // One that misses a half turn by just the tolerance may be rounded up to an increase.
      rival = if j == 1 { pi - angle } else { pi + angle }
      lowest = track.tolerance - pi + 1e-13
      rival_sum += (lowest + (time_sign * (rival - neighbor[j]) - lowest).floor_mod(tau)).powi(2)
    }

    // Gimbal lock has a rule of its own.
    if n == 2 or (key.angles[2] == neighbor[2] and key.angles[1].cos().powi(2) <= track.tolerance) {
      continue
    }

    expect sum.sqrt() <= rival_sum.sqrt() + 1.001e-9
  }
}
