// A track's curve keys as a whole: their own values, their neighbors, editing and multiplying back.
// Each rule for choosing a value is tested under the name of the part that has it:
// - poses.tests has reflections and flat keys.
// - angles.tests has the nearest angles.
// - half_turns.tests has the way round, and so a quaternion's sign.
// - gimbal_lock.tests has the angles at gimbal lock.

import affine { CurveKey, Matrix, NotFinite, Track, Transform, Vector }
import math { pi }
import random
import ./curve_checks { expect_multiplied_back }
import ./helpers { reflection_matrix }
import ./plain {
  diagonal, dot, is_near, is_near_matrix, product, transpose, turn_by_quaternion, turned,
}
import ./samples { keyframes }

test "a stretch or a position that overflows is reported, and the key still plays" {
  huge = F64.max_value()
  keys = keyframes([each([[huge, -huge], [huge, huge]], diagonal([huge, 1.0]))])
  track = Track(keys, pivot: [2, 2])
  expect track.curves() fails NotFinite {}
  expect track.at(0) == keys[0].transform
}

test "each key has its own stretch and shear, and values that restore it" (seed: u64) {
  for track in samples.tracks<2>(seed) { expect_own_values(track) }
  for track in samples.tracks<3>(seed) { expect_own_values(track) }
}

fn expect_own_values<n>(track: Track<n>) {
  curves = track.curves()
  expect curves.map(key => key.time) == track.keys.map(key => key.time)
  for i, key in curves {
    transform = track.keys[i].transform
    factors = transform.factors(track.tolerance)
    expect key.stretch == factors.stretch and key.shear == factors.shear
    expect key.position == plain.shifted_image(transform.linear, transform.shift, track.pivot)
    expect plain.length(key.quaternion).is_near(1, 1e-15)

    // The factors may need all of the tolerance, so the rounding in this product comes on top.
    restored = product(orientation(key), plain.stretched_shear(key.stretch, key.shear))
    expect plain.is_restored(restored, transform.linear, track.tolerance + 1e-14)
  }
}

fn orientation<n>(key: CurveKey<n>) -> Matrix<n> {
  product(turn_by_quaternion<n>(key.quaternion), reflection_matrix<n>(key.reflection))
}

test "each key's reflection, rotation and quaternion follow its neighbor's" (seed: u64) {
  for track in samples.tracks<2>(seed) { expect_neighbors_followed(track) }
  for track in samples.tracks<3>(seed) { expect_neighbors_followed(track) }
}

fn expect_neighbors_followed<n>(track: Track<n>) {
  curves = track.curves()
  hands = track.keys.map(key => key.transform.handedness(track.tolerance))
  leader = hands.find_where(hand => hand != :flat) else 0
  identity = Track(keyframes([diagonal([1.0; n])])).curves()[0]
  for i, key in curves {
    neighbor = if i == leader { identity } else { curves[i + (leader - i).sign()] }
    turn = turn_between(neighbor, key)
    match hands[i] {
      :unmirrored => expect key.reflection is none
      // The first unmirrored key settles the reflection that a track starts with.
      :mirrored if i == leader and hands.find(:unmirrored) is some(unflipped) => {
        turn_back = turn_between(curves[unflipped], curves[unflipped - 1])
        expect key.reflection is some(axis)
          and plain.is_best_reflection(turn_back, Int(axis), track.tolerance)
      }
      :mirrored if neighbor.reflection is none => expect key.reflection is some(axis)
        and plain.is_best_reflection(turn, Int(axis), track.tolerance)
      :mirrored | :flat => expect key.reflection == neighbor.reflection
    }

    // A point needn't turn at all, and a line need only turn as far as its one axis does.
    if key.stretch == [0.0; n] { expect is_near_matrix(turn, diagonal([1.0; n])) }
    if n == 3
        and key.stretch.count(x => x > 0.0) == 1
        and key.stretch.find_where(x => x > 0.0) is some(kept) {
      expect plain.diagonal_sum(turn).is_near(1 + 2 * turn[kept][kept], 1e-11)
    }

    // Near a half turn between solid keys, half_turns.tests judges the way round.
    is_solid_pair = i > leader and hands[i] != :flat and hands[i - 1] != :flat
    if is_solid_pair and plain.angle(turn).to_degrees() > 179 - 1e-7 { continue }

    // A turn that misses a half turn by just the tolerance may be rounded to either side of it.
    (earlier, later) = if i < leader { (key, neighbor) } else { (neighbor, key) }
    expect [-2e-15, 2e-15].any(rounding => {
      goes_the_right_way(earlier.quaternion, later.quaternion, track.tolerance + rounding)
    })
  }
}

fn turn_between<n>(from: CurveKey<n>, to: CurveKey<n>) -> Matrix<n> {
  product(transpose(turn_by_quaternion<n>(from.quaternion)), turn_by_quaternion<n>(to.quaternion))
}

fn goes_the_right_way(earlier: Vector<4>, later: Vector<4>, tolerance: F64) -> Bool {
  nearness = dot(earlier, later)
  if nearness.abs() > (tolerance / 2).sin() { return nearness > 0.0 }

  // This is the later quaternion divided by the earlier, so it lies along the half turn's axis.
  axis = [0, 1, 2].map(i => {
    (j, k) = ((i + 1) % 3, (i + 2) % 3)
    later[i] * earlier[3] - later[3] * earlier[i] + earlier[j] * later[k] - earlier[k] * later[j]
  })

  axis.first_where(x => axis.all(other => other.abs() <= x.abs() + tolerance)) is some(leading)
    and leading > 0.0
}

test "a key whose factors need all of the tolerance is still restored" {
  matrix = [[-0.000010000000000000006, 1.0000000000000009e-9], [0.1, 0.0]]
  restored = Track(keyframes([matrix]), 1e-12).curves()[0].compose()
  expect plain.is_restored(restored.linear, matrix, 1e-12)
}

test "a door's edited angle swings it about its hinge" {
  var keys = keyframes([diagonal([1.0; 3]), diagonal([1.0; 3])])
  keys[1].transform = Transform(turned([0, 0, 90]), [10, -10, 0])
  var curves = Track(keys, pivot: [10, 0, 0]).curves()
  expect curves.all(key => is_near(key.position, [10, 0, 0]))

  curves[1].angles[2] = pi
  open = curves[1].compose()
  expect is_near_matrix(open.linear, turned([0, 0, 180])) and is_near(open.shift, [20, 0, 0])
}

test "values that aren't finite can't be multiplied back" {
  var key = Track(keyframes([diagonal([0.0; 2])])).curves()[0]
  bad = each(F64.nan(), F64.infinity())
  if each(true, false) { key.angles[0] = bad } else { key.position[0] = bad }
  expect key.compose() fails NotFinite {}
}

test "a key equals its copy until any one of its values is edited" {
  key = Track(keyframes([turned([10, 20, 30])])).curves()[0]
  var edited = List.filled(5, key)
  expect edited.all(other => other == key)

  edited[0].position[2] = 1
  edited[1].reflection = :z
  edited[2].stretch[2] = 2
  edited[3].shear[2] = 1
  edited[4].angles[2] = 1
  expect edited.all(other => other != key)
}

test "a key isn't equal to one that was only edited to have its angles" {
  still = Track(keyframes(List.filled(5, diagonal([1.0; 2])))).curves()[4]
  var spun = Track(keyframes([1.0, -1, 1, -1, 1].map(x => diagonal([x; 2])))).curves()[4]
  spun.angles = still.angles
  expect spun.quaternion == still.quaternion and spun != still
}

test "curve values multiply back to their key, and edited ones to what they say" (seed: u64) {
  var rng = random.new(seed)
  for track in samples.tracks<2>(seed) { expect_multiplied_back(edit rng, track) }
  for track in samples.tracks<3>(seed) { expect_multiplied_back(edit rng, track) }
}
