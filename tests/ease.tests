// An ease's progress, and its refusals. overshoot.tests has the stretches that it can shrink to
// zero.

import affine { Blend, Ease, FractionOutOfRange, Keyframe, Track, TrackError, Transform }
import math { pi }
import ./helpers { eased, scaling }
import ./plain { diagonal, is_near, is_near_matrix, turn_about, turned_scale }

fn quarter_turn() -> List<Keyframe<2>> {
  [
    Keyframe { time: 0, transform: Transform<2>.identity() },
    Keyframe { time: 4, transform: Transform(turned_scale([1, 1], 90), [8, 0]) },
  ]
}

fn three_slides() -> List<Keyframe<2>> {
  [(0.0, 0.0), (1.0, 8.0), (3.0, 16.0)].map(((time, x)) => {
    Keyframe { time, transform: Transform(diagonal([1.0; 2]), [x, 0]) }
  })
}

fn with_ease<n>(take keys: List<Keyframe<n>>, key: Int, ease: Ease) -> List<Keyframe<n>> {
  keys[key].ease = ease
  keys
}

test "an ease of (0, 0) starts and stops gently" {
  (time, degrees, x) = each((1.0, 14.0625, 1.25), (2.0, 45.0, 4.0), (3.0, 75.9375, 6.75))
  frame = Track(with_ease(quarter_turn(), 0, Ease(0, 0))).at(time)
  expect is_near_matrix(frame.linear, turned_scale([1, 1], degrees)) and frame.shift == [x, 0]
}

test "an ease of (1, 1) is exactly no ease, whatever the next key's is" {
  keys = quarter_turn()
  track = Track(with_ease(with_ease(keys, 0, Ease(1, 1)), 1, Ease(5, 0)))
  for step in 0..=100 {
    time = F64(step) / 25
    expect track.at(time) == Track(keys).at(time)
    expect track.at(time) == Blend(keys[0].transform, keys[1].transform).at(time / 4)
  }
}

test "a button overshoots or winds up, and still gives exactly its keys" {
  (ease, halfway) = each((Ease(5, 0), [2.125, 3.25]), (Ease(0, 5), [0.875, 0.75]))
  track = scaling<2>([1, 1], [2, 3], ease)
  expect track.at(0.5) == Transform(diagonal(halfway))
  for time in [-1.0, 0.0] { expect track.at(time) == Transform<2>.identity() }
  for time in [1.0, 2.0] { expect track.at(time) == Transform(diagonal([2.0, 3.0])) }
}

test "a door swings past its stop on its hinge, and keeps its curves" {
  open = Transform(turn_about<3>([0, 0, 1], pi / 2), [10, -10, 0])
  keys = [
    Keyframe { time: 0, transform: Transform<3>.identity() },
    Keyframe { time: 1, transform: open },
  ]
  door = Track(with_ease(keys, 0, Ease(5, 0)), pivot: [10, 0, 0])
  expect is_near_matrix(door.at(0.5).linear, turn_about<3>([0, 0, 1], (101.25).to_radians()))
  expect is_near(door.at(0.5).shift, [11.950903, -9.807853, 0], 5e-7)
  expect door.curves() == Track(keys, pivot: [10, 0, 0]).curves()
}

test "a mirrored shape carries on past a half turn" {
  (start, end) = (Transform(turned_scale([-1, 1], 0)), Transform(turned_scale([-1, 1], 180)))
  frame = Track(eased(start, end, Ease(5, 0))).at(0.5)
  expect is_near_matrix(frame.linear, turned_scale([-1, 1], 202.5))
}

test "an ease shapes only the motion from its key to the next" {
  keys = with_ease(three_slides(), 1, Ease(2, 0))
  for track in [Track(keys), Track(with_ease(keys, 2, Ease(0, 5)))] {
    expect [0.5, 2.0, 3.5].map(time => track.at(time).shift) == [[4, 0], [14, 0], [16, 0]]
  }

  expect Track(with_ease(keys, 0, Ease(-10, 10))).at(0.5).shift == [-16, 0]
}

test "a speed that isn't from -10 to 10 is refused at any key" {
  key = each(0..3)
  bad = each(11.0, (10.0).nextafter(11), (-10.0).nextafter(-11), F64.nan(), F64.infinity())
  ease = each(Ease(bad, 0), Ease(0, bad))
  expect Track(with_ease(three_slides(), key, ease)) fails :ease_out_of_range(key)
  expect Track(with_ease([three_slides()[0]], 0, ease)) fails :ease_out_of_range(0)
  expect "{TrackError.ease_out_of_range(2)}"
    == "the ease of key 2 has a speed that isn't a number from -10 to 10"
}

test "a bad ease comes after its key's other faults, and before a later key's" {
  keys = with_ease(three_slides(), 1, Ease(11, 0))
  mirror = Transform(diagonal([-1.0, 1.0]))
  expect Track([keys[0], Keyframe { ..keys[1], time: F64.nan() }]) fails :time_not_finite(1)
  expect Track([keys[0], Keyframe { ..keys[1], time: 0 }, keys[2]]) fails :time_out_of_order(1)
  expect Track([keys[0], Keyframe { ..keys[1], transform: mirror }]) fails :opposite_handedness(1)
  expect Track([keys[0], keys[1], Keyframe { ..keys[2], time: 0 }]) fails :ease_out_of_range(1)
}

test "a single blend still isn't carried past its end" {
  blend = Blend(Transform<2>.identity(), Transform(diagonal([2.0, 3.0])))
  expect blend.at(1.125) fails FractionOutOfRange { .. }
}

test "rounding doesn't carry a gentle ease through a flat key" {
  ease = Ease(each(0.0, 1.0, 3.0), each(0.0, 1.0, 3.0))
  (growing, shrinking) = (scaling([0.0; 3], [1.0; 3], ease), scaling([1.0; 3], [0.0; 3], ease))
  for step in 1..350 {
    moment = (0.9).powi(step)
    expect growing.at(moment).linear[0][0] >= 0 and shrinking.at(1 - moment).linear[0][0] >= 0
  }
}
