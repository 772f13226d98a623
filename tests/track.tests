import affine { Blend, Keyframe, Matrix, NotFinite, Track, TrackError, Transform }
import math { pi }
import random { Rng }
import ./exact
import ./plain { diagonal, is_near, is_near_matrix, turn_about, turned_scale }
import ./samples { keyframes, pick }

fn three_keys() -> List<Keyframe<2>> {
  [
    Keyframe { time: 0, transform: Transform<2>.identity() },
    Keyframe { time: 1, transform: Transform(turned_scale([1, 1], 90), [4, 0]) },
    Keyframe { time: 3, transform: Transform(turned_scale([3, 3], 180), [4, 6]) },
  ]
}

// Key i is shifted by i along x.
fn slides_at(times: [F64]) -> List<Keyframe<2>> {
  List.filled_by(times.size, i => {
    Keyframe { time: times[i], transform: Transform(diagonal([1.0; 2]), [F64(i), 0]) }
  })
}

test "between two keys, a track gives their blend" {
  frame = Track(three_keys()).at(2)
  expect is_near_matrix(frame.linear, turned_scale([2, 2], 135)) and frame.shift == [4, 3]
}

test "a track gives exactly its keys, and holds the first and the last" {
  keys = three_keys()
  for i, time in [-5.0, 1.0, 9.0] { expect Track(keys).at(time) == keys[i].transform }
}

test "a track of one key gives it at every time" {
  key = three_keys()[1]
  expect Track([key]).at(each(F64.min_value(), 0.0, 1.0, 1e300)) == key.transform
}

test "a time that isn't finite can't be played" {
  expect Track(three_keys()).at(each(F64.nan(), F64.infinity(), -F64.infinity())) fails NotFinite {}
}

test "a track needs a key, and a finite pivot" {
  expect Track(slides_at([])) fails :no_keys
  expect Track(slides_at([0]), pivot: [0, each(F64.nan(), F64.infinity())]) fails :pivot_not_finite
}

test "times have to be finite, and to increase" {
  expect Track(slides_at([0, 1, 1, 0])) fails :time_out_of_order(2)
  expect Track(slides_at([-0.0, 0])) fails :time_out_of_order(1)

  bad = each(F64.nan(), F64.infinity(), -F64.infinity())
  expect Track(slides_at([bad])) fails :time_not_finite(0)
  expect Track(slides_at([0, bad, 1])) fails :time_not_finite(1)
}

test "only a flat key can stand between a mirrored and an unmirrored one" {
  (first, last) = (diagonal([1.0, 1.0]), diagonal([-1.0, 1.0]))
  expect Track(keyframes([first, diagonal([2.0, 1.0]), last])) fails :opposite_handedness(2)
  track = Track(keyframes([first, diagonal([0.0, 1.0]), last]))
  expect track.at(1.5) == Transform(diagonal([-0.5, 1.0]))
}

test "a refusal names the first key at fault, whatever is wrong with later ones" {
  var keys = keyframes([diagonal([1.0, 1.0]), diagonal([-1.0, 1.0]), diagonal([-1.0, 1.0])])
  keys[2].time = each(0.0, F64.nan())
  expect Track(keys) fails :opposite_handedness(1)
  expect "{TrackError.time_out_of_order(2)}"
    == "the time of key 2 isn't later than the one before it"
}

test "a refusal of opposite handedness says which key, and why" {
  expect "{TrackError.opposite_handedness(1)}"
    == "key 1 can't be blended with the one before it, since only one of them is mirrored"
}

test "keys may be as far apart, or as close, as two times can be" {
  huge = F64.max_value()
  expect is_near(Track(slides_at([-huge, huge])).at(huge / 2).shift, [0.75, 0])
  expect Track(slides_at([-5e-324, 5e-324])).at(0).shift == [0.5, 0]
}

test "a door on a track stays on its hinge" {
  var keys = keyframes([diagonal([1.0; 3]), diagonal([1.0; 3])])
  keys[1].transform = Transform(turn_about<3>([0, 0, 1], pi / 2), [10, -10, 0])
  frame = Track(keys, pivot: [10, 0, 0]).at(0.5)
  expect is_near_matrix(frame.linear, turn_about<3>([0, 0, 1], pi / 4))
  expect is_near(frame.shift, [2.928932, -7.071068, 0], 5e-7)
  expect Track(keys).at(0.5).shift == [5, -5, 0]
}

test "a track of hard matrices is their blends, and neither jumps nor collapses" (seed: u64) {
  var rng = random.new(seed)
  expect_played(edit rng, samples.matrices<2>(seed))
  expect_played(edit rng, samples.matrices<3>(seed))
}

fn expect_played<n>(edit rng: Rng, matrices: [Matrix<n>]) {
  tolerance = pick(edit rng, samples.tolerances)
  pivot = samples.vector_from<n>(edit rng, [0, 0, 0.3, -2])
  keys = samples.blendable_keyframes(edit rng, matrices, tolerance)
  track = Track(keys, tolerance, pivot)
  for key in keys { expect track.at(key.time) == key.transform }

  for i in 1..keys.size {
    (start, end) = (keys[i - 1].transform, keys[i].transform)
    (from, to) = (keys[i - 1].time, keys[i].time)
    frame = track.at(from + (to - from) / 4)
    expect frame == Blend(start, end, tolerance).with_pivot(pivot).at(0.25)

    error = 1e-11 * (1 + plain.largest_entry(start.linear) + plain.largest_entry(end.linear))
    for (time, key) in [(from.nextafter(to), start), (to.nextafter(from), end)] {
      near = track.at(time)
      expect is_near_matrix(near.linear, key.linear, error)
        and is_near(near.shift, key.shift, error)
    }

    if start.handedness(tolerance) == :flat or end.handedness(tolerance) == :flat { continue }
    expect exact.determinant_sign(frame.linear) == exact.determinant_sign(start.linear)
  }
}
