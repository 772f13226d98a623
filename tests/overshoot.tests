// Eases that carry a track beyond its keys, where a direction may be held open or wait at zero.

import affine { Ease, Keyframe, Matrix, NotFinite, Tolerance, Track, Transform }
import random { Rng }
import ./exact
import ./helpers { eased, place, scaling }
import ./known_motion { KnownMotion, Stretch, any_motion }
import ./plain { along, diagonal, is_near, is_near_matrix, product, turn_about, turned_scale }
import ./samples { Entry, pick }

fn any_ease(edit rng: Rng) -> Ease {
  speeds = [-10, 0, 1, 5, 10, 20 * rng.float() - 10, 20 * rng.float() - 10]
  Ease(pick(edit rng, speeds), pick(edit rng, speeds))
}

test "a button that winds up from nothing waits as a point, and then pops" {
  (planar, spatial) =
    (scaling([0.0; 2], [1.0; 2], Ease(0, 5)), scaling([0.0; 3], [1.0; 3], Ease(0, 5)))
  expect planar.at(0.5).linear == diagonal([0.0; 2])
  expect spatial.at(0.5).linear == diagonal([0.0; 3])
  expect is_near_matrix(planar.at(0.8).linear, diagonal([0.256; 2]))
  expect is_near_matrix(spatial.at(0.8).linear, diagonal([0.256; 3]))
}

test "a button that pops from nothing still overshoots" {
  expect scaling([0.0; 2], [1.0; 2], Ease(5, 0)).at(0.5).linear == diagonal([1.125; 2])
  expect scaling([0.0; 3], [1.0; 3], Ease(5, 0)).at(0.5).linear == diagonal([1.125; 3])
}

test "a pivot keeps to its path while the shape waits as a point" {
  keys = eased(Transform(diagonal([0.0; 2])), Transform(diagonal([1.0; 2]), [8, 0]), Ease(0, 5))
  expect Track(keys, pivot: [2, 0]).at(0.5) == Transform(diagonal([0.0; 2]), [-1.25, 0])
}

test "beside a flat key, one direction waits at zero while the others carry on" {
  card = scaling<3>([1, 1, 0], [0.1, 1, 0], Ease(5, 0))
  expect card.at(0.55).linear == diagonal([0.0, 1.0, 0.0])
  expect scaling<2>([-1, 1], [0, 2], Ease(5, 0)).at(0.5).linear == diagonal([0.0, 2.125])
  expect scaling<2>([1, 1], [0, 1], Ease(5, 0)).at(0.5).linear == diagonal([0.0, 1.0])
}

// Draws a motion whose ends are stretched by some of these amounts, along the same axes.
fn on_shared_axes<n>(edit rng: Rng, amounts: [F64]) -> KnownMotion<n> {
  axes = samples.rotation<n>(edit rng)
  start = Stretch { axes, amounts: samples.vector_from<n>(edit rng, amounts) }
  end = Stretch { axes, amounts: samples.vector_from<n>(edit rng, amounts) }

  // A point or a line in space can't show a turn.
  angle = if max(start.lost_count(), end.lost_count()) > 1 { 0.0 } else { 3.14 * rng.float() }
  any_motion(edit rng, start, end, angle)
}

test "the turn, the stretch and the pivot's path all follow the progress" (seed: u64) {
  var rng = random.new(seed)
  expect_followed(edit rng, on_shared_axes<2>(edit rng, [1, 1.1, 1.4]))
  expect_followed(edit rng, on_shared_axes<3>(edit rng, [1, 1.1, 1.4]))
}

test "all of the motion but a direction that would collapse still follows the progress" (
  seed: u64,
) {
  var rng = random.new(seed)
  expect_followed(edit rng, on_shared_axes<2>(edit rng, [0.05, 0.3, 1, 3]))
  expect_followed(edit rng, on_shared_axes<3>(edit rng, [0.05, 0.3, 1, 3]))
}

test "beside a flat key, all of the motion but a direction that waits follows the progress" (
  seed: u64,
) {
  var rng = random.new(seed)
  for _ in 0..3 {
    expect_followed(edit rng, on_shared_axes<2>(edit rng, [0, 0, 0.05, 0.3, 1, 3]))
    expect_followed(edit rng, on_shared_axes<3>(edit rng, [0, 0, 0.05, 0.3, 1, 3]))
  }
}

fn expect_followed<n>(edit rng: Rng, motion: KnownMotion<n>) {
  (ease, pivot) = (any_ease(edit rng), samples.vector_from<n>(edit rng, [0, 0, 0.3, -2]))
  (start, end) = (motion.at(0), motion.at(1))
  track = Track(eased(start, end, ease), pivot: pivot)
  expect track.curves() == Track(eased(start, end, Ease(1, 1)), pivot: pivot).curves()

  for step in 0..=20 {
    time = F64(step) / 20
    (frame, progress) = (track.at(time), plain.progress(ease.leaving, ease.reaching, time))
    expected = motion.at(progress).linear
    expect is_near_matrix(frame.linear, expected, 1e-11)
    if expected == diagonal([0.0; n]) and not (-1e-9 < progress < 1 + 1e-9) {
      expect frame.linear == diagonal([0.0; n])
    }

    on_path = along(place(start, pivot), place(end, pivot), progress)
    expect is_near(place(frame, pivot), on_path, 1e-11)
  }
}

test "any stored shape that winds up from nothing, or overshoots it, is exactly a point" (
  seed: u64,
) {
  var rng = random.new(seed)
  point = Transform(diagonal([0.0; 3]))
  for (storage, tolerance) in samples.precisions {
    stretches = samples.vector_from<3>(edit rng, [0, 0, -1, 0.5, 2])
    shape = Transform(storage.matrix(samples.with_stretches(edit rng, stretches)))
    time = 0.66 * rng.float()
    expect Track(eased(point, shape, Ease(0, 5)), tolerance).at(time) == point
    expect Track(eased(shape, point, Ease(5, 0)), tolerance).at(1 - time) == point
  }
}

test "a cable that only counts as flat keeps its thickness and its roll beyond a key" {
  rolled = product(turn_about<3>([1, 0, 0], each(0.0, 1.0, 3.0)), diagonal([1000, 0.004, 0.004]))
  keys = eased(Transform(rolled), Transform(product(rolled, diagonal([0.5, 1, 1]))), Ease(0, 5))
  frame = Track(keys, affine.f32_tolerance).at(0.5)
  expect is_near_matrix(frame.linear, product(rolled, diagonal([1.0625, 1, 1])), 1e-12)
}

test "what's left of a lost direction neither jumps nor turns a shrinking shape inside out" (
  seed: u64,
) {
  var rng = random.new(seed)
  for tolerance in samples.tolerances {
    expect_steady_beyond<2>(edit rng, tolerance)
    expect_steady_beyond<3>(edit rng, tolerance)
  }
}

// Plays a key that's only flat within the tolerance, and one that may be as thin.
fn expect_steady_beyond<n>(edit rng: Rng, tolerance: Tolerance) {
  var flat = diagonal([1.0; n]), other = [pick(edit rng, [0.3, 3]); n]
  first_lost = 1 + rng.below(n - 1)
  for i in first_lost..n {
    for j in first_lost..n { flat[i][j] = 0.48 * tolerance * (rng.float() - 0.5) }
    other[i] *= pick(edit rng, [0, 0.6 * tolerance, 3 * tolerance, 1])
  }

  (before, after) = (samples.rotation<n>(edit rng), samples.rotation<n>(edit rng))
  start = product(after, product(flat, before))
  end = product(after, product(diagonal(other), before))
  track = Track(eased(Transform(start), Transform(end), Ease(-10, -10)), tolerance)

  // The shape is at its smallest where its long direction reaches zero.
  times = times_closing_in_on(1 / (1 - other[0]))
  for i in 1..times.size {
    (last, frame) = (track.at(times[i - 1]).linear, track.at(times[i]).linear)
    expect is_near_matrix(frame, last, 200 * (times[i] - times[i - 1]) + 3e-13)
    expect other.has(0.0) or not is_inside_out(frame, end, tolerance)
  }
}

// Returns times that crowd toward each key, and toward where an ease of (-10, -10) has this
// progress. That ease rises from -0.78 at time 0.25 to 1.78 at time 0.75.
fn times_closing_in_on(progress: F64) -> List<F64> {
  var times = List.filled_by(21, i => F64(i) / 20), early = 0.25, late = 0.75
  for i in 1..50 {
    middle = (early + late) / 2
    times.extend([(0.5).powi(i), middle, 1 - (0.5).powi(i)])
    if plain.progress(-10, -10, middle) < progress { early = middle } else { late = middle }
  }

  times.sorted()
}

test "rounding doesn't turn a frame inside out beside a flat key near underflow" {
  solid = product(diagonal([5e-324; 3]), [[-1, -1, 1], [-1, 1, 1], [0, 0, -1]])
  flat = product(diagonal([5e-324; 3]), [[-3, 2, -1], [5, -3, 2], [-8, 5, -3]])
  track = Track(eased(Transform(solid), Transform(flat), each(Ease(1, 1), Ease(-10, -10))))
  for step in 0..=100 {
    expect not is_inside_out(track.at(F64(step) / 100).linear, solid, track.tolerance)
  }
}

// A frame that's flat has no handedness. One beside a key on the edge of flat has room to round.
fn is_inside_out<n>(frame: Matrix<n>, key: Matrix<n>, tolerance: Tolerance) -> Bool {
  exact.determinant_sign(frame) != exact.determinant_sign(key)
    and exact.relative_stretches(frame)[n - 1] > 0.501 * tolerance
}

test "a stretch that would pass through zero is held open, and one that only nears it isn't" {
  (large, small) = ([1.0; 3], [0.1, 0.1112, 2.0])
  track = each(scaling(large, small, Ease(5, 0)), scaling(small, large, Ease(0, 5)))
  expect is_near_matrix(track.at(0.5).linear, diagonal([1e-6, 1e-4, 2.125]))
}

test "a shape that shrinks evenly neither vanishes nor comes back upside down" {
  // The progress is 2 with the first ease, where the scale would be exactly zero.
  track = scaling<2>([2, 2], [1, 1], each(Ease(6, -6), Ease(10, -10)))
  expect is_near_matrix(track.at(0.5).linear, diagonal([1e-5; 2]))
}

test "a direction is held where the track's own tolerance would call it flat" {
  keys = eased(Transform<2>.identity(), Transform(diagonal([1.0, 0.112])), Ease(5, 0))
  expect is_near_matrix(Track(keys).at(0.5).linear, diagonal([1.0, 0.001]))

  frame = Track(keys, 0.01).at(0.5)
  expect is_near_matrix(frame.linear, diagonal([1.0, 0.005]))
  expect frame.handedness(0.01) == :unmirrored
}

test "a hinge stays in place while a direction is held open" {
  end = Transform(turned_scale([0.1, 1], 90), [10, -1])
  track = Track(eased(Transform<2>.identity(), end, Ease(10, -10)), pivot: [10, 0])
  for step in 0..=20 {
    expect is_near(place(track.at(F64(step) / 20), [10, 0]), [10, 0])
  }
}

test "an eased track of hard matrices gives its keys, and neither jumps nor collapses" (seed: u64) {
  var rng = random.new(seed)
  for track in samples.tracks<2>(seed) { expect_all_joined(edit rng, track) }
  for track in samples.tracks<3>(seed) { expect_all_joined(edit rng, track) }
}

fn expect_all_joined<n>(edit rng: Rng, steady: Track<n>) {
  keys = steady.keys.map(key => Keyframe { ..key, ease: any_ease(edit rng) })
  track = Track(keys, steady.tolerance, steady.pivot)
  for i in 1..keys.size { expect_joined(track, keys[i - 1], keys[i], rng.float()) }
}

fn expect_joined<n>(track: Track<n>, from: Keyframe<n>, to: Keyframe<n>, fraction: F64) {
  (start, end) = (from.transform, to.transform)
  expect track.at(from.time) == start and track.at(to.time) == end

  time = from.time + fraction * (to.time - from.time)
  size = plain.largest_entry(start.linear) + plain.largest_entry(end.linear)
  for (now, toward) in [(from.time, to.time), (time, to.time), (to.time, from.time)] {
    (frame, next) = (track.at(now), track.at(now.nextafter(toward)))
    expect is_near_matrix(next.linear, frame.linear, 1e-11 * size + 2e-322)
    expect is_near(next.shift, frame.shift, 1e-11 * (1 + size))
  }

  frame = track.at(time)
  solids = [start, end].filter(key => key.handedness(track.tolerance) != :flat)
  expect solids.all(key => not is_inside_out(frame.linear, key.linear, track.tolerance))
  if solids.size < 2 { return }

  hand = start.handedness(track.tolerance)
  expect exact.determinant_sign(frame.linear) == exact.determinant_sign(start.linear)
  expect exact.relative_stretches(frame.linear)[n - 1] > 0.499 * track.tolerance

  // Between the keys, a frame is only as far from flat as they are. Beyond them it has a margin.
  progress = plain.progress(from.ease.leaving, from.ease.reaching, fraction)
  if not (-1e-9 < progress < 1 + 1e-9) { expect frame.handedness(track.tolerance) == hand }
}

test "any two matrices are joined by any ease, at any tolerance" (
  planar: [[[Entry; 2]; 2]; 2],
  spatial: [[[Entry; 3]; 3]; 2],
  tolerance: Tolerance,
  seed: u64,
) {
  var rng = random.new(seed)
  expect_all_joined(edit rng, track_with_room(edit rng, planar, tolerance))
  expect_all_joined(edit rng, track_with_room(edit rng, spatial, tolerance))
}

// Shrinks the matrices, so that no ease can carry a frame beyond an F64.
fn track_with_room<n>(edit rng: Rng, entries: [[[Entry; n]; n]], tolerance: F64) -> Track<n> {
  matrices = entries.map(rows => product(diagonal([0.125; n]), samples.from_entries(rows)))
  Track(samples.blendable_keyframes(edit rng, matrices, tolerance), tolerance)
}

test "an ease plays huge keys, and only a frame that's too large is reported" {
  (start, end) = (diagonal([1e308, 1e308]), diagonal([1.1e308, 1e308]))
  keys = eased(Transform(start, start[0]), Transform(end, end[0]), Ease(10, -10))
  frame = Track(keys).at(0.5)
  expect is_near_matrix(frame.linear, diagonal([1.3e308, 1e308]), 1e294)
  expect is_near(frame.shift, [1.3e308, 0], 1e294)

  track = scaling<2>([1, 1], [1.7e308, 1.7e308], Ease(5, 0))
  expect track.at(0.5) fails NotFinite {}
  expect track.at(1) == track.keys[1].transform
}

test "huge keys whose lost direction overflows beyond them are reported, and don't panic" {
  axes = plain.turn((25.0).to_radians())
  keys = [[1.7e308, -8.3e307], [1.7e308, 0.0]].map(stretch => {
    Transform(product(axes, product(diagonal(stretch), plain.transpose(axes))))
  })

  expect Track(eased(keys[0], keys[1], Ease(-10, 10)), 0.99).at(0.5) fails NotFinite {}
}
