// Plays a list of keyframes, by blending each with the next.

part of affine

// The ease shapes the motion from this key to the next.
pub data Keyframe<n> { time: F64, transform: Transform<n>, ease: Ease = steady }

// Why a track was refused. A number is the first key at fault, counting from 0. Where two neighbors
// don't go together, it's the later one.
pub type TrackError =
  | no_keys
  | pivot_not_finite
  | time_not_finite(Int)
  | time_out_of_order(Int)
  | opposite_handedness(Int)
  | ease_out_of_range(Int)

TrackError is Shown {
  fn text(self) -> LogLine {
    match self {
      :no_keys => "a track needs at least one key"
      :pivot_not_finite => "a track's pivot is NaN or infinite"
      :time_not_finite(key) => "the time of key {key} is NaN or infinite"
      :time_out_of_order(key) => "the time of key {key} isn't later than the one before it"
      :opposite_handedness(key) =>
        "key {key} can't be blended with the one before it, since only one of them is mirrored"
      :ease_out_of_range(key) =>
        "the ease of key {key} has a speed that isn't a number from -10 to 10"
    }
  }
}

pub type Track<n> {
  pub readonly keys: List<Keyframe<n>>,
  pub readonly tolerance: Tolerance,
  pub readonly pivot: Vector<n>,
  // Blend i goes from key i to the next.
  blends: List<Blend<n>>,
} where 2 <= n <= 3 and keys.size == blends.size + 1
  claim every key in @keys { key.time.is_finite() }
  claim every j in 0..@keys.size {
    every i in 0..j { @keys[i].time < @keys[j].time }
  }
  claim every i, blend in @blends { joins(blend, @keys[i], @keys[i + 1], @tolerance, @pivot) }

// Whether this is the blend that a user would make for these keys.
spec fn joins<n>(
  blend: Blend<n>,
  start: Keyframe<n>,
  end: Keyframe<n>,
  tolerance: Tolerance,
  pivot: Vector<n>,
) -> Bool {
  if not identical((blend.start, blend.end), (start.transform, end.transform)) { return false }
  identical(blend, Blend.new(start.transform, end.transform, tolerance).with_pivot(pivot)) catch _ {
    false
  }
}

// What's wrong with key i, if anything.
spec fn fault<n>(keys: [Keyframe<n>], i: Size, tolerance: Tolerance) -> TrackError? {
  require i < keys.size

  if not keys[i].time.is_finite() { return :time_not_finite(i) }
  if i > 0 {
    if not (keys[i - 1].time < keys[i].time) { return :time_out_of_order(i) }
    hands = (keys[i - 1].transform.handedness(tolerance), keys[i].transform.handedness(tolerance))
    if hands is (:mirrored, :unmirrored) | (:unmirrored, :mirrored) {
      return :opposite_handedness(i)
    }
  }

  ease = keys[i].ease
  if -10.0 <= ease.leaving <= 10.0 and -10.0 <= ease.reaching <= 10.0 { return none }
  :ease_out_of_range(i)
}

// A flat key may stand between a mirrored and an unmirrored one.
pub fn Track.new(
  take keys: List<Keyframe<n>>,
  tolerance: Tolerance = default_tolerance,
  pivot: Vector<n> = [0.0; n],
) -> Track<n> fails TrackError {
  require 2 <= n <= 3

  spec is_pivot_finite = pivot.all(x => x.is_finite())

  claim succeeds
    == (keys.size > 0
      and is_pivot_finite
      and every i in 0..keys.size { fault(keys, i, tolerance) is none })
  claim if succeeds {
    identical((result.keys, result.tolerance, result.pivot), (keys, tolerance, pivot))
  }

  claim if fails :no_keys { keys.size == 0 }
  claim if fails :pivot_not_finite { not is_pivot_finite }
  claim every i in 0..keys.size {
    if is_pivot_finite
        and fault(keys, i, tolerance) is some(first)
        and every j in 0..i { fault(keys, j, tolerance) is none } {
      fails refusal and refusal == first
    }
  }

  if keys.is_empty() { fail :no_keys }
  if not algebra.is_finite(pivot) { fail :pivot_not_finite }

  var blends = List<Blend<n>>()
  for i, key in keys {
    invariant blends.size == max(i - 1, 0)
    invariant every j in 0..i { fault(keys, j, tolerance) is none }
    invariant every k in 0..i {
      every j in 0..k { keys[j].time < keys[k].time }
    }

    invariant every j, made in blends { joins(made, keys[j], keys[j + 1], tolerance, pivot) }

    if not key.time.is_finite() { fail :time_not_finite(i) }
    if i > 0 {
      if key.time <= keys[i - 1].time { fail :time_out_of_order(i) }
      blend = Blend.new(keys[i - 1].transform, key.transform, tolerance) catch _ {
        fail :opposite_handedness(i)
      }

      blends.push(Blend { ..blend, pivot })
    }

    if not key.ease.is_in_range() { fail :ease_out_of_range(i) }
  }

  Track { keys, tolerance, pivot, blends }
}

// Returns the transform at a time. The first key is held before it, and the last key after it. This
// fails if the time isn't finite, or where a blend's frame would be too large.
pub fn Track.at(self, time: F64) -> Transform<n> fails NotFinite {
  spec first = @keys[0]
  spec last = @keys[@keys.size - 1]

  claim time.is_finite() or fails
  claim every key in @keys {
    if time == key.time { succeeds and identical(result, key.transform) }
  }

  claim if time.is_finite() and time < first.time {
    succeeds and identical(result, first.transform)
  }

  claim if time.is_finite() and time > last.time { succeeds and identical(result, last.transform) }

  // With no ease, a frame is the blend's at the fraction of the time that has passed.
  claim every i, blend in @blends {
    if @keys[i].time < time < @keys[i + 1].time and @keys[i].ease == Ease(1, 1) {
      fraction = fraction_passed(time, @keys[i].time, @keys[i + 1].time)
      frame = some(blend.at(fraction)) catch _ { none }
      if succeeds { identical(some(result), frame) } else { frame is none }
    }
  }

  // With any ease, it's the blend's at the progress, unless that's beyond a key.
  claim every i, blend in @blends {
    progress = @keys[i].ease.progress(fraction_passed(time, @keys[i].time, @keys[i + 1].time))
    if @keys[i].time < time < @keys[i + 1].time and 0.0 <= progress <= 1.0 {
      frame = some(blend.at(progress)) catch _ { none }
      if succeeds { identical(some(result), frame) } else { frame is none }
    }
  }

  // Between equal keys nothing moves, whatever the pivot and the ease.
  claim every i in 1..@keys.size {
    if @keys[i - 1].time < time < @keys[i].time and @keys[i - 1].transform == @keys[i].transform {
      succeeds and result == @keys[i].transform
    }
  }

  if not time.is_finite() { fail NotFinite {} }
  next = @keys.partition_point(key => key.time <= time)
  if next == 0 { return @keys[0].transform }

  latest = @keys[next - 1]
  if next == @keys.size or time == latest.time { return latest.transform }
  fraction = fraction_passed(time, latest.time, @keys[next].time)
  if not (0.0 <= fraction <= 1.0) { panic("a time between two keys is a fraction from 0 to 1") }
  prove identical(@blends[next - 1].start, latest.transform)
  prove identical(@blends[next - 1].end, @keys[next].transform)
  prove every i in 1..@keys.size {
    if @keys[i - 1].time < time < @keys[i].time { i == next }
  }

  blend = @blends[next - 1]
  progress = latest.ease.progress(fraction)

  // An ease can overshoot a key, or wind up before one, where a blend on its own has no frame.
  if not (0.0 <= progress <= 1.0) { return blend.frame_beyond(progress, @tolerance) }
  blend.frame_between(progress)
}

fn fraction_passed(time: F64, start: F64, end: F64) -> F64 {
  if (end - start).is_finite() { return (time - start) / (end - start) }

  // Halving prevents the overflow. It isn't always done, since it would merge the tiniest times.
  (time / 2.0 - start / 2.0) / (end / 2.0 - start / 2.0)
}
