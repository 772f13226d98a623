// Plays a list of keyframes, by blending each with the next.

part of affine

pub data Keyframe<n> { time: F64, transform: Transform<n> }

// Why a track was refused. A number is the first key at fault, counting from 0. Where two neighbors
// don't go together, it's the later one.
pub type TrackError =
  | no_keys
  | pivot_not_finite
  | time_not_finite(Int)
  | time_out_of_order(Int)
  | opposite_handedness(Int)

TrackError is Shown {
  fn text(self) -> LogLine {
    match self {
      :no_keys => "a track needs at least one key"
      :pivot_not_finite => "a track's pivot is NaN or infinite"
      :time_not_finite(key) => "the time of key {key} is NaN or infinite"
      :time_out_of_order(key) => "the time of key {key} isn't later than the one before it"
      :opposite_handedness(key) =>
        "key {key} can't be blended with the one before it, since only one of them is mirrored"
    }
  }
}

pub type Track<n> {
  pub readonly keys: List<Keyframe<n>>,
  pub readonly tolerance: Tolerance,
  pub readonly pivot: Vector<n>,
  // Blend i goes from key i to the next.
  blends: List<Blend<n>>,
} where 2 <= n <= 3 and keys.size == blends.size + 1

// A flat key may stand between a mirrored and an unmirrored one.
pub fn Track.new(
  take keys: List<Keyframe<n>>,
  tolerance: Tolerance = default_tolerance,
  pivot: Vector<n> = [0.0; n],
) -> Track<n> fails TrackError {
  require 2 <= n <= 3

  if keys.is_empty() { fail :no_keys }
  if not algebra.is_finite(pivot) { fail :pivot_not_finite }

  var blends = List<Blend<n>>()
  for i, key in keys {
    if not key.time.is_finite() { fail :time_not_finite(i) }
    if i == 0 { continue }
    if key.time <= keys[i - 1].time { fail :time_out_of_order(i) }
    blend = Blend.new(keys[i - 1].transform, key.transform, tolerance) catch _ {
      fail :opposite_handedness(i)
    }

    blends.push(Blend { ..blend, pivot })
  }

  Track { keys, tolerance, pivot, blends }
}

// Returns the transform at a time. The first key is held before it, and the last key after it. This
// fails if the time isn't finite, or where a blend's frame would be too large.
pub fn Track.at(self, time: F64) -> Transform<n> fails NotFinite {
  if not time.is_finite() { fail NotFinite {} }
  next = @keys.partition_point(key => key.time <= time)
  if next == 0 { return @keys[0].transform }

  latest = @keys[next - 1]
  if next == @keys.size or time == latest.time { return latest.transform }
  fraction = fraction_passed(time, latest.time, @keys[next].time)
  @blends[next - 1].at(fraction) catch FractionOutOfRange(_) {
    panic("a time between two keys is a fraction from 0 to 1")
  }
}

fn fraction_passed(time: F64, start: F64, end: F64) -> F64 {
  if (end - start).is_finite() { return (time - start) / (end - start) }

  // Halving prevents the overflow. It isn't always done, since it would merge the tiniest times.
  (time / 2.0 - start / 2.0) / (end / 2.0 - start / 2.0)
}
