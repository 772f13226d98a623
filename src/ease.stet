// Eases a track from one key to the next, which can carry their blend on beyond either of them.

part of affine

// The speeds on leaving a key and on reaching the next, as multiples of the steady speed. A track
// refuses any that isn't from -10 to 10.
pub data Ease { leaving: F64, reaching: F64 }

const steady = Ease { leaving: 1, reaching: 1 }
const max_speed = 10.0

// (0, 0) starts and stops gently, (5, 0) overshoots, and (0, 5) winds up first.
pub fn Ease.new(leaving: F64, reaching: F64) -> Ease { Ease { leaving, reaching } }

fn Ease.is_in_range(self) -> Bool { @leaving.abs() <= max_speed and @reaching.abs() <= max_speed }

// Returns how far along the blend is, when this fraction of the time has passed.
fn Ease.progress(self, fraction: F64) -> F64 {
  // The cubic would round the fraction.
  if self == steady { return fraction }

  // Working from the nearer key stops rounding from carrying a gentle ease past it.
  if fraction <= 0.5 { return cubic(fraction, @leaving, @reaching) }
  1.0 - cubic(1.0 - fraction, @reaching, @leaving)
}

// Goes from 0 to 1 as u does, with these slopes at its ends.
fn cubic(u: F64, start_slope: F64, end_slope: F64) -> F64 {
  rest = 1.0 - u
  u * (start_slope * rest * rest + (3.0 - end_slope) * u * rest + u * u)
}
