// Makes, reads and plays a wheel of 100,000 keys, in the plane and in space, with and without
// eases.

import affine { Ease, Keyframe, Rotation, Track, Transform }
import random

const key_count = 100_000

// Each wheel takes a second or two. This leaves room for a busy machine, but not for a walk through
// the keys at each frame.
const time_limit = 30s

fn main() {
  for ease in [Ease(1, 1), Ease(10, -10)] {
    roll<2>(ease)
    roll<3>(ease)
  }
}

fn roll<n>(ease: Ease) {
  started = Clock.monotonic()
  track = Track(List.filled_by(key_count, i => {
    Keyframe {
      time: F64(i),
      transform: Transform(Rotation<n>.from_angle(F64(10 * i).to_radians()).matrix),
      ease,
    }
  }))

  angles = track.curves()[key_count - 1].angles
  if not angles[angles.size - 1].to_degrees().is_near(999_990, 1e-6) {
    panic("the last angle is wrong")
  }

  check_turn(track.at(50_000.5), if ease == Ease(1, 1) { 325 } else { 350 })

  var rng = random.new(1)
  for _ in 0..1_000_000 {
    time = F64(key_count - 1) * rng.float()
    check_turn(track.at(time), 10 * (time.floor() + progress(ease, time - time.floor())))
  }

  elapsed = Clock.monotonic() - started
  Console.print("{n} dimensions, ease ({ease.leaving}, {ease.reaching}): {elapsed}")
  if elapsed > time_limit { panic("the wheel is too slow") }
}

fn progress(ease: Ease, u: F64) -> F64 {
  u * u * (3 - 2 * u) + u * (1 - u) * (ease.leaving * (1 - u) - ease.reaching * u)
}

fn check_turn<n>(frame: Transform<n>, degrees: F64) {
  angle = degrees.to_radians()
  error = (frame.linear[0][0] - angle.cos()).hypot(frame.linear[1][0] - angle.sin())
  if error > 1e-10 { panic("a frame has the wrong turn") }
}
