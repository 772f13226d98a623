// Makes, reads and plays a wheel of 100,000 keys, in the plane and in space.

import affine { Keyframe, Rotation, Track, Transform }
import random

const key_count = 100_000

// Each wheel takes a second or two. This leaves room for a busy machine, but not for a walk through
// the keys at each frame.
const time_limit = 30s

fn main() {
  roll<2>()
  roll<3>()
}

fn roll<n>() {
  started = Clock.monotonic()
  track = Track(List.filled_by(key_count, i => {
    Keyframe {
      time: F64(i),
      transform: Transform(Rotation<n>.from_angle(F64(10 * i).to_radians()).matrix),
    }
  }))

  angles = track.curves()[key_count - 1].angles
  if not angles[angles.size - 1].to_degrees().is_near(999_990, 1e-6) {
    panic("the last angle is wrong")
  }

  check_turn(track.at(50_000.5), 325)

  var rng = random.new(1)
  for _ in 0..1_000_000 {
    time = F64(key_count - 1) * rng.float()
    check_turn(track.at(time), 10 * time)
  }

  elapsed = Clock.monotonic() - started
  Console.print("{n} dimensions: {elapsed}")
  if elapsed > time_limit { panic("the wheel is too slow") }
}

fn check_turn<n>(frame: Transform<n>, degrees: F64) {
  angle = degrees.to_radians()
  error = (frame.linear[0][0] - angle.cos()).hypot(frame.linear[1][0] - angle.sin())
  if error > 1e-10 { panic("a frame has the wrong turn") }
}
