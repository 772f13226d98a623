// The curves of shapes that flip, by way of a flat key.

import affine { Axis, Track, Vector }
import ./plain { diagonal, is_near, product, turn_about, turned_scale }
import ./samples { keyframes }

test "a sprite that starts flipped, and only unflips, doesn't turn" {
  scales: List<Vector<2>> = [[-1, 1], [0, 1], [1, 1]]
  keys = keyframes(scales.map(scale => turned_scale(scale, 130)))
  curves = Track(keys).curves()
  expect curves.map(key => key.reflection) == [some(Axis.x), some(Axis.x), none]
  expect curves.all(key => is_near(key.angles, [(130.0).to_radians()]))

  // With no unmirrored key to go by, it's the first key's own rotation that's kept small.
  for key in Track(copy keys[..2]).curves() {
    expect key.reflection == :y and is_near(key.angles, [(-50.0).to_radians()])
  }
}

test "a solid that starts flipped in z, and only unflips, doesn't turn" {
  angle = (150.0).to_radians()
  poses = [-1.0, 0.0, 1.0].map(z => product(turn_about<3>([1, 0, 0], angle), diagonal([1, 1, z])))
  curves = Track(keyframes(poses)).curves()
  expect curves.map(key => key.reflection) == [some(Axis.z), some(Axis.z), none]
  expect curves.all(key => is_near(key.angles, [angle, 0, 0]))
}
