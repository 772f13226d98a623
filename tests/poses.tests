// Which axis a track's curves reflect, and which way a flat key faces, as a shape flips.

import affine { Axis, Tolerance, Track, Vector }
import math { pi }
import random { Rng }
import ./plain {
  diagonal, is_near, is_near_matrix, product, turn_about, turn_by_quaternion, turned_scale,
}
import ./samples { Storage, keyframes, pick }

test "a sprite that starts flipped, and only unflips, doesn't turn" {
  scales: List<Vector<2>> = [[-1, 1], [0, 1], [1, 1]]
  keys = keyframes(scales.map(scale => turned_scale(scale, 130)))
  curves = Track(keys).curves()
  expect curves.map(key => key.reflection) == [some(Axis.x), some(Axis.x), none]
  expect curves.all(key => is_near(key.angles, [(130.0).to_radians()]))

  // With no unmirrored key to go by, it's the first key's own rotation that's kept small.
  for key in Track(copy keys[..2]).curves() {
    expect key.reflection == :y and is_near(key.angles, [(-50.0).to_radians()])
  }
}

test "a solid that starts flipped in z, and only unflips, doesn't turn" {
  angle = (150.0).to_radians()
  poses = [-1.0, 0.0, 1.0].map(z => product(turn_about<3>([1, 0, 0], angle), diagonal([1, 1, z])))
  curves = Track(keyframes(poses)).curves()
  expect curves.map(key => key.reflection) == [some(Axis.z), some(Axis.z), none]
  expect curves.all(key => is_near(key.angles, [angle, 0, 0]))
}

test "a shape that only flips along one of its own axes gets no turn, however it starts" (
  seed: u64,
) {
  var rng = random.new(seed)
  for (storage, tolerance) in samples.precisions {
    expect_no_turn<2>(edit rng, storage, tolerance)
    expect_no_turn<3>(edit rng, storage, tolerance)
  }
}

fn expect_no_turn<n>(edit rng: Rng, storage: Storage, tolerance: Tolerance) {
  (turn, axis) = (samples.rotation<n>(edit rng), rng.below(n))
  shear = samples.per_pair_from<n>(edit rng, [0, 0, 0.5])
  poses = List.filled_by(8, _ => {
    var stretch = samples.vector_from<n>(edit rng, [1, 2])
    stretch[axis] *= pick(edit rng, [-1, 0, 1])
    storage.matrix(product(turn, plain.stretched_shear(stretch, shear)))
  })

  curves = Track(samples.blendable_keyframes(edit rng, poses, tolerance), tolerance).curves()
  expect curves.all(key => is_near(key.quaternion, curves[0].quaternion, 100 * storage.noise))

  // Just off gimbal lock, a key's stretch can decide whether it's locked, and so how its x and z
  // share one turn. Further off, they still magnify noise.
  cos_y = turn[0][0].hypot(turn[1][0])
  if n == 3 and 1e-14 < cos_y <= tolerance.sqrt() { return }
  expect curves.all(key => is_near(key.angles, curves[0].angles, 0.01))
}

test "a tie between the turns into the first unmirrored key goes to the first axis" {
  // Reflecting x leaves this turn, and y the rest of a half turn. The tolerance is 0.00057 degrees.
  (turn, axis) = each((90.0, Axis.x), (90.0002, Axis.x), (-90.0002, Axis.x), (90.0004, Axis.y))
  poses = [turned_scale([-1, 1], 130), diagonal([0.0; 2]), turned_scale([1, 1], 130 + turn)]
  expect Track(keyframes(poses), affine.f32_tolerance).curves()[0].reflection == axis
}

test "a slanted sprite that flips in x leans only at its flat key, which has no shear to hold that" {
  slanted = product(turned_scale([1, 1], 130), [[1, 1], [0, 1]])
  curves = Track(keyframes([-1.0, 0.0, 1.0].map(x => product(slanted, diagonal([x, 1]))))).curves()
  expect curves[0].reflection == :x and curves[1].shear == [0]
  for i, degrees in [130.0, 85.0, 130.0] {
    expect is_near(curves[i].angles, [degrees.to_radians()])
  }
}

test "a card with no depth gets a half turn as it unflips, and one with a little depth doesn't" {
  card = Track(keyframes([-1.0, 0.0, 1.0].map(x => diagonal([x, 1, 0]))))
  curves = card.curves()
  expect curves.all(key => key.reflection is none)
  for i, y in [pi, pi, 2 * pi] { expect is_near(curves[i].angles, [0, y, 0]) }
  expect is_near_matrix(card.at(1.5).linear, diagonal([0.5, 1, 0]))

  solid = Track(keyframes([-1.0, 0.0, 1.0].map(x => diagonal([x, 1, 0.001])))).curves()
  expect solid.map(key => key.reflection) == [some(Axis.x), some(Axis.x), none]
  expect solid.all(key => key.angles == [0, 0, 0])
}

test "a sprite that flips in x and unflips in y gets a half turn that it never plays" {
  scales: List<Vector<2>> = [[1, 1], [0, 1], [-1, 1], [-1, 0], [-1, -1]]
  track = Track(keyframes(scales.map(scale => diagonal(scale))))
  curves = track.curves()
  expect curves.map(key => key.reflection) == [none, none, some(Axis.x), some(Axis.x), none]
  expect curves.map(key => key.angles[0]) == [0, 0, 0, 0, pi]
  expect is_near_matrix(track.at(3.5).linear, diagonal([-1, -0.5]))
}

test "a sprite that's flipped in x stays so as it turns" {
  poses = [0.0, 100, 200, 300, 40, 220].map(degrees => turned_scale([-1, 1], degrees))
  for (storage, tolerance) in samples.precisions {
    curves = Track(keyframes(poses.map(pose => storage.matrix(pose))), tolerance).curves()
    expect curves.all(key => key.reflection == :x)
  }
}

test "a sprite that flips by way of flat keys doesn't turn" {
  scales: List<Vector<2>> = [[0, 0], [1, 1], [0, 1], [-1, 1], [-1, 0], [0, 0]]
  keys = keyframes(scales.map(scale => turned_scale(scale, 130)))
  for i, key in Track(keys).curves() {
    expect key.reflection == if i < 3 { none } else { some(Axis.x) }
    expect is_near_matrix(turn_by_quaternion<2>(key.quaternion), turned_scale([1, 1], 130))
  }

  alone = keys[3].transform.factors()
  expect alone.reflection == :y and alone.rotation.angle().to_degrees().is_near(-50, 1e-12)
}

test "a tie between reflections goes to the first axis" {
  poses = [turned_scale([1, 1], 20), diagonal([0.0; 2]), turned_scale([1, -1], each(110.0, -70.0))]
  expect Track(keyframes(poses)).curves()[2].reflection == :x
}
