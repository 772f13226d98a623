import affine { Axis, CurveKey, Matrix, NotFinite, Track, Vector }
import ./helpers { reflection_matrix }
import ./plain {
  diagonal, dot, is_near, is_near_matrix, product, transpose, turn_about, turn_by_quaternion,
  turned_scale,
}
import ./samples { keyframes }

fn about_z(degrees: F64) -> Matrix<3> { turn_about<3>([0, 0, 1], degrees.to_radians()) }

test "a sprite that's flipped in x stays so as it turns" {
  poses = [0.0, 100, 200, 300, 40, 220].map(degrees => turned_scale([-1, 1], degrees))
  for (storage, tolerance) in samples.precisions {
    curves = Track(keyframes(poses.map(pose => storage.matrix(pose))), tolerance).curves()
    expect curves.all(key => key.reflection == :x)
  }
}

test "a sprite that flips by way of flat keys doesn't turn" {
  scales: List<Vector<2>> = [[0, 0], [1, 1], [0, 1], [-1, 1], [-1, 0], [0, 0]]
  keys = keyframes(scales.map(scale => turned_scale(scale, 130)))
  for i, key in Track(keys).curves() {
    expect key.reflection == if i < 3 { none } else { some(Axis.x) }
    expect is_near_matrix(turn_by_quaternion<2>(key.quaternion), turned_scale([1, 1], 130))
  }

  alone = keys[3].transform.factors()
  expect alone.reflection == :y and alone.rotation.angle().to_degrees().is_near(-50, 1e-12)
}

test "a tie between reflections goes to the first axis" {
  poses = [turned_scale([1, 1], 20), diagonal([0.0; 2]), turned_scale([1, -1], each(110.0, -70.0))]
  expect Track(keyframes(poses)).curves()[2].reflection == :x
}

test "quaternions keep going round" {
  curves = Track(keyframes([0.0, 120, 240, 0, 180].map(about_z))).curves()
  expected: List<Vector<4>> = [
    [0, 0, 0, 1],
    [0, 0, 0.866025, 0.5],
    [0, 0, 0.866025, -0.5],
    [0, 0, 0, -1],
    [0, 0, -1, 0],
  ]
  for i, quaternion in expected { expect is_near(curves[i].quaternion, quaternion, 5e-7) }
}

test "a quaternion's half turn goes forward in time, even before the leading key" {
  curves = Track(keyframes([diagonal([-1.0, 0.0]), diagonal([1.0, 1.0])])).curves()
  expect curves[0].quaternion == [0, 0, -1, 0] and curves[1].quaternion == [0, 0, 0, 1]
}

test "a stretch or a position that overflows is reported, and the key still plays" {
  huge = F64.max_value()
  keys = keyframes([each([[huge, -huge], [huge, huge]], diagonal([huge, 1.0]))])
  track = Track(keys, pivot: [2, 2])
  expect track.curves() fails NotFinite {}
  expect track.at(0) == keys[0].transform
}

test "each key has its own stretch and shear, and values that restore it" (seed: u64) {
  for track in samples.tracks<2>(seed) { expect_own_values(track) }
  for track in samples.tracks<3>(seed) { expect_own_values(track) }
}

fn expect_own_values<n>(track: Track<n>) {
  curves = track.curves()
  expect curves.map(key => key.time) == track.keys.map(key => key.time)
  for i, key in curves {
    transform = track.keys[i].transform
    factors = transform.factors(track.tolerance)
    expect key.stretch == factors.stretch and key.shear == factors.shear
    expect key.position == plain.shifted_image(transform.linear, transform.shift, track.pivot)
    expect plain.length(key.quaternion).is_near(1, 1e-15)

    // The factors may need all of the tolerance, so the rounding in this product comes on top.
    restored = product(orientation(key), plain.stretched_shear(key.stretch, key.shear))
    expect plain.is_restored(restored, transform.linear, track.tolerance + 1e-14)
  }
}

fn orientation<n>(key: CurveKey<n>) -> Matrix<n> {
  product(turn_by_quaternion<n>(key.quaternion), reflection_matrix<n>(key.reflection))
}

test "each key's reflection, rotation and quaternion follow its neighbor's" (seed: u64) {
  for track in samples.tracks<2>(seed) { expect_neighbors_followed(track) }
  for track in samples.tracks<3>(seed) { expect_neighbors_followed(track) }
}

fn expect_neighbors_followed<n>(track: Track<n>) {
  curves = track.curves()
  hands = track.keys.map(key => key.transform.handedness(track.tolerance))
  leader = hands.find_where(hand => hand != :flat) else 0
  identity = Track(keyframes([diagonal([1.0; n])])).curves()[0]
  for i, key in curves {
    neighbor = if i == leader { identity } else { curves[i + (leader - i).sign()] }
    turn = turn_between(neighbor, key)
    match hands[i] {
      :unmirrored => expect key.reflection is none
      // The first unmirrored key settles the reflection that a track starts with.
      :mirrored if i == leader and hands.find(:unmirrored) is some(unflipped) => {
        turn_back = turn_between(curves[unflipped], curves[unflipped - 1])
        expect key.reflection is some(axis)
          and plain.is_best_reflection(turn_back, Int(axis), track.tolerance)
      }
      :mirrored if neighbor.reflection is none => expect key.reflection is some(axis)
        and plain.is_best_reflection(turn, Int(axis), track.tolerance)
      :mirrored | :flat => expect key.reflection == neighbor.reflection
    }

    // A point needn't turn at all, and a line need only turn as far as its one axis does.
    if key.stretch == [0.0; n] { expect is_near_matrix(turn, diagonal([1.0; n])) }
    if n == 3
        and key.stretch.count(x => x > 0.0) == 1
        and key.stretch.find_where(x => x > 0.0) is some(kept) {
      expect plain.diagonal_sum(turn).is_near(1 + 2 * turn[kept][kept], 1e-11)
    }

    // Near a half turn between solid keys, half_turn_curves.tests judges the way round.
    is_solid_pair = i > leader and hands[i] != :flat and hands[i - 1] != :flat
    if is_solid_pair and plain.angle(turn).to_degrees() > 179 - 1e-7 { continue }

    // A turn that misses a half turn by just the tolerance may be rounded to either side of it.
    (earlier, later) = if i < leader { (key, neighbor) } else { (neighbor, key) }
    expect [-2e-15, 2e-15].any(rounding => {
      goes_the_right_way(earlier.quaternion, later.quaternion, track.tolerance + rounding)
    })
  }
}

fn turn_between<n>(from: CurveKey<n>, to: CurveKey<n>) -> Matrix<n> {
  product(transpose(turn_by_quaternion<n>(from.quaternion)), turn_by_quaternion<n>(to.quaternion))
}

fn goes_the_right_way(earlier: Vector<4>, later: Vector<4>, tolerance: F64) -> Bool {
  nearness = dot(earlier, later)
  if nearness.abs() > (tolerance / 2).sin() { return nearness > 0.0 }

  // This is the later quaternion divided by the earlier, so it lies along the half turn's axis.
  axis = [0, 1, 2].map(i => {
    (j, k) = ((i + 1) % 3, (i + 2) % 3)
    later[i] * earlier[3] - later[3] * earlier[i] + earlier[j] * later[k] - earlier[k] * later[j]
  })

  axis.first_where(x => axis.all(other => other.abs() <= x.abs() + tolerance)) is some(leading)
    and leading > 0.0
}
