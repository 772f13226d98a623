import affine { Blend, NotFinite, Transform }
import math { pi }
import random { Rng }
import ./helpers { place }
import ./plain { diagonal, is_near, is_near_matrix, turn, turn_about }
import ./samples { pick }

test "a door stays on its hinge" {
  blend = Blend(Transform<3>.identity(), Transform(turn_about<3>([0, 0, 1], pi / 2), [10, -10, 0]))
  frame = blend.with_pivot([10, 0, 0]).at(0.5)
  expect is_near_matrix(frame.linear, turn_about<3>([0, 0, 1], pi / 4))
  expect is_near(frame.shift, [2.928932, -7.071068, 0], 5e-7)
  expect blend.at(0.5).shift == [5, -5, 0]
}

test "a pivot moves a shift that both ends share" {
  blend = Blend(Transform<2>.identity(), Transform(turn(pi))).with_pivot([1, 0])
  expect is_near(blend.at(0.5).shift, [0, -1])
}

test "a pivot that isn't finite is refused" {
  blend = Blend(Transform<2>.identity(), Transform<2>.identity())
  expect blend.with_pivot([0, each(F64.nan(), F64.infinity())]) fails NotFinite {}
}

test "a pose that's held doesn't move, whatever its pivot" {
  pose = Transform([[0.1, 7], [-0.3, 9]], [0.1, 0.7])
  expect Blend(pose, pose).with_pivot([0.3, each(0.7, 1e20, F64.max_value())]).at(0.3) == pose
}

test "a distant pivot makes no jump" {
  start = Transform([[0.1, 0.7], [-0.3, 0.9]], [1, 2])
  blend = Blend(start, Transform(turn(1), [3, 4])).with_pivot([1e20, -3e20])
  expect is_near(blend.at(1e-40).shift, start.shift)
}

test "a pivot's image may overflow, and only a swing that does is reported" {
  (start, pivot) = (Transform(diagonal([4.0, 4.0])), [F64.max_value(), 0.0])
  growing = Blend(start, Transform(diagonal([8.0, 8.0]), [2, 0]))
  expect growing.with_pivot(pivot).at(0.5) == growing.at(0.5)
  expect Blend(start, Transform(turn(3))).with_pivot(pivot).at(0.5) fails NotFinite {}
}

test "a pivot travels steadily in a straight line, between any hard matrices" (seed: u64) {
  var rng = random.new(seed)
  expect_straight_lines(edit rng, samples.matrices<2>(seed))
  expect_straight_lines(edit rng, samples.matrices<3>(seed))
}

fn expect_straight_lines<n>(edit rng: Rng, matrices: [[[F64; n]; n]]) {
  for i in 1..matrices.size {
    (tolerance, reach) = (pick(edit rng, samples.tolerances), pick(edit rng, [1, 1e3, 1e20]))
    pivot = plain.image(diagonal([reach; n]), samples.vector<n>(edit rng))
    start = Transform(plain.rescaled(matrices[i - 1]), samples.vector<n>(edit rng))
    end = Transform(plain.rescaled(matrices[i]), samples.vector<n>(edit rng))
    hands = [start.handedness(tolerance), end.handedness(tolerance)]
    if hands.has(:mirrored) and hands.has(:unmirrored) { continue }

    blend = Blend(start, end, tolerance)
    pivoted = blend.with_pivot(pivot)
    expect pivoted.at(0) == start and pivoted.at(1) == end
    expect is_near(pivoted.at(1e-15 / reach).shift, start.shift)
    expect is_near(pivoted.at(1 - 1e-15).shift, end.shift, 1e-13 * reach)

    (first, last) = (place(start, pivot), place(end, pivot))
    for fraction in [0.5, rng.float()] {
      frame = pivoted.at(fraction)
      expect frame.linear == blend.at(fraction).linear
      expect pivoted.with_pivot([-0.0; n]).at(fraction) == blend.at(fraction)
      for j, x in place(frame, pivot) {
        expect x.is_near(first[j] + fraction * (last[j] - first[j]), 2e-14 * reach)
      }
    }
  }
}
