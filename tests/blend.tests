import affine {
  Blend, FractionOutOfRange, NotFinite, OppositeHandedness, Rotation, Tolerance, Transform,
}
import math { pi }
import random { Rng }
import ./exact
import ./helpers { halfway }
import ./plain { diagonal, is_near_matrix, product, turn }
import ./samples { Entry }

test "halfway to a half turn is a quarter turn, where the average is zero" {
  expect is_near_matrix(halfway([[1, 0], [0, 1]], [[-1, 0], [0, -1]]), turn(pi / 2))
  expect is_near_matrix(halfway(diagonal([1.0; 3]), diagonal([1.0, -1.0, -1.0])), [
    [1, 0, 0],
    [0, 0, -1],
    [0, 1, 0],
  ])
}

test "a blend turns the short way" { expect is_near_matrix(halfway(turn(3), turn(-3)), turn(pi)) }

test "the stretch and the shift change linearly" {
  blend = Blend(Transform([[1, 0], [0, -8]], [0, 4]), Transform([[5, 0], [0, -4]], [8, 0]))
  expect blend.at(0.25) == Transform([[2, 0], [0, -7]], [2, 3])
}

test "one mirror turns into another" {
  expect is_near_matrix(halfway([[1, 0], [0, -1]], [[-1, 0], [0, 1]]), [[0, 1], [1, 0]])
}

test "a turning shape keeps its form, and turns at a steady rate" (seed: u64) {
  var rng = random.new(seed)
  shape = samples.with_stretches(edit rng, samples.vector_from<3>(edit rng, [-2, 0.5, 1]))
  axis = samples.vector<3>(edit rng)
  (angle, fraction) = (3.14 * rng.float(), rng.float())
  end = product(Rotation<3>.from_axis_angle(axis, angle).matrix, shape)
  expected = product(Rotation<3>.from_axis_angle(axis, angle * fraction).matrix, shape)
  expect is_near_matrix(Blend(Transform(shape), Transform(end)).at(fraction).linear, expected)
}

test "a shape grows out of a flat end without turning" {
  flat = [each(0.0, 2.0), each(0.0, 2.0), 0.0]
  full = [4.0, 4.0, each(4.0, -4.0)]
  tilt = Rotation<3>.from_euler_angles([1, 2, 3]).matrix
  (start, end) = (product(tilt, diagonal(flat)), product(tilt, diagonal(full)))
  expected = product(tilt, diagonal([flat[0] / 2 + 2, flat[1] / 2 + 2, full[2] / 2]))
  expect is_near_matrix(halfway(start, end), expected)
    and is_near_matrix(halfway(end, start), expected)
}

test "a blend keeps a direction that the tolerance calls lost" {
  expect halfway(diagonal([1.0, -1e-12]), diagonal([3.0, -1e-12])) == diagonal([2.0, -1e-12])
}

test "a rolling cable collapses at a tolerance that calls it flat, and not at a smaller one" {
  (start, end) = (diagonal([1000, 0.004, 0.004]), diagonal([1000, -0.004, -0.004]))
  expect Transform(start).classify(affine.f32_tolerance) == :flat
  expect is_near_matrix(halfway(start, end, affine.f32_tolerance), diagonal([1000.0, 0, 0]))
  expect Transform(start).classify(1e-6) == :shear_free
  expect is_near_matrix(halfway(start, end, 1e-6), [[1000, 0, 0], [0, 0, -0.004], [0, 0.004, 0]])
}

test "two flat ends can have a solid frame between them" {
  expect is_near_matrix(halfway([[1, 1], [0, 0]], [[1, -1], [0, 0]]), diagonal([(0.5).sqrt(); 2]))
}

test "a pose that's held doesn't move" {
  pose = Transform([[0.1, 0.7], [-0.3, 0.9]], [0.1, 0.7])
  expect Blend(pose, pose).at(0.3) == pose
}

test "a fraction outside 0 to 1 is refused" {
  blend = Blend(Transform<2>.identity(), Transform(turn(1)))
  expect blend.at(each(-1e-300, 1.0000001, F64.infinity(), F64.nan())) fails FractionOutOfRange {
    ..,
  }
}

test "a refused fraction is named in the message" {
  blend = Blend(Transform<2>.identity(), Transform(turn(1)))
  message = ("{blend.at(1.5).linear}") catch refusal { "{refusal}" }
  expect message == "a blend runs from 0 to 1, and has no transform at 1.5"
}

test "a stretch that overflows is reported, and the ends still come back" {
  huge = F64.max_value()
  end = Transform([[huge, -huge], [huge, huge]])
  blend = Blend(Transform<2>.identity(), end)
  expect blend.at(0.9) fails NotFinite {}
  expect blend.at(1) == end
}

test "a blend is refused across a mirror, and otherwise never collapses" (seed: u64) {
  var rng = random.new(seed)
  for _ in 0..20 {
    expect_no_collapse<2>(edit rng)
    expect_no_collapse<3>(edit rng)
  }
}

fn expect_no_collapse<n>(edit rng: Rng) {
  choices = [-3.0, -0.01, 0.001, 1.0, 1.0, 7.0]
  from = samples.with_stretches(edit rng, samples.vector_from<n>(edit rng, choices))
  to = samples.with_stretches(edit rng, samples.vector_from<n>(edit rng, choices))
  (first_volume, last_volume) = (plain.determinant(from), plain.determinant(to))
  if first_volume * last_volume < 0.0 {
    expect Blend(Transform(from), Transform(to)) fails OppositeHandedness {}
    return
  }

  blend = Blend(Transform(from), Transform(to))
  for step in 0..=10 {
    volume = plain.determinant(blend.at(F64(step) / 10).linear) * first_volume.sign()
    expect volume >= min(first_volume.abs(), last_volume.abs()) - 1e-11
  }
}

test "a blend of hard matrices returns its ends, approaches them, and keeps their handedness" (
  seed: u64,
) {
  planar = samples.matrices<2>(seed)
  spatial = samples.matrices<3>(seed)
  for tolerance in samples.tolerances {
    for i in 1..planar.size {
      expect_joined(Transform(planar[i - 1]), Transform(planar[i], planar[i][0]), tolerance)
    }

    for i in 1..spatial.size {
      expect_joined(Transform(spatial[i - 1]), Transform(spatial[i], spatial[i][0]), tolerance)
    }
  }
}

test "any two matrices of the plane are joined, at any tolerance" (
  start: [[Entry; 2]; 2],
  end: [[Entry; 2]; 2],
  tolerance: Tolerance,
) {
  expect_joined(
    Transform(samples.from_entries(start)),
    Transform(samples.from_entries(end)),
    tolerance,
  )
}

test "any two matrices of space are joined, at any tolerance" (
  start: [[Entry; 3]; 3],
  end: [[Entry; 3]; 3],
  tolerance: Tolerance,
) {
  expect_joined(
    Transform(samples.from_entries(start)),
    Transform(samples.from_entries(end)),
    tolerance,
  )
}

test "a frame near underflow isn't rounded flat, or inside out" {
  expect_joined(
    Transform([[0, 1e-323], [1e-320, 1e-320]]),
    Transform(diagonal([5e-324, -5e-324])),
    1e-9,
  )
  expect_joined(
    Transform([[-5e-324, 5e-324], [0, -5e-324]]),
    Transform([[4e-323, 3e-323], [4e-323, 3.5e-323]]),
    1e-9,
  )
}

test "matrices near underflow are joined" (seed: u64) {
  (planar, spatial) = (samples.underflowing<2>(seed), samples.underflowing<3>(seed))
  for i in 1..planar.size {
    expect_joined(Transform(planar[i - 1]), Transform(planar[i]), 1e-9)
  }

  for i in 1..spatial.size {
    expect_joined(Transform(spatial[i - 1]), Transform(spatial[i]), 1e-9)
  }
}

fn expect_joined<n>(start: Transform<n>, end: Transform<n>, tolerance: Tolerance) {
  hands = [start.handedness(tolerance), end.handedness(tolerance)]
  if hands.has(:mirrored) and hands.has(:unmirrored) {
    expect Blend(start, end, tolerance) fails OppositeHandedness {}
    return
  }

  blend = Blend(start, end, tolerance)
  expect blend.at(0) == start and blend.at(1) == end

  error = 1e-13 * max(plain.largest_entry(start.linear), plain.largest_entry(end.linear)) + 1e-322
  expect is_near_matrix(blend.at(1e-15).linear, start.linear, error)
  expect is_near_matrix(blend.at(1 - 1e-15).linear, end.linear, error)

  // An end may be right at the edge of flatness, so the frames get a little room for rounding.
  if hands.has(:flat) { return }
  for step in 1..5 {
    frame = blend.at(F64(step) / 5)
    if Tolerance.of(0.999 * tolerance) is some(finer) { expect frame.handedness(finer) == hands[0] }
  }

  // This trusts nothing that the package says about the frame.
  middle = blend.at(0.5).linear
  expect exact.determinant_sign(middle) == exact.determinant_sign(start.linear)
  expect exact.relative_stretches(middle)[n - 1] > 0.495 * tolerance
}
