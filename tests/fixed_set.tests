import affine { FixedSet, Line, Matrix, NotFinite, Plane, Tolerance, Transform, Vector }
import math { pi }
import random { Rng }
import ./plain { diagonal, dot, image, is_near, product }
import ./samples { Storage, pick }

test "a translation fixes everything or nothing" {
  expect Transform<2>.identity().fixed_set() == :everywhere
  expect Transform([[1, 0], [0, 1]], [0, 1]).fixed_set() == :nowhere
}

test "a rotation or a stretch of the plane has a center" {
  expect Transform([[0, -1], [1, 0]], [3, 1]).fixed_set() is :point(center)
    and is_near(center, [1, 2])
  expect Transform([[0, 0], [0, 0]], [3, 1]).fixed_set() == :point([3, 1])
  expect Transform([[1e308, 0], [0, 2]], [0, 1]).fixed_set() == :point([0, -1])
}

test "a mirror in the plane is a fixed line, and a glide slides along it" {
  line = Line<2> { point: [0, 2], direction: [1, 0] }
  expect Transform([[1, 0], [0, -1]], [0, 4]).fixed_set() == :line(line)
  expect Transform([[1, 0], [0, -1]], [-3, 4]).fixed_set() == :sliding_line(line, [-3, 0])
}

test "a shear fixes a line, unless it's shifted across it" {
  line = Line<2> { point: [0, -2], direction: [1, 0] }
  expect Transform([[1, 2], [0, 1]], [4, 0]).fixed_set() == :line(line)
  expect Transform([[1, 2], [0, 1]], [0, 1]).fixed_set() == :nowhere
}

test "a mirror in space is a fixed plane, and a glide slides along it" {
  mirror = diagonal([1.0, 1.0, -1.0])
  plane = Plane<3> { point: [0, 0, 3], normal: [0, 0, 1] }
  expect Transform(mirror, [0, 0, 6]).fixed_set() == :plane(plane)
  expect Transform(mirror, [1, 2, 6]).fixed_set() == :sliding_plane(plane, [1, 2, 0])
}

test "a rotation in space has a fixed axis, and a screw slides along it" {
  turn = [[0.0, -1.0, 0.0], [1.0, 0.0, 0.0], [0.0, 0.0, 1.0]]
  :line(axis) = Transform(turn, [3, 1, 0]).fixed_set() else panic("expected a fixed line")
  expect is_near(axis.point, [1, 2, 0], 1e-15) and axis.direction == [0, 0, 1]
  expect Transform(turn, [3, 1, -5]).fixed_set() == :sliding_line(axis, [0, 0, -5])
}

test "in map coordinates, the F32 tolerance takes a screw's slide for noise" {
  screw = Transform([[0, -1, 0], [1, 0, 0], [0, 0, 1]], [500_000, -500_000, 5])
  expect screw.fixed_set(affine.f32_tolerance) is :line(line)
    and is_line(line, [500_000, 0, 0], [0, 0, 1], 1e-9)
  expect screw.fixed_set() is :sliding_line(line, slide)
    and is_line(line, [500_000, 0, 0], [0, 0, 1], 1e-9)
    and slide == [0, 0, 5]
}

test "a fixed point that's too far away for an F64 is reported" {
  expect Transform(diagonal([1.001, 2.0]), [1e308, 0]).fixed_set() fails NotFinite {}
}

test "a slide that's too long for an F64 is reported" {
  expect Transform([[1, 3], [0, 0]], [0, 1e308]).fixed_set() fails NotFinite {}
  expect Transform([[1, 0, 3], [0, 1, 0], [0, 0, 0]], [0, 0, 1e308]).fixed_set() fails NotFinite {}
}

test "a fixed set is found wherever it's placed" (seed: u64) {
  var rng = random.new(seed)
  (frame, pivot) = (samples.rotation<3>(edit rng), samples.vector<3>(edit rng))
  turn = [[0.6, -0.8, 0.0], [0.8, 0.6, 0.0], [0.0, 0.0, 1.0]]
  slanted_mirror = [[1.0, 0.0, 2.0], [0.0, 1.0, 0.0], [0.0, 0.0, -1.0]]
  shear = [[1.0, 0.0, 2.0], [0.0, 1.0, 0.0], [0.0, 0.0, 1.0]]
  [_, y, z] = frame

  expect placed(diagonal([2.0, 0.0, -1.0]), [0, 0, 0], frame, pivot) is :point(point)
    and is_near(point, pivot)
  expect placed(turn, [0, 0, 0], frame, pivot) is :line(line) and is_line(line, pivot, z)
  expect placed(turn, [0, 0, 1], frame, pivot) is :sliding_line(line, slide)
    and is_line(line, pivot, z)
    and is_near(slide, z)
  expect placed(slanted_mirror, [0, 1, 0], frame, pivot) is :sliding_plane(plane, slide)
    and is_plane(plane, pivot, z)
    and is_near(slide, y)
  expect placed(shear, [0, 0, 0], frame, pivot) is :plane(plane) and is_plane(plane, pivot, z)
  expect placed(shear, [0, 0, 1], frame, pivot) == :nowhere
  expect placed(diagonal([1.0; 3]), [0, 0, 0], frame, pivot) == :everywhere
}

// Returns the fixed set of a transform whose origin is the pivot, and whose axes are the frame's
// rows.
fn placed(linear: Matrix<3>, shift: Vector<3>, frame: Matrix<3>, pivot: Vector<3>) -> FixedSet<3> {
  to_local = Transform(frame, image(frame, [-pivot[0], -pivot[1], -pivot[2]]))
  to_local.then(Transform(linear, shift)).then(Transform(plain.transpose(frame), pivot)).fixed_set()
}

fn is_line<n>(line: Line<n>, through: Vector<n>, direction: Vector<n>, error: F64 = 1e-13) -> Bool {
  is_near(line.point, step(through, direction, -dot(through, direction)), error)
    and is_parallel(line.direction, direction, error)
}

fn is_plane<n>(plane: Plane<n>, through: Vector<n>, normal: Vector<n>, error: F64 = 1e-13) -> Bool {
  is_near(plane.point, step([0.0; n], normal, dot(through, normal)), error)
    and is_parallel(plane.normal, normal, error)
}

// Of the two ways along `expected`, what's found has to take the one nearer to a positive axis.
fn is_parallel<n>(found: Vector<n>, expected: Vector<n>, error: F64) -> Bool {
  (is_near(found, expected, error) or is_near(found, step([0.0; n], expected, -1), error))
    and found.any(x => found.all(other => x >= other.abs() - 1e-11))
}

fn unit<n>(vector: Vector<n>) -> Vector<n> { step([0.0; n], vector, 1 / plain.length(vector)) }

fn step<n>(take point: Vector<n>, direction: Vector<n>, distance: F64) -> Vector<n> {
  for i in 0..n { point[i] += direction[i] * distance }
  point
}

// Coordinates that may be stretched and slanted, so that a motion's axis needn't be at right angles
// to the plane that it turns in.
data Setting<n> { to_world: Matrix<n>, to_local: Matrix<n>, pivot: Vector<n> }

fn any_setting<n>(edit rng: Rng) -> Setting<n> {
  (before, after) = (samples.rotation<n>(edit rng), samples.rotation<n>(edit rng))
  stretches = samples.vector_from<n>(edit rng, [0.5, 1, 1, 2])
  var shrinks = copy stretches
  for edit x in shrinks { x = 1 / x }
  Setting {
    to_world: product(after, product(diagonal(stretches), before)),
    to_local: plain.transpose(product(after, product(diagonal(shrinks), before))),
    pivot: samples.vector<n>(edit rng),
  }
}

// Does `local` about the pivot, and then slides.
fn Setting.motion(self, local: Matrix<n>, slide: Vector<n>, storage: Storage) -> Transform<n> {
  linear = product(@to_world, product(local, @to_local))
  shift = step(step(slide, @pivot, 1), image(linear, @pivot), -1)
  Transform(storage.matrix(linear), storage.vector(shift))
}

fn Setting.along(self, axis: Int) -> Vector<n> { unit(plain.transpose(@to_world)[axis]) }

// The normal of the plane that the other axes span.
fn Setting.across(self, axis: Int) -> Vector<n> { unit(@to_local[axis]) }

// A mirror, a projection or a stretch.
fn any_scale(edit rng: Rng) -> F64 { pick(edit rng, [-1, -1, 0, 0.5, 2]) }

test "any screw, spiral or glide along a line is found, however it was stored" (seed: u64) {
  var rng = random.new(seed)
  for (storage, tolerance) in samples.precisions {
    turn = plain.turn_about<3>([1, 0, 0], pick(edit rng, [pi, 0.5 + 5 * rng.float()]))
    scale = diagonal([1.0, any_scale(edit rng), any_scale(edit rng)])
    for local in [turn, product(turn, diagonal([1.0, 2.0, 2.0])), scale] {
      expect_line_found(edit rng, local, storage, tolerance)
    }

    expect_line_found(edit rng, diagonal([1.0, any_scale(edit rng)]), storage, tolerance)
  }
}

// `local` moves every direction but x.
fn expect_line_found<n>(edit rng: Rng, local: Matrix<n>, storage: Storage, tolerance: Tolerance) {
  setting = any_setting<n>(edit rng)
  (axis, error) = (setting.along(0), 200 * storage.noise)
  expect setting.motion(local, [0.0; n], storage).fixed_set(tolerance) is :line(line)
    and is_line(line, setting.pivot, axis, error)

  slide = step([0.0; n], axis, pick(edit rng, [-1, 2]))
  expect setting.motion(local, slide, storage).fixed_set(tolerance) is :sliding_line(line, found)
    and is_line(line, setting.pivot, axis, error)
    and is_near(found, slide, error)
}

test "any glide along a plane is found, however it was stored" (seed: u64) {
  var rng = random.new(seed)
  for (storage, tolerance) in samples.precisions {
    setting = any_setting<3>(edit rng)
    local = diagonal([1.0, 1.0, any_scale(edit rng)])
    (normal, error) = (setting.across(2), 200 * storage.noise)
    expect setting.motion(local, [0, 0, 0], storage).fixed_set(tolerance) is :plane(plane)
      and is_plane(plane, setting.pivot, normal, error)

    slide = unit(step(setting.along(0), setting.along(1), 4 * rng.float() - 2))
    expect setting.motion(local, slide, storage).fixed_set(tolerance)
        is :sliding_plane(plane, found)
      and is_plane(plane, setting.pivot, normal, error)
      and is_near(found, slide, error)
  }
}

test "a center, a shear and a translation are told apart, however they were stored" (seed: u64) {
  var rng = random.new(seed)
  for (storage, tolerance) in samples.precisions {
    setting = any_setting<3>(edit rng)
    (still, normal, error) = ([0.0; 3], setting.across(2), 200 * storage.noise)
    scale = diagonal([any_scale(edit rng), any_scale(edit rng), any_scale(edit rng)])
    expect setting.motion(scale, still, storage).fixed_set(tolerance) is :point(point)
      and is_near(point, setting.pivot, error)

    shear = [[1.0, 0.0, 1.0], [0.0, 1.0, 0.0], [0.0, 0.0, 1.0]]
    expect setting.motion(shear, still, storage).fixed_set(tolerance) is :plane(plane)
      and is_plane(plane, setting.pivot, normal, error)
    expect setting.motion(shear, normal, storage).fixed_set(tolerance) == :nowhere

    identity = diagonal([1.0; 3])
    expect setting.motion(identity, still, storage).fixed_set(tolerance) == :everywhere
    expect setting.motion(identity, normal, storage).fixed_set(tolerance) == :nowhere
  }
}

test "the gentlest screw that the tolerance can see still has an axis" (seed: u64) {
  var rng = random.new(seed)
  for (storage, tolerance) in samples.precisions {
    [axis, across, _] = samples.rotation<3>(edit rng)
    for angle in [1.5 * tolerance, -30 * tolerance] {
      screw = Transform(storage.matrix(plain.turn_about<3>(axis, angle)), step(axis, across, angle))
      expect screw.fixed_set(tolerance) is :sliding_line(_, slide)
        and is_near(slide, axis, 3 * storage.noise / angle.abs())
      expect_as_reported(screw, tolerance)
    }
  }
}

test "a glide is found until its mirror is so slanted that it's a shear" {
  tolerance = each(samples.tolerances)
  slant = 1 / tolerance
  expect Transform([[1, slant], [0, -1]], [0, 2]).fixed_set(tolerance)
      is :sliding_line(found, slide)
    and is_line(found, [0, 1], [1, 0])
    and is_near(slide, [slant, 0], 1e-13 * slant)
  expect Transform([[1, 4 * slant], [0, -1]], [0, 2]).fixed_set(tolerance) == :nowhere
}

test "noise doesn't turn a faint shear into a glide" (seed: u64) {
  var rng = random.new(seed)
  for storage in Storage.all {
    frame = samples.rotation<3>(edit rng)
    local = [[1.0, 0.0, 0.001], [0.0, pick(edit rng, [1, 2]), 0.0], [0.0, 0.0, 1.0]]
    linear = storage.matrix(product(plain.transpose(frame), product(local, frame)))
    expect Transform(linear, frame[2]).fixed_set(affine.f32_tolerance) == :nowhere
  }
}

test "a stretch, a shift or a drift counts as none up to the tolerance" {
  tolerance = each(samples.tolerances)
  amount = tolerance * each(0.9, 1.1)
  is_noise = amount < tolerance
  (identity, mirror) = (diagonal([1.0, 1.0]), diagonal([1.0, -1.0]))
  expect (Transform(diagonal([1.0, 1 + amount])).fixed_set(tolerance) == :everywhere) == is_noise
  expect (Transform(identity, [0.6 * amount, 0.8 * amount]).fixed_set(tolerance) == :everywhere)
    == is_noise
  expect (Transform(mirror, [amount, 0]).fixed_set(tolerance) is :line(_)) == is_noise

  // Beside a long shift, a drift is measured against that.
  expect (Transform(mirror, [1000 * amount, 1000]).fixed_set(tolerance) is :line(_)) == is_noise
}

test "every sign matrix has the kind of fixed set that exact arithmetic says" {
  for matrix in samples.every_sign_matrix<2>() {
    for shift in [[1.0, 0.0], [1.0, 1.0], [1.0, -2.0]] { expect_exact_kind(matrix, shift) }
  }

  for matrix in samples.every_sign_matrix<3>() {
    for shift in [[1.0, 0.0, 0.0], [1.0, -2.0, 3.0]] { expect_exact_kind(matrix, shift) }
  }
}

fn expect_exact_kind<n>(matrix: Matrix<n>, shift: Vector<n>) {
  var displacement = matrix
  for i in 0..n { displacement[i][i] -= 1 }
  columns = copy plain.transpose(displacement)[..]
  moving_count = plain.rank(columns)
  has_fixed_point = plain.rank(columns + [shift]) == moving_count

  // A shear displaces points along a direction that it fixes, so displacing twice loses rank.
  is_shear = plain.rank(product(displacement, displacement)) < moving_count
  (still_count, does_slide) = (n - moving_count, not has_fixed_point and not is_shear)
  expect match Transform(matrix, shift).fixed_set() {
    :everywhere => false
    :point(_) => has_fixed_point and still_count == 0
    :line(_) => has_fixed_point and still_count == 1
    :plane(_) => has_fixed_point and still_count == 2
    :sliding_line(_, _) => does_slide and still_count == 1
    :sliding_plane(_, _) => does_slide and still_count == 2 and n == 3
    :nowhere => not has_fixed_point and (is_shear or moving_count == 0)
  }
}

test "a fixed point is found though `apply` would overflow on it" {
  transform = Transform(
    [[0, 0, 0], [4294967296, 0, 0], [0, 8.371160993642713e298, 2.1944496275174755e304]],
    [1, -3, 0],
  )
  expect transform.fixed_set(1e-12) is :point(point)
    and is_near(point, [1, 4294967293, -4294967293.0 / 262144], 1e-5)
  expect_as_reported(transform, 1e-12)
}

test "for hard matrices, what's reported moves just as reported" (seed: u64) {
  var rng = random.new(seed)
  shifts = [0.0, 0.0, 1.0, -3.0]
  for tolerance in samples.tolerances {
    for matrix in samples.matrices<2>(seed) {
      expect_as_reported(Transform(matrix, samples.vector_from<2>(edit rng, shifts)), tolerance)
    }

    for matrix in samples.matrices<3>(seed) {
      expect_as_reported(Transform(matrix, samples.vector_from<3>(edit rng, shifts)), tolerance)
    }
  }
}

test "for every sign matrix, what's reported moves just as reported, and a fixed point isn't missed" {
  pivot = [1.0, -2.0, 3.0]
  for matrix in samples.every_sign_matrix<3>() {
    expect_as_reported(Transform(matrix, pivot))
    about_pivot = Transform(matrix, step(pivot, image(matrix, pivot), -1))
    expect match about_pivot.fixed_set() {
      :point(point) => is_near(point, pivot)
      :line(line) => is_line(line, pivot, line.direction)
      :plane(plane) => is_plane(plane, pivot, plane.normal)
      :everywhere => matrix == diagonal([1.0; 3])
      else => false
    }
  }
}

fn expect_as_reported<n>(transform: Transform<n>, tolerance: Tolerance = 1e-9) {
  still = [0.0; n]
  (points, slide): (List<Vector<n>>, Vector<n>) = match transform.fixed_set(tolerance) {
    :everywhere => (copy diagonal([1.0; n])[..], still)
    :point(point) => ([point], still)
    :line(line) => (points_on_line(line), still)
    :plane(plane) => (points_on_plane(plane), still)
    :sliding_line(line, along) => (points_on_line(line), along)
    :sliding_plane(plane, along) => (points_on_plane(plane), along)
    :nowhere => {
      expect plain.length(transform.shift) > tolerance
      return
    }
  }

  for point in points { expect_moved(transform, point, slide, tolerance) }
}

fn points_on_line<n>(line: Line<n>) -> List<Vector<n>> {
  [line.point, step(line.point, line.direction, 1)]
}

fn points_on_plane<n>(plane: Plane<n>) -> List<Vector<n>> {
  diagonal([1.0; n])
    .map(axis => step(step(plane.point, axis, 1), plane.normal, -dot(axis, plane.normal)))
}

// The error allowed is the tolerance on the shift and on a unit step, and the rounding in `apply`.
fn expect_moved<n>(
  transform: Transform<n>,
  point: Vector<n>,
  slide: Vector<n>,
  tolerance: Tolerance,
) {
  distance = max(1.0, plain.largest_entry(diagonal(point)))
  rounding = 1e-14 * distance * max(1.0, plain.largest_entry(transform.linear))
  error = tolerance * (1.0 + max(1.0, dot(transform.shift, transform.shift).sqrt())) + rounding

  // `apply` can overflow on the way, so both sides are scaled down by a power of two.
  scale = (1.0).ldexp(-max(1.0, plain.largest_entry(transform.linear)).frexp().1)
  moved =
    step(image(product(diagonal([scale; n]), transform.linear), point), transform.shift, scale)
  expect is_near(moved, step([0.0; n], step(point, slide, 1), scale), error * scale)
}
