// Finds the points that a transform leaves in place, by solving (linear - identity) * p = -shift.

part of affine

// `point` is the nearest to the origin, and `direction` and `normal` are unit vectors.
pub data Line<n> { point: Vector<n>, direction: Vector<n> }
pub data Plane<n> { point: Vector<n>, normal: Vector<n> }

pub type FixedSet<n> =
  | everywhere
  // Planes only occur in space.
  | plane(Plane<n>)
  | line(Line<n>)
  | point(Vector<n>)
  // No point is fixed, but a line or a plane slides along itself by the given vector, as a screw's
  // axis and a glide reflection's mirror do.
  | sliding_line(Line<n>, Vector<n>)
  | sliding_plane(Plane<n>, Vector<n>)
  | nowhere

// A direction counts as fixed if a unit step along it moves by at most the tolerance. Fails only if
// the answer is too large for an F64.
pub fn Transform.fixed_set(self, tolerance: Tolerance = default_tolerance) -> FixedSet<n>
    fails NotFinite {
  moving = @moving_axes(tolerance)
  shift = algebra.scale(@shift, 1.0 / headroom)
  if moving.is_empty() {
    return if algebra.length(@shift) > tolerance { :nowhere } else { :everywhere }
  }

  // No choice of point can cancel this part of the shift.
  drift = frames.reject(shift, moving.map(axis => axis.output))
  if algebra.length(drift) > tolerance * max(algebra.length(shift), 1.0 / headroom) {
    return sliding_set(moving, shift, tolerance) else :nowhere
  }

  point = point_that_cancels(moving, shift)
  match frames.complement(moving.map(axis => axis.input)) {
    [] => :point(point)
    [direction] => :line(Line { point, direction })
    else => :plane(plane_across(moving[0].input, point))
  }
}

// Both sides of the equation are divided by this, so that no length overflows.
const headroom = 4.0

// Returns the axes along which a unit step moves by more than the tolerance. `classify` asks here
// too, so that it agrees about what stays still.
fn Transform.moving_axes(self, tolerance: Tolerance) -> List<PrincipalAxis<n>> {
  displacement = @displacement()
  axes = principal_axes(matrix_by<n>((i, j) => displacement[i][j] / headroom))
  axes.filter(axis => axis.stretch > tolerance / headroom)
}

// Splits the shift into a part that some point cancels, and a slide in the directions that don't
// move.
fn sliding_set<n>(moving: [PrincipalAxis<n>], shift: Vector<n>, tolerance: F64) -> FixedSet<n>? {
  require 2 <= n <= 3, not moving.is_empty()

  // The less the map moves, the more noise there is in the directions that it moves along.
  weakest = moving[moving.size - 1]
  min_overlap = tolerance / min(weakest.stretch * headroom, 1.0)
  if moving.size == n - 1 {
    direction = frames.complement(moving.map(axis => axis.input))[0]
    normal = frames.complement(moving.map(axis => axis.output))[0]
    slide = try part_along(direction, shift, normal, min_overlap)
    point = point_that_cancels(moving, algebra.subtract(shift, slide))
    return :sliding_line(Line { point, direction }, checked_finite(algebra.scale(slide, headroom)))
  }

  canceled = try part_along(weakest.output, shift, weakest.input, min_overlap)
  plane = plane_across(weakest.input, point_that_cancels(moving, canceled))
  :sliding_plane(plane, checked_finite(algebra.scale(algebra.subtract(shift, canceled), headroom)))
}

// Returns the multiple of `direction` that leaves the rest of `vector` at right angles to `normal`.
// There's none if `direction` is itself at right angles to `normal`, as it is in a shear.
fn part_along<n>(
  direction: Vector<n>,
  vector: Vector<n>,
  normal: Vector<n>,
  min_overlap: F64,
) -> Vector<n>? {
  overlap = algebra.dot(direction, normal)
  if overlap.abs() <= min_overlap { return none }
  algebra.scale(direction, algebra.dot(vector, normal) / overlap)
}

// Returns the point nearest to the origin whose displacement is the opposite of the shift.
fn point_that_cancels<n>(moving: [PrincipalAxis<n>], shift: Vector<n>) -> Vector<n> {
  var point = [0.0; n]
  for axis in moving {
    distance = algebra.dot(axis.output, shift) / axis.stretch
    point = algebra.subtract(point, algebra.scale(axis.input, distance))
  }

  checked_finite(point)
}

// The normal's largest component is made positive, as that of a line's direction is.
fn plane_across<n>(direction: Vector<n>, point: Vector<n>) -> Plane<n> {
  require 2 <= n <= 3

  largest = direction[algebra.best_axis(vector_by<n>(i => direction[i].abs()))]
  Plane { point, normal: algebra.normalize(algebra.scale(direction, largest.sign())) }
}

fn checked_finite<n>(vector: Vector<n>) -> Vector<n> {
  if not algebra.is_finite(vector) { fail NotFinite {} }
  vector_by<n>(i => without_negative_zero(vector[i]))
}
