// Decides which way round a turn goes, in blends and in curves. That's the short way, except near a
// half turn, where noise or a shear would choose. There a blend goes forward. A curve goes the way
// that the track does, if that's clear, and otherwise forward in time.

part of affine

// A turn about a unit axis. Unlike a rotation, it says which way round it goes.
type Turn { axis: Vector<3>, angle: F64 }

// Returns the turn that a blend makes from one orientation to another.
fn turn_between<n>(from: Matrix<n>, to: Matrix<n>, tolerance: Tolerance) -> Turn {
  require 2 <= n <= 3

  rotation = rotations.from_matrix(algebra.multiply(to, algebra.transpose(from)))
  (axis, angle) = (rotation.axis(), rotation.angle())
  if pi - angle.abs() > tolerance { return Turn { axis, angle } }

  // The plane turns about z, so there, forward is counterclockwise.
  is_forward = angle * leading_component(axis, tolerance) > 0.0
  Turn { axis, angle: if is_forward { angle } else { angle - tau * angle.sign() } }
}

// Returns the first component of a unit axis whose size is within the tolerance of the largest.
fn leading_component(axis: Vector<3>, tolerance: Tolerance) -> F64 {
  smallest_tie = max(algebra.largest_component(axis) - tolerance, axis_noise)
  [x, y, z] = axis
  if x.abs() >= smallest_tie { x } else if y.abs() >= smallest_tie { y } else { z }
}

// The sign of a smaller component is only noise. A tolerance over 0.7 could otherwise let it tie.
const axis_noise = 1e-9

// Whether a key comes after the neighbor that it follows, or before it.
table Order | sign: F64 {
  later     | 1.0
  earlier   | -1.0
}

// How a track's curves come to a key from its neighbor.
type Approach<n> {
  // These three are the neighbor's values.
  rotation: Matrix<n>,
  angles: Angles<n>,
  quaternion: Vector<4>,
  order: Order,
  // The turn that the track plays on the way, if neither key is flat.
  played: Turn?,
  tolerance: Tolerance,
} where 2 <= n <= 3

// The key that leads the others has no neighbor to follow.
fn Approach.from_identity(tolerance: Tolerance) -> Approach<n> {
  require 2 <= n <= 3

  Approach {
    rotation: algebra.identity<n>(),
    angles: per_pair_by<n>(_ => 0.0),
    quaternion: [0, 0, 0, 1],
    order: :later,
    played: none,
    tolerance,
  }
}

// `motion` is that of the blend between the two keys.
fn Approach.from_neighbor(
  neighbor: CurveKey<n>,
  order: Order,
  motion: Motion<n>,
  tolerance: Tolerance,
) -> Approach<n> {
  Approach {
    rotation: neighbor.own_rotation.matrix,
    angles: neighbor.angles,
    quaternion: neighbor.quaternion,
    order,
    played: if motion.ends is :either_flat { none } else { motion.turn },
    tolerance,
  }
}

// How far a turn may be from a half turn and still follow the track. It's one degree, and a little
// for rounding.
const half_turn_reach = pi / 180.0 + 1e-9

// Returns the rotation's quaternion, whose sign says which way round the curve goes.
fn Approach.quaternion_for(self, rotation: Rotation<n>) -> Vector<4> {
  quaternion = rotation.quaternion()
  sign = @sign_for(quaternion, rotation)
  vector_by<4>(i => without_negative_zero(sign * quaternion[i]))
}

fn Approach.sign_for(self, quaternion: Vector<4>, rotation: Rotation<n>) -> F64 {
  // This is the sine of half the angle by which the turn misses a half turn.
  nearness = algebra.dot(@quaternion, quaternion)
  if nearness.abs() <= (half_turn_reach / 2.0).sin()
      and @played_sign(@quaternion, quaternion) is some(sign) {
    return sign
  }

  // Well beyond the tolerance, a blend goes the short way, so there's no need to find its turn.
  if nearness.abs() > @tolerance { return nearness.sign() }
  algebra.dot(quaternion, @blended_to(rotation)).sign()
}

// Returns where a blend of just the two rotations would take the neighbor's quaternion. That's only
// good for a sign, since its rounding would add up from key to key.
fn Approach.blended_to(self, rotation: Rotation<n>) -> Vector<4> {
  turn = match @order {
    :later => turn_between(@rotation, rotation.matrix, @tolerance)
    :earlier => turn_between(rotation.matrix, @rotation, @tolerance)
  }

  rotations.turn_quaternion(@quaternion, turn.axis, @order.sign * turn.angle)
}

// Adds whole turns to each angle, to bring it within a half turn of the neighbor's.
fn Approach.the_short_way(self, angles: [F64]) -> Angles<n> {
  require angles.size == @angles.size

  per_pair_by<n>(i => {
    // A half turn is an increase, even from an angle whose rounding is more than the tolerance.
    largest_increase = pi + @tolerance + 4.0 * F64.epsilon() * @angles[i].abs()
    increase = @order.sign * (angles[i] - @angles[i])
    turns = ((largest_increase - increase) / tau).floor()
    angles[i] + @order.sign * turns * tau
  })
}

// Takes angles that go the short way, and sends each half turn among them the track's way.
fn Approach.the_played_way(self, take angles: Angles<n>) -> Angles<n> {
  if @played is none { return angles }

  // Two angles only make half turns together from one gimbal lock to the other. The later one then
  // has no nearer way, and keeps its own, since reversing the earlier one is enough.
  for i in 0..angles.size {
    change = angles[i] - @angles[i]
    if change.abs().is_near(pi, half_turn_reach)
        and @played_sign(quaternion_by<n>(@angles), quaternion_by<n>(angles)) == -1.0 {
      angles[i] -= tau * change.sign()
    }
  }

  angles
}

// Returns 1 if the track's turn takes one quaternion nearer to the other, and -1 if it's nearer to
// the other's opposite. Within the tolerance, neither is nearer.
fn Approach.played_sign(self, from: Vector<4>, to: Vector<4>) -> F64? {
  turn = try @played
  nearness = algebra.dot(rotations.turn_quaternion(from, turn.axis, turn.angle), to)
  if nearness.abs() > (@tolerance / 2.0).sin() { nearness.sign() } else { none }
}

// A whole turn of any angle changes this quaternion's sign, so it shows which way round they went.
fn quaternion_by<n>(angles: Angles<n>) -> Vector<4> {
  require 2 <= n <= 3

  var quaternion = [0.0, 0.0, 0.0, 1.0]
  for i, angle in in_space<n>(angles) {
    quaternion = rotations.turn_quaternion(quaternion, algebra.identity<3>()[i], angle)
  }

  quaternion
}
