// Sends a key's curves round a half turn the way that the track goes. Near a half turn, noise or a
// shear could otherwise make them spin the opposite way.

part of affine

// How far a turn may be from a half turn and still follow the track. It's one degree, and a little
// for rounding.
const half_turn_reach = pi / 180.0 + rounding_tie

// `motion` is that of the blend from the previous key to this one.
fn CurveKey.turn_with(edit self, motion: Motion<n>, previous: CurveKey<n>, tolerance: Tolerance) {
  if motion.has_flat_end() { return }

  if algebra.dot(previous.quaternion, @quaternion).abs() <= (half_turn_reach / 2.0).sin()
      and motion.goes_the_other_way(previous.quaternion, @quaternion, tolerance) {
    @quaternion = vector_by<4>(i => without_negative_zero(-@quaternion[i]))
  }

  // Two angles only make half turns together from one gimbal lock to the other. The later one then
  // has no nearer way, and keeps its own, since reversing the earlier one is enough.
  for i in 0..@angles.size {
    change = @angles[i] - previous.angles[i]
    if not change.abs().is_near(pi, half_turn_reach) { continue }
    (from, to) = (quaternion_by<n>(previous.angles), quaternion_by<n>(@angles))
    if motion.goes_the_other_way(from, to, tolerance) { @angles[i] -= tau * change.sign() }
  }

  @unedited.angles = @angles
}

// Whether this turn takes one quaternion nearer to the other's opposite than to the other itself.
// Within the tolerance, neither is nearer.
fn Motion.goes_the_other_way(self, from: Vector<4>, to: Vector<4>, tolerance: Tolerance) -> Bool {
  reached = rotations.turn_quaternion(from, @turn_axis, @turn_angle)
  algebra.dot(reached, to) < -(tolerance / 2.0).sin()
}

// A whole turn of any angle changes this quaternion's sign, so it shows which way round they went.
fn quaternion_by<n>(angles: Angles<n>) -> Vector<4> {
  require 2 <= n <= 3

  var quaternion = [0.0, 0.0, 0.0, 1.0]
  for i, angle in in_space<n>(angles) {
    quaternion = rotations.turn_quaternion(quaternion, algebra.identity<3>()[i], angle)
  }

  quaternion
}
