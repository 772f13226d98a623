// Takes a track's keys apart into values that a person can edit. Where a key has several answers,
// it takes the nearest to its neighbor's, so that the curves through those values don't tear.

part of affine

// One key's value on each curve. The reflection, stretch and shear mean what they do in `Factors`.
pub type CurveKey<n> {
  pub readonly time: F64,
  // Where the key puts the track's pivot.
  pub position: Vector<n>,
  pub reflection: Axis?,
  pub stretch: Vector<n>,
  pub shear: Shear<n>,
  pub angles: Angles<n>,
  // The order is x, y, z, w. Editing the angles doesn't change it.
  pub readonly quaternion: Vector<4>,
  pivot: Vector<n>,
  // The rotation that was found in the key. The quaternion stands for it, and a neighbor follows
  // it.
  own_rotation: Rotation<n>,
  // The rotation that the angles stood for before any edit, which keeps those angles. Its matrix is
  // the key's own, except at gimbal lock, where it's made from the angles and leaves out the noise.
  unedited: Rotation<n>,
} where 2 <= n <= 3

pub CurveKey<n> is Equal {
  // Rotations are equal whatever angles they keep, but `compose` goes by the unedited ones.
  fn equals(self, other: CurveKey<n>) -> Bool {
    (@time, @position, @pivot) == (other.time, other.position, other.pivot)
      and (@reflection, @stretch, @shear) == (other.reflection, other.stretch, other.shear)
      and (@angles, @quaternion) == (other.angles, other.quaternion)
      and (@own_rotation, @unedited) == (other.own_rotation, other.unedited)
      and angles_of(@unedited) == angles_of(other.unedited)
  }
}

// Returns the values of each key, in order. Fails only if a stretch or a position is too large for
// an F64.
pub fn Track.curves(self) -> List<CurveKey<n>> fails NotFinite {
  claim if succeeds {
    result.size == @keys.size and every i, values in result { @is_true_to(@keys[i], values) }
  }

  // A sprite that's flipped in x never reads as flipped in y at the next key.
  claim if succeeds {
    every i in 1..@keys.size {
      if @is_mirrored(@keys[i - 1]) and @is_mirrored(@keys[i]) {
        result[i].reflection == result[i - 1].reflection
      }
    }
  }

  poses = @poses()
  leader = leader_of(poses)
  reflection = leading_reflection(poses, leader, @tolerance)
  from_identity = Approach<n>.from_identity(@tolerance)
  first = @curve_key(@keys[leader], poses[leader], reflection, from_identity)

  var curves = List.filled(@keys.size, first)
  for i in leader + 1..@keys.size {
    invariant every j in leader..i { @is_true_to(@keys[j], curves[j]) }
    invariant every j in leader + 1..i {
      if @is_mirrored(@keys[j - 1]) and @is_mirrored(@keys[j]) {
        curves[j].reflection == curves[j - 1].reflection
      }
    }

    curves[i] = @follow(i, poses[i], curves[i - 1], :later)
  }

  spec after_leader = curves
  for i in reverse 0..leader {
    invariant every j in i..@keys.size { @is_true_to(@keys[j], curves[j]) }
    invariant every j in leader..@keys.size { identical(curves[j], after_leader[j]) }

    curves[i] = @follow(i, poses[i], curves[i + 1], :earlier)
  }

  curves
}

// Returns the values of key i, which is just later or just earlier than its neighbor.
fn Track.follow(self, i: Int, pose: Pose<n>, neighbor: CurveKey<n>, order: Order) -> CurveKey<n> {
  require if order == :later { 0 < i < @keys.size } else { 0 <= i < @blends.size }
  proved require @is_pose_of(@keys[i], pose)

  claim if succeeds { @is_true_to(@keys[i], result) }
  claim if succeeds and @is_mirrored(@keys[i]) and neighbor.reflection is not none {
    result.reflection == neighbor.reflection
  }

  blend = @blends[if order == :later { i - 1 } else { i }]
  approach = Approach.from_neighbor(neighbor, order, blend.motion, @tolerance)
  @curve_key(@keys[i], pose, pose.reflection_beside(neighbor, @tolerance), approach)
}

fn Track.curve_key(
  self,
  key: Keyframe<n>,
  pose: Pose<n>,
  reflection: Axis?,
  approach: Approach<n>,
) -> CurveKey<n> {
  claim if succeeds {
    identical((result.time, result.stretch, result.shear), (key.time, pose.stretch, pose.shear))
      and identical((result.position, result.pivot), (key.transform.apply(@pivot), @pivot))
      and result.reflection == reflection
  }

  position = key.transform.apply(@pivot)
  if not algebra.is_finite(position) { fail NotFinite {} }

  rotation = rotations.from_matrix(reflect(pose.orientation, reflection))
  shape = Shape { stretch: sheared_stretch(pose.stretch, pose.shear), reflection }
  unedited = approach.choose_angles(key.transform, shape, rotation)
  CurveKey {
    time: key.time,
    position,
    reflection,
    stretch: pose.stretch,
    shear: pose.shear,
    angles: angles_of(unedited),
    quaternion: approach.quaternion_for(rotation),
    pivot: @pivot,
    own_rotation: rotation,
    unedited,
  }
}

spec fn Track.is_mirrored(self, key: Keyframe<n>) -> Bool {
  key.transform.handedness(@tolerance) == :mirrored
}

// What holds of a key's values, whatever its neighbor's are.
spec fn Track.is_true_to(self, key: Keyframe<n>, values: CurveKey<n>) -> Bool {
  own = key.transform.factors(@tolerance) catch _ { return false }
  identical((values.time, values.stretch, values.shear), (key.time, own.stretch, own.shear))
    and identical((values.position, values.pivot), (key.transform.apply(@pivot), @pivot))
    and (key.transform.handedness(@tolerance) == :flat
      or (values.reflection is not none) == @is_mirrored(key))
}

// Multiplies the values together, about the track's pivot. They may have been edited to any finite
// values.
pub fn CurveKey.compose(self) -> Transform<n> fails NotFinite {
  // After many turns, an angle has too few digits left to restore a key within a fine tolerance.
  is_edited = @angles != angles_of(@unedited)
  rotation = if is_edited { rotation_by<n>(in_space<n>(@angles)) } else { @unedited }
  shape = Shape { stretch: sheared_stretch(@stretch, @shear), reflection: @reflection }
  linear = shape.turned_by(rotation)
  Transform.new(linear, algebra.subtract(@position, algebra.apply(linear, @pivot)))
}
