// Takes a track's keys apart into values that a person can edit. Where a key has several answers,
// it takes the nearest to its neighbor's, so that the curves through those values don't tear.

part of affine

// One key's value on each curve. The reflection, stretch and shear mean what they do in `Factors`.
pub type CurveKey<n> {
  pub readonly time: F64,
  // Where the key puts the track's pivot.
  pub position: Vector<n>,
  pub reflection: Axis?,
  pub stretch: Vector<n>,
  pub shear: [F64; n * (n - 1) / 2],
  pub angles: Angles<n>,
  // The order is x, y, z, w. Editing the angles doesn't change it.
  pub readonly quaternion: Vector<4>,
  pivot: Vector<n>,
  rotation: Rotation<n>,
  unedited: EulerForm<n>,
} where 2 <= n <= 3

pub CurveKey is Equal

// Returns the values of each key, in order. Fails only if a stretch or a position is too large for
// an F64.
pub fn Track.curves(self) -> List<CurveKey<n>> fails NotFinite {
  claim if succeeds {
    result.size == @keys.size and every i, values in result { @is_true_to(@keys[i], values) }
  }

  // A sprite that's flipped in x never reads as flipped in y at the next key.
  claim if succeeds {
    every i in 1..@keys.size {
      if @is_mirrored(@keys[i - 1]) and @is_mirrored(@keys[i]) {
        result[i].reflection == result[i - 1].reflection
      }
    }
  }

  // Which axis a track starts flipped in only shows where it unflips.
  curves = @curves_reflecting(none)
  axis = unflipped_axis(curves, @tolerance) else return curves
  if curves[0].reflection == axis { curves } else { @curves_reflecting(axis) }
}

// If the curves start with a reflection and lose it, this is the axis that would leave the smallest
// turn there. The key before that has the same orientation whichever axis it reflects.
fn unflipped_axis<n>(curves: [CurveKey<n>], tolerance: Tolerance) -> Axis? {
  unflipped = try curves.find_where(key => key.reflection is none)
  if unflipped == 0 { return none }
  before = curves[unflipped - 1]
  nearest_reflection(
    reflect(before.rotation.matrix, before.reflection),
    curves[unflipped].rotation.matrix,
    tolerance,
  )
}

// If the first key that isn't flat is mirrored, it reflects this axis, or else its own.
fn Track.curves_reflecting(self, axis: Axis?) -> List<CurveKey<n>> {
  claim if succeeds {
    result.size == @keys.size and every i, values in result { @is_true_to(@keys[i], values) }
  }

  claim if succeeds {
    every i in 1..@keys.size {
      if @is_mirrored(@keys[i - 1]) and @is_mirrored(@keys[i]) {
        result[i].reflection == result[i - 1].reflection
      }
    }
  }

  // A flat key fits too many answers to lead the others.
  leader = @keys.find_where(key => key.transform.handedness(@tolerance) != :flat) else 0
  var curves =
    List.filled(@keys.size, @follow(@keys[leader], axis, Approach<n>.from_identity(@tolerance)))
  for i in leader + 1..@keys.size {
    invariant every j in leader..i { @is_true_to(@keys[j], curves[j]) }
    invariant every j in leader + 1..i {
      if @is_mirrored(@keys[j - 1]) and @is_mirrored(@keys[j]) {
        curves[j].reflection == curves[j - 1].reflection
      }
    }

    approach = Approach.from_neighbor(curves[i - 1], :later, @blends[i - 1].motion, @tolerance)
    curves[i] = @follow(@keys[i], curves[i - 1].reflection, approach)
  }

  spec after_leader = curves
  for i in reverse 0..leader {
    invariant every j in i..@keys.size { @is_true_to(@keys[j], curves[j]) }
    invariant every j in leader..@keys.size { identical(curves[j], after_leader[j]) }

    approach = Approach.from_neighbor(curves[i + 1], :earlier, @blends[i].motion, @tolerance)
    curves[i] = @follow(@keys[i], curves[i + 1].reflection, approach)
  }

  curves
}

spec fn Track.is_mirrored(self, key: Keyframe<n>) -> Bool {
  key.transform.handedness(@tolerance) == :mirrored
}

// What holds of a key's values, whatever its neighbor's are.
spec fn Track.is_true_to(self, key: Keyframe<n>, values: CurveKey<n>) -> Bool {
  own = key.transform.factors(@tolerance) catch _ { return false }
  identical((values.time, values.stretch, values.shear), (key.time, own.stretch, own.shear))
    and identical((values.position, values.pivot), (key.transform.apply(@pivot), @pivot))
    and (key.transform.handedness(@tolerance) == :flat
      or (values.reflection is not none) == @is_mirrored(key))
}

// Multiplies the values together, about the track's pivot. They may have been edited to any finite
// values.
pub fn CurveKey.compose(self) -> Transform<n> fails NotFinite {
  rotation = if @angles == @unedited.angles { @unedited.rotation } else { rotation_by<n>(@angles) }
  factors = Factors {
    shift: [0.0; n],
    rotation,
    reflection: @reflection,
    stretch: @stretch,
    shear: @shear,
  }

  linear = factors.compose().linear
  Transform.new(linear, algebra.subtract(@position, algebra.apply(linear, @pivot)))
}

// `axis` is the reflection that the key takes if it can.
fn Track.follow(self, key: Keyframe<n>, axis: Axis?, approach: Approach<n>) -> CurveKey<n> {
  claim if succeeds { @is_true_to(key, result) }
  claim if succeeds and @is_mirrored(key) and axis is not none { result.reflection == axis }

  position = key.transform.apply(@pivot)
  if not algebra.is_finite(position) { fail NotFinite {} }

  factors = key.transform.factors(@tolerance).oriented_like(axis, approach)
  unedited = key.transform.euler_form(factors, approach)
  CurveKey {
    time: key.time,
    position,
    reflection: factors.reflection,
    stretch: factors.stretch,
    shear: factors.shear,
    angles: unedited.angles,
    quaternion: approach.quaternion_for(factors.rotation),
    pivot: @pivot,
    rotation: factors.rotation,
    unedited,
  }
}

// Returns factors with the same product, whose reflection and rotation follow the neighbor's.
fn Factors.oriented_like(take self, axis: Axis?, approach: Approach<n>) -> Factors<n> {
  var orientation = reflect(@rotation.matrix, @reflection)
  if @flattening is not none {
    @reflection = axis
    orientation = turn_lost_axes(orientation, @stretch, reflect(approach.rotation, @reflection))
  } else if @reflection is not none {
    @reflection = axis else nearest_reflection(orientation, approach.rotation, approach.tolerance)
  }

  @rotation = rotations.from_matrix(reflect(orientation, @reflection))
  self
}

// Returns the axis whose reflection leaves a mirrored orientation nearest to a rotation.
fn nearest_reflection<n>(
  orientation: Matrix<n>,
  rotation: Matrix<n>,
  tolerance: Tolerance,
) -> Axis {
  require 2 <= n <= 3

  best_reflection(algebra.multiply(algebra.transpose(rotation), orientation), tolerance)
}

// An axis with no stretch may point anywhere, so this brings those nearest to the reference's.
fn turn_lost_axes<n>(
  orientation: Matrix<n>,
  stretch: Vector<n>,
  reference: Matrix<n>,
) -> Matrix<n> {
  require 2 <= n <= 3

  var axes = List<Vector<n>>(), directions = List<Vector<n>>()
  for i, axis in algebra.identity<n>() {
    if stretch[i] == 0.0 { continue }
    axes.push(axis)
    directions.push(algebra.column(orientation, i))
  }

  frames.orthogonal_map(axes, directions, reference)
}
