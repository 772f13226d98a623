// Rules about several calls. This file is only here for its proofs, and users can't import it.

import ./affine { Blend, Ease, Keyframe, Matrix, Rotation, Tolerance, Track, Transform }

// `==` lets 0.0 pass for -0.0, and `identical` compares every bit.
pub proof fn equal_transforms_have_identical_factors<n>(
  a: Transform<n>,
  b: Transform<n>,
  tolerance: Tolerance,
) {
  require a.linear == b.linear and a.shift == b.shift

  claim identical(a, b)
  claim identical(
    some(a.factors(tolerance)) catch _ { none },
    some(b.factors(tolerance)) catch _ { none },
  )
  claim identical(
    some(a.polar(tolerance)) catch _ { none },
    some(b.polar(tolerance)) catch _ { none },
  )
}

// Claims and guards are proved only at the sizes that are used, so this uses every call at both.
pub fn use_both_sizes(
  planar: Transform<2>,
  spatial: Transform<3>,
  tolerance: Tolerance,
  number: F64,
) {
  use_everything(planar, tolerance, number)
  use_everything(spatial, tolerance, number)

  // These exist only in space.
  _ = Rotation<3>.from_axis_angle(spatial.shift, number)
  _ = Rotation<3>.from_euler_angles(spatial.shift)
  _ = Rotation<3>.from_quaternion([number; 4])
}

fn use_everything<n>(transform: Transform<n>, tolerance: Tolerance, number: F64) {
  // Nothing here needs this step, but without it the lemma would only be proved in space.
  proof equal_transforms_have_identical_factors(transform, transform, tolerance)

  _ = Transform<n>.from_homogeneous(transform.homogeneous(), tolerance)
  _ = transform.then(Transform<n>.identity())
  _ = (transform.classify(tolerance), transform.handedness(tolerance))
  _ = (transform.flattening(tolerance), transform.fixed_set(tolerance))
  _ = (transform.factors(tolerance).compose(), transform.polar(tolerance).compose())
  _ = Blend(transform, transform, tolerance).with_pivot(transform.shift).at(number)

  ease = Ease(number, number)
  track = Track([Keyframe { time: number, transform, ease }], tolerance, transform.shift)
  _ = (track.at(number), track.curves().map(key => key.compose()))

  rotation = Rotation<n>.from_angle(number)
  _ = (rotation.angle(), rotation.axis(), rotation.euler_angles(), rotation.quaternion())
}
