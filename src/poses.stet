// Finds which way each of a track's keys faces, and then which axis carries its reflection. A key
// faces the same way whichever axis that is, so the choice can look ahead to later keys.

part of affine

// A key's factors, with the rotation and the reflection as one matrix.
type Pose<n> { handedness: Handedness, orientation: Matrix<n>, stretch: Vector<n>, shear: Shear<n> }
  where 2 <= n <= 3

// Returns each key's pose. A flat key faces as nearly as it can the way that its neighbor does.
fn Track.poses(self) -> List<Pose<n>> {
  claim if succeeds {
    result.size == @keys.size and every i, pose in result { @is_pose_of(@keys[i], pose) }
  }

  var poses = @keys.map(key => @own_pose(key))
  leader = leader_of(poses)
  poses[leader].turn_lost_axes(algebra.identity<n>())
  for i in leader + 1..poses.size {
    invariant every j, pose in poses { @is_pose_of(@keys[j], pose) }

    poses[i].turn_lost_axes(poses[i - 1].orientation)
  }

  for i in reverse 0..leader {
    invariant every j, pose in poses { @is_pose_of(@keys[j], pose) }

    poses[i].turn_lost_axes(poses[i + 1].orientation)
  }

  poses
}

spec fn Track.is_pose_of(self, key: Keyframe<n>, pose: Pose<n>) -> Bool {
  own = key.transform.factors(@tolerance) catch _ { return false }
  identical((pose.stretch, pose.shear), (own.stretch, own.shear))
    and pose.handedness == key.transform.handedness(@tolerance)
}

fn Track.own_pose(self, key: Keyframe<n>) -> Pose<n> {
  claim if succeeds { @is_pose_of(key, result) }

  factors = key.transform.factors(@tolerance)
  solid_hand: Handedness = if factors.reflection is none { :unmirrored } else { :mirrored }
  handedness = if factors.flattening is none { solid_hand } else { :flat }
  orientation = reflect(factors.rotation.matrix, factors.reflection)
  Pose { handedness, orientation, stretch: factors.stretch, shear: factors.shear }
}

// Every other key follows its neighbor on the side toward this one. A flat key fits too many
// answers to lead, unless they're all flat.
fn leader_of<n>(poses: [Pose<n>]) -> Int {
  poses.find_where(pose => pose.handedness != :flat) else 0
}

// An axis with no stretch may point anywhere, so this brings those nearest to the reference's.
fn Pose.turn_lost_axes(edit self, reference: Matrix<n>) {
  if @handedness != :flat { return }

  var axes = List<Vector<n>>(), directions = List<Vector<n>>()
  for i, axis in algebra.identity<n>() {
    if @stretch[i] == 0.0 { continue }
    axes.push(axis)
    directions.push(algebra.column(@orientation, i))
  }

  @orientation = frames.orthogonal_map(axes, directions, reference)
}

// Which axis a track starts flipped in only shows where it unflips, so this is the one that leaves
// the smallest turn there. If it never does, the leader's own rotation is kept small.
fn leading_reflection<n>(poses: [Pose<n>], leader: Int, tolerance: Tolerance) -> Axis? {
  require 0 <= leader < poses.size

  claim (result is not none) == (poses[leader].handedness == :mirrored)

  if poses[leader].handedness != :mirrored { return none }
  for i in leader + 1..poses.size {
    if poses[i].handedness == :unmirrored {
      return nearest_reflection(poses[i - 1].orientation, poses[i].orientation, tolerance)
    }
  }

  best_reflection(poses[leader].orientation, tolerance)
}

// Every key but the leader keeps its neighbor's reflection, or lack of one, if it can.
fn Pose.reflection_beside(self, neighbor: CurveKey<n>, tolerance: Tolerance) -> Axis? {
  match @handedness {
    :unmirrored => none
    :flat => neighbor.reflection
    :mirrored => neighbor.reflection
      else nearest_reflection(@orientation, neighbor.own_rotation.matrix, tolerance)
  }
}
