// A motion that's made from its parts, so that a test knows its frame at any progress.

import affine { Matrix, Transform, Vector }
import random { Rng }
import ./plain { along, diagonal, product, transpose, turn_about }
import ./samples { Storage, pick }

// Stretches by each amount along that row of `axes`.
pub data Stretch<n> { axes: Matrix<n>, amounts: Vector<n> }

pub fn Stretch.lost_count(self) -> Int { @amounts.count(amount => amount == 0.0) }

fn Stretch.matrix(self) -> Matrix<n> {
  product(transpose(@axes), product(diagonal(@amounts), @axes))
}

// A shape that's stretched, oriented, turned by part of the angle, and shifted.
pub data KnownMotion<n> {
  start: Stretch<n>,
  end: Stretch<n>,
  orientation: Matrix<n>,
  axis: Vector<3>,
  angle: F64,
  shifts: (Vector<n>, Vector<n>),
}

// Draws the rest of a motion that has these ends, and turns by this angle.
pub fn any_motion<n>(
  edit rng: Rng,
  start: Stretch<n>,
  end: Stretch<n>,
  angle: F64,
) -> KnownMotion<n> {
  // Two flat ends can't show that they were mirrored.
  is_mirrored = min(start.lost_count(), end.lost_count()) == 0 and rng.below(2) == 0
  mirror = plain.reflection<n>(if is_mirrored { rng.below(n) } else { none })
  orientation = product(samples.rotation<n>(edit rng), mirror)
  shifts = (samples.vector<n>(edit rng), samples.vector<n>(edit rng))
  KnownMotion { start, end, orientation, axis: any_axis<n>(edit rng), angle, shifts }
}

// A row of a sample rotation often lies along a coordinate axis.
fn any_axis<n>(edit rng: Rng) -> Vector<3> {
  if n == 2 { return [0, 0, pick(edit rng, [-1, 1])] }
  if rng.below(2) == 0 { samples.vector<3>(edit rng) } else { samples.rotation<3>(edit rng)[0] }
}

pub fn KnownMotion.at(self, progress: F64, storage: Storage = :as_f64) -> Transform<n> {
  facing = product(turn_about<n>(@axis, @angle * progress), @orientation)
  (linear, shift) = (product(facing, @stretch_at(progress)), along(@shifts.0, @shifts.1, progress))
  Transform(storage.matrix(linear), storage.vector(shift))
}

// Beyond its ends, a stretch is only known if they share their axes.
fn KnownMotion.stretch_at(self, progress: F64) -> Matrix<n> {
  require 0.0 <= progress <= 1.0 or @start.axes == @end.axes

  if @start.axes != @end.axes {
    var rows = @start.matrix()
    for i, end_row in @end.matrix() { rows[i] = along(rows[i], end_row, progress) }
    return rows
  }

  // A direction that would collapse stops at 1e-5 of the ends' thinnest stretch, which may be 0.
  thinnest = min(@start.amounts.min() else 0.0, @end.amounts.min() else 0.0)
  var amounts = along(@start.amounts, @end.amounts, progress)
  for edit amount in amounts { amount = max(amount, 1e-5 * thinnest) }
  Stretch { axes: @start.axes, amounts }.matrix()
}
