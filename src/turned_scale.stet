// Decides whether a transform can do without a shear. `classify` and `factors` both ask here, so
// that they agree.

part of affine

// A stretch along each axis, at an Analysis's scale, and then a rotation that may also mirror.
type TurnedScale<n> { stretch: Vector<n>, orientation: Matrix<n> }

fn TurnedScale.matrix(self) -> Matrix<n> {
  matrix_by<n>((i, j) => @orientation[i][j] * @stretch[j])
}

// Returns a turned scale that restores the map, or none if the map is flat or needs a shear.
fn Analysis.without_shear(self, tolerance: Tolerance) -> TurnedScale<n>? {
  if not @has_right_angles(tolerance) { return none }

  // Keeping just the diagonal of the polar stretch moves two leaning columns equally far. That's
  // near enough in the plane, and for a similarity.
  fit = TurnedScale {
    stretch: vector_by<n>(i => @kept.sum(axis => axis.stretch * axis.input[i] * axis.input[i])),
    orientation: @without_stretch(),
  }

  if @is_restored_by(fit, tolerance) { fit } else { none }
}

fn Analysis.is_restored_by(self, fit: TurnedScale<n>, tolerance: F64) -> Bool {
  restored = fit.matrix()
  error = matrix_by<n>((i, j) => restored[i][j] - @scaled[i][j])
  algebra.largest_entry(error) <= tolerance * @largest_stretch()
}
