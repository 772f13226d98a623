// Decides whether a transform can do without a shear. `classify` and `factors` both ask here, so
// that they agree.

part of affine

// A stretch along each axis, at an Analysis's scale, and then a rotation that may also mirror.
type TurnedScale<n> { stretch: Vector<n>, orientation: Matrix<n> }

fn TurnedScale.matrix(self) -> Matrix<n> {
  matrix_by<n>((i, j) => @orientation[i][j] * @stretch[j])
}

// Returns a turned scale that restores the map, or none if the map is flat or needs a shear.
fn Analysis.without_shear(self, tolerance: Tolerance) -> TurnedScale<n>? {
  claim if result is some(found) { @is_restored_by(found, tolerance) }

  if not @has_right_angles(tolerance) { return none }

  // Keeping just the diagonal of the polar stretch moves two leaning columns equally far. That's
  // near enough in the plane, and for a similarity.
  fit = TurnedScale {
    stretch: vector_by<n>(i => @kept.sum(axis => axis.stretch * axis.input[i] * axis.input[i])),
    orientation: @without_stretch(),
  }

  if @is_restored_by(fit, tolerance) { return fit }
  if @search_from(fit, tolerance) is some(found) { return found }

  // The search can miss a narrow fit, but a shear that could simply be left out is never needed.
  in_order = @gram_schmidt()
  if @is_restored_by(in_order, tolerance) { in_order } else { none }
}

fn Analysis.is_restored_by(self, fit: TurnedScale<n>, tolerance: F64) -> Bool {
  restored = fit.matrix()
  error = matrix_by<n>((i, j) => restored[i][j] - @scaled[i][j])
  algebra.largest_entry(error) <= tolerance * @largest_stretch()
}

// In space, a column can lean toward two others, and then its moves add up. Another turned scale
// may spread them over more entries. This is the alternating direction method of multipliers: each
// round aims at a matrix that's within the tolerance, and makes up for the earlier overshoots.
fn Analysis.search_from(self, take fit: TurnedScale<n>, tolerance: Tolerance) -> TurnedScale<n>? {
  reach = search_aim * tolerance * @largest_stretch()

  // The factors mustn't be flat, despite rounding, and though the largest stretch may grow.
  thinnest = min(@smallest_stretch(), @negligible_stretch * (1.001 + 2.0 * tolerance))
  var overshoot = [[0.0; n]; n]
  for _ in 0..search_rounds {
    var target = fit.matrix()
    for i in 0..n {
      for j in 0..n {
        error = target[i][j] - @scaled[i][j] + overshoot[i][j]
        allowed = min(max(error, -reach), reach)
        overshoot[i][j] = error - allowed
        target[i][j] = @scaled[i][j] + allowed - overshoot[i][j]
      }
    }

    fit.move_toward(target, thinnest)
    if @is_restored_by(fit, tolerance) { return fit }
  }

  none
}

// Aiming a little inside the tolerance lets the search cross its edge, and not just approach it.
const search_aim = 0.999

const search_rounds = 100

// Turns each pair of axes, and then stretches each axis, to be nearest to the target.
fn TurnedScale.move_toward(edit self, target: Matrix<n>, thinnest: F64) {
  columns = algebra.transpose(target)
  var axes = algebra.transpose(@orientation)
  for i in 0..n {
    for j in 0..i {
      (a, b) = (axes[i], axes[j])
      (to_a, to_b) =
        (algebra.scale(columns[i], @stretch[i]), algebra.scale(columns[j], @stretch[j]))
      along = algebra.dot(a, to_a) + algebra.dot(b, to_b)
      angle = (algebra.dot(b, to_a) - algebra.dot(a, to_b)).atan2(along)
      (cos, sin) = (angle.cos(), angle.sin())
      axes[i] = vector_by<n>(k => cos * a[k] + sin * b[k])
      axes[j] = vector_by<n>(k => cos * b[k] - sin * a[k])
    }
  }

  @stretch = vector_by<n>(i => max(algebra.dot(axes[i], columns[i]), thinnest))
  @orientation = algebra.transpose(axes)
}
