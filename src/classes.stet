// Names the simplest class that a transform belongs to.

part of affine

// Up to `general`, each class contains all of those before it. From `isometry` on, they hold
// mirrored transforms too, which `handedness` tells apart.
pub table Class | description: Str {
  identity      | "changes nothing"
  translation   | "only shifts"
  rigid         | "rotates and shifts"
  isometry      | "keeps distances"
  similarity    | "keeps angles"
  shear_free    | "keeps the axes at right angles"
  general       | "keeps parallel lines parallel"
  flat          | "loses a dimension or more"
}

// A shift has no scale of its own, so it counts as none if its length is at most the tolerance.
pub fn Transform.classify(self, tolerance: Tolerance = default_tolerance) -> Class {
  claim (result == :flat) == (@handedness(tolerance) == :flat)
  claim if result is :identity | :translation | :rigid { @handedness(tolerance) == :unmirrored }
  claim if result == :isometry { @handedness(tolerance) == :mirrored }
  claim if result == :identity {
    (@fixed_set(tolerance) == :everywhere) catch _ { false }
  }

  claim if result == :translation {
    (@fixed_set(tolerance) == :nowhere) catch _ { false }
  }

  analysis = @analyze(tolerance)
  if analysis.is_flat() { return :flat }
  if analysis.without_shear(tolerance) is none { return :general }

  if analysis.keeps_distances(tolerance) {
    if analysis.handedness() == :mirrored { return :isometry }
    if @moves_a_direction(tolerance) { return :rigid }
    return if algebra.length(@shift) > tolerance { :translation } else { :identity }
  }

  if analysis.keeps_angles(tolerance) { :similarity } else { :shear_free }
}

fn Analysis.keeps_distances(self, tolerance: Tolerance) -> Bool {
  @kept.all(axis => axis.stretch.ldexp(@exponent).is_near(1.0, tolerance))
}

fn Analysis.keeps_angles(self, tolerance: Tolerance) -> Bool {
  @largest_stretch() - @smallest_stretch() <= tolerance * @largest_stretch()
}

// A map that keeps distances counts, though its columns can lean by twice the tolerance.
fn Analysis.has_right_angles(self, tolerance: Tolerance) -> Bool {
  if @is_flat() { return false }
  @keeps_distances(tolerance)
    or @keeps_angles(tolerance)
    or has_perpendicular_columns(@scaled, tolerance * @largest_stretch())
}

// One large entry is enough to tell, and is much faster to find than the axes.
fn Transform.moves_a_direction(self, tolerance: Tolerance) -> Bool {
  algebra.largest_entry(@displacement()) > tolerance or not @moving_axes(tolerance).is_empty()
}

// Returns the matrix that says how far the linear map moves each point.
fn Transform.displacement(self) -> Matrix<n> {
  matrix_by<n>((i, j) => if i == j { @linear[i][j] - 1.0 } else { @linear[i][j] })
}

// Whether the shorter of each two columns is within `noise` of being at right angles to the longer.
// Their angle won't do, since a short column that was written to six places has few digits left.
fn has_perpendicular_columns<n>(matrix: Matrix<n>, noise: F64) -> Bool {
  for i in 0..n {
    for j in 0..i {
      (a, b) = (algebra.column(matrix, i), algebra.column(matrix, j))
      if algebra.dot(a, b).abs() > noise * max(algebra.length(a), algebra.length(b)) {
        return false
      }
    }
  }

  true
}
