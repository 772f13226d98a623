// The polar decomposition, whose rotation is the nearest one to the transform.

part of affine

// A point is stretched, reflected, rotated and shifted, in that order.
pub data Polar<n> {
  shift: Vector<n>,
  rotation: Rotation<n>,
  // The coordinate that's negated, if the transform is mirrored.
  reflection: Axis?,
  // This is symmetric, and reverses no direction.
  stretch: Matrix<n>,
  // What a flat transform lost. `compose` doesn't read it.
  flattening: Flattening<n>? = none,
}

// Fails only if a stretch is too large for an F64.
pub fn Transform.polar(self, tolerance: Tolerance = default_tolerance) -> Polar<n> fails NotFinite {
  claim if succeeds { identical(result.shift, @shift) }
  claim if succeeds { is_symmetric(result.stretch) }
  claim if succeeds {
    (result.reflection is not none) == (@handedness(tolerance) == :mirrored)
  }

  claim if succeeds { identical(result.flattening, @flattening(tolerance)) }

  analysis = @analyze(tolerance)
  orientation = analysis.orientation(algebra.identity<n>())
  stretch = analysis.symmetric_stretch()
  (rotation, reflection) =
    @split_orientation(stretch, orientation, analysis.handedness(), tolerance)
  Polar { shift: @shift, rotation, reflection, stretch, flattening: analysis.flattening() }
}

spec fn is_symmetric<n>(matrix: Matrix<n>) -> Bool {
  every i in 0..n {
    every j in 0..n { identical(matrix[i][j], matrix[j][i]) }
  }
}

// Multiplies the factors together.
pub fn Polar.compose(self) -> Transform<n> fails NotFinite {
  require 2 <= n <= 3

  claim if succeeds { result.shift == @shift }

  shape = Shape { stretch: @stretch, reflection: @reflection }
  Transform.new(shape.turned_by(@rotation), @shift)
}

// Returns the polar rotation and reflection as one matrix. A flat map has many, and gets the
// nearest to `reference` of those that share its handedness.
fn Analysis.orientation(self, reference: Matrix<n>) -> Matrix<n> {
  frames.orthogonal_map(@inputs(), @outputs(), reference)
}

fn Analysis.symmetric_stretch(self) -> Matrix<n> {
  claim if succeeds { is_symmetric(result) }

  var sum = [[0.0; n]; n]
  for axis in @kept {
    algebra.add_outer_product(edit sum, algebra.scale(axis.input, axis.stretch), axis.input)
  }

  // The two triangles were rounded differently, so only one is used.
  for i in 0..n {
    for j in i..n { sum[i][j] = @unscale(sum[i][j]) }
  }

  // Near underflow, each entry is rounded by up to half of `smallest_positive`, which could make
  // the matrix reverse a direction. Adding more than a whole row's error to the diagonal prevents
  // that.
  for i in 0..n {
    if sum[i][i] >= F64.smallest_normal() { continue }
    others = vector_by<n>(j => if i == j { 0.0 } else { sum[min(i, j)][max(i, j)] })
    if others != [0.0; n] { sum[i][i] += 2.0 * smallest_positive }
  }

  matrix_by<n>((i, j) => sum[min(i, j)][max(i, j)])
}
