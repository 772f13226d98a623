// Decides which directions a transform keeps, and whether it mirrors. The other parts ask here, so
// that they all agree about what's flat.

part of affine

pub type Handedness = unmirrored | mirrored | flat

// Each list holds unit vectors at right angles, one for each dimension that's lost.
pub data Flattening<n> {
  // Moving a point along one of these doesn't change where it lands.
  lost: List<Vector<n>>,
  // These are at right angles to the plane, line or point that everything lands on.
  normals: List<Vector<n>>,
}

pub fn Transform.handedness(self, tolerance: Tolerance = default_tolerance) -> Handedness {
  claim if clear_handedness(@analyze(tolerance).scaled) is some(hand) {
    result == hand or result == :flat
  }

  @analyze(tolerance).handedness()
}

// Returns none unless the transform is flat. A direction is lost if its stretch is at most half the
// tolerance times the largest stretch.
pub fn Transform.flattening(self, tolerance: Tolerance = default_tolerance) -> Flattening<n>? {
  claim (result is not none) == (@handedness(tolerance) == :flat)
  claim if result is some(flat) {
    1 <= flat.lost.size <= n and flat.normals.size == flat.lost.size
  }

  @analyze(tolerance).flattening()
}

// What the schoolbook determinant says of a matrix whose entries are at most 1. It says nothing of
// a shape so thin that rounding could have chosen the sign.
spec fn clear_handedness<n>(matrix: Matrix<n>) -> Handedness? {
  require 2 <= n <= 3

  if not matrix.all(row => row.all(x => x.abs() <= 1.0)) { return none }
  volume = signed_volume(matrix)
  if volume > 1e-13 { :unmirrored } else if volume < -1e-13 { :mirrored } else { none }
}

// In space this is the rule of Sarrus, which isn't the formula that the code uses.
spec fn signed_volume<n>(m: Matrix<n>) -> F64 {
  require 2 <= n <= 3

  if n == 2 { return m[0][0] * m[1][1] - m[1][0] * m[0][1] }
  m[0][0] * m[1][1] * m[2][2]
    + m[0][1] * m[1][2] * m[2][0]
    + m[0][2] * m[1][0] * m[2][1]
    - m[0][2] * m[1][1] * m[2][0]
    - m[0][0] * m[1][2] * m[2][1]
    - m[0][1] * m[1][0] * m[2][2]
}

// The range that `frexp` promises.
type Exponent = Int where -1100 <= it <= 1100

// A linear map, divided by 2^exponent so that its largest entry is near 1 and nothing overflows.
type Analysis<n> {
  scaled: Matrix<n>,
  exponent: Exponent,
  kept: List<PrincipalAxis<n>>,
  negligible_stretch: F64,
} where 2 <= n <= 3

fn Transform.analyze(self, tolerance: Tolerance) -> Analysis<n> {
  claim result.exponent == algebra.largest_entry(@linear).frexp().1
  claim every i in 0..n {
    every j in 0..n {
      identical(result.scaled[i][j], @linear[i][j].ldexp(-result.exponent))
    }
  }

  // The prover can't follow `ldexp`.
  tested claim result.scaled.all(row => row.all(x => x.abs() <= 1.0))

  (_, exponent) = algebra.largest_entry(@linear).frexp()
  scaled = matrix_by<n>((i, j) => @linear[i][j].ldexp(-exponent))
  axes = principal_axes(scaled)
  largest_stretch = axes.first()?.stretch else 0.0

  // Factors leave out what's lost. Spending only half the tolerance on that leaves room for their
  // other errors.
  negligible_stretch = largest_stretch * tolerance / 2.0
  kept = axes.filter(axis => axis.stretch > negligible_stretch)
  Analysis { scaled, exponent, kept, negligible_stretch }
}

fn Analysis.is_flat(self) -> Bool { @kept.size < n }

fn Analysis.largest_stretch(self) -> F64 { @kept.first()?.stretch else 0.0 }

// The smallest of those that are kept.
fn Analysis.smallest_stretch(self) -> F64 { @kept.last()?.stretch else 0.0 }

fn Analysis.handedness(self) -> Handedness {
  claim if clear_handedness(@scaled) is some(hand) { result == hand or result == :flat }

  if @is_flat() { return :flat }

  // Rounding can flip the sign of a thin matrix's own determinant. Without the stretch, it's 1
  // or -1.
  volume = algebra.determinant(@scaled)
  sure_volume = if volume.abs() > 1e-14 { volume } else { algebra.determinant(@without_stretch()) }
  if sure_volume < 0.0 { :mirrored } else { :unmirrored }
}

// Returns the map with each kept stretch set to 1.
fn Analysis.without_stretch(self) -> Matrix<n> {
  var matrix = [[0.0; n]; n]
  for axis in @kept {
    algebra.add_outer_product(edit matrix, axis.output, axis.input)
  }

  matrix
}

fn Analysis.flattening(self) -> Flattening<n>? {
  if not @is_flat() { return none }
  Flattening { lost: frames.complement(@inputs()), normals: frames.complement(@outputs()) }
}

fn Analysis.inputs(self) -> List<Vector<n>> { @kept.map(axis => axis.input) }

fn Analysis.outputs(self) -> List<Vector<n>> { @kept.map(axis => axis.output) }

// Returns a stretch to the transform's own scale.
fn Analysis.unscale(self, stretch: F64) -> F64 {
  unscaled = stretch.ldexp(@exponent)
  if not unscaled.is_finite() { fail NotFinite {} }
  without_negative_zero(unscaled)
}
