// Eases a track from one key to the next, which can carry their blend on beyond either of them.

part of affine

// The speeds on leaving a key and on reaching the next, as multiples of the steady speed. A track
// refuses any that isn't from -10 to 10.
pub data Ease { leaving: F64, reaching: F64 }

const steady = Ease { leaving: 1, reaching: 1 }
const max_speed = 10.0

// (0, 0) starts and stops gently, (5, 0) overshoots, and (0, 5) winds up first.
pub fn Ease.new(leaving: F64, reaching: F64) -> Ease { Ease { leaving, reaching } }

fn Ease.is_in_range(self) -> Bool { @leaving.abs() <= max_speed and @reaching.abs() <= max_speed }

// Returns how far along the blend is, when this fraction of the time has passed.
fn Ease.progress(self, fraction: F64) -> F64 {
  // The cubic would round the fraction.
  if self == steady { return fraction }

  // Working from the nearer key stops rounding from carrying a gentle ease past it.
  if fraction <= 0.5 { return cubic(fraction, @leaving, @reaching) }
  1.0 - cubic(1.0 - fraction, @reaching, @leaving)
}

// Goes from 0 to 1 as u does, with these slopes at its ends.
fn cubic(u: F64, start_slope: F64, end_slope: F64) -> F64 {
  rest = 1.0 - u
  u * (start_slope * rest * rest + (3.0 - end_slope) * u * rest + u * u)
}

// Returns the frame at a progress under 0 or over 1. Out there a stretch can shrink through zero.
// Such a direction waits at zero if an end is flat, and is otherwise held open.
fn Blend.frame_beyond(self, progress: F64, tolerance: Tolerance) -> Transform<n> {
  frame = @frame(progress)
  if @start.linear == @end.linear { return frame }

  // Neither change may move the pivot.
  if @motion.has_flat_end() {
    stretch = @motion.waiting_stretch(progress) else return frame
    linear = algebra.multiply(@motion.orientation_at(progress), stretch)
    change = matrix_by<n>((i, j) => linear[i][j] - frame.linear[i][j])
    return Transform.new(linear, algebra.subtract(frame.shift, algebra.apply(change, @pivot)))
  }

  padding = @motion.padding(progress, tolerance) else return frame
  shift = algebra.subtract(frame.shift, algebra.apply(padding, @pivot))
  Transform.new(matrix_by<n>((i, j) => frame.linear[i][j] + padding[i][j]), shift)
}

// A shape that shrinks evenly isn't flat until it's a point, so it has to stop somewhere before
// that. This much of a key's thinnest stretch is too little to see, and well above F32's noise.
fn Analysis.least_stretch(self) -> F64 {
  (1e-5 * @smallest_stretch()).ldexp(@exponent) + underflow_margin
}

// More than rounding can take off a frame's thinnest stretch, as a fraction of the largest entry.
const rounding_margin = 3e-14

// Returns what has to be added to a frame's linear map to keep it from collapsing, if anything. It
// grows from zero as a direction gets too thin, so it makes no jump.
fn Motion.padding(self, progress: F64, tolerance: Tolerance) -> Matrix<n>? {
  least_stretch = try @least_stretch
  stretch = @stretch_at(progress)
  size = max(algebra.largest_entry(stretch), least_stretch)
  axes = signed_axes(matrix_by<n>((i, j) => stretch[i][j] / size))

  flat = max(axes.first()?.stretch else 0.0, 0.0) * tolerance / 2.0
  floor = max(least_stretch / size, flat + rounding_margin + underflow_margin / size)
  if axes.all(axis => axis.stretch >= floor) { return none }

  missing = with_stretches(axes, length => max(floor - length, 0.0))
  padding = algebra.multiply(@orientation_at(progress), missing)
  matrix_by<n>((i, j) => padding[i][j] * size)
}

// Returns the stretch with each direction that has passed zero put back there, or none if none has.
// It's built afresh from the directions that are left, so that with none left it's exactly zero.
fn Motion.waiting_stretch(self, progress: F64) -> Matrix<n>? {
  stretch = @stretch_at(progress)
  remnant = algebra.mix_matrices(remnant_of(@start_stretch), remnant_of(@end_stretch), progress)
  size = algebra.largest_entry(stretch) + algebra.largest_entry(remnant) + underflow_margin
  if not size.is_finite() { fail NotFinite {} }
  axes = signed_axes(matrix_by<n>((i, j) => stretch[i][j] / size - remnant[i][j] / size))

  // This is just under zero, except near underflow, where rounding could reverse a zero.
  least = underflow_margin / size - rounding_margin * (axes.first()?.stretch else 0.0)
  overrun = least - (axes.last()?.stretch else 0.0)
  if overrun <= 0.0 { return none }

  // A direction that both ends lose has only their rounding, which mustn't pass for a stretch.
  noise = (
    rounding_in(@start_stretch) * (1.0 - progress).abs()
      + rounding_in(@end_stretch) * progress.abs()
  ) / size
  zero = if axes.any(axis => axis.stretch > noise) { max(least, 0.0) } else { 0.0 }
  open = with_stretches(axes, length => if length > noise { length } else { zero })

  // To drop the remnant at once would be a jump, and to keep it could mirror a shrinking shape.
  remnant_size = algebra.largest_entry(remnant) / size
  share = if remnant_size > overrun { 1.0 - overrun / remnant_size } else { 0.0 }
  matrix_by<n>((i, j) => open[i][j] * size + share * remnant[i][j])
}

// An end that's only flat within the tolerance may reverse or twist the little that's left of its
// lost directions. This returns that part of its stretch, which is zero for any other end.
fn remnant_of<n>(stretch: Matrix<n>) -> Matrix<n> {
  size = algebra.largest_entry(stretch) + underflow_margin
  scaled = matrix_by<n>((i, j) => stretch[i][j] / size)
  reversed = with_stretches(signed_axes(scaled), length => min(length, 0.0))
  remnant = matrix_by<n>((i, j) => (reversed[i][j] + (scaled[i][j] - scaled[j][i]) / 2.0) * size)
  if algebra.largest_entry(remnant) > rounding_in(stretch) { remnant } else { [[0.0; n]; n] }
}

fn rounding_in<n>(stretch: Matrix<n>) -> F64 {
  rounding_margin * algebra.largest_entry(stretch) + underflow_margin
}

// Returns the symmetric matrix that has these axes, with a new stretch in place of each one's own.
fn with_stretches<n>(axes: [PrincipalAxis<n>], replacement: fn(F64) -> F64) -> Matrix<n> {
  var sum = [[0.0; n]; n]
  for axis in axes {
    image = algebra.scale(axis.input, replacement(axis.stretch))
    algebra.add_outer_product(edit sum, image, axis.input)
  }

  sum
}

// Returns the axes of a symmetric matrix whose entries are at most 1, from the most stretched down.
// One that it reverses has a negative stretch.
fn signed_axes<n>(matrix: Matrix<n>) -> List<PrincipalAxis<n>> {
  // Adding this to every stretch makes them all positive, and moves no axis.
  lift = 4.0
  var lifted = matrix_by<n>((i, j) => (matrix[i][j] + matrix[j][i]) / 2.0)
  for i in 0..n { lifted[i][i] += lift }

  var axes = principal_axes(lifted)
  for edit axis in axes { axis.stretch -= lift }
  axes
}
