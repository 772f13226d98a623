// Plays the frames beyond a key, where an ease overshoots or winds up. Out there a stretch can
// shrink through zero. Such a direction waits at zero if an end is flat, and is otherwise held
// open.

part of affine

// A frame's linear map with some direction held back, and how that differs from the map that
// carried on. Whichever was found first would be rounded if it were worked out from the other.
type HeldBack<n> { linear: Matrix<n>, change: Matrix<n> }

// Returns the frame at a progress under 0 or over 1.
fn Blend.frame_beyond(self, progress: F64, tolerance: Tolerance) -> Transform<n> {
  frame = @frame(progress)
  if @start.linear == @end.linear { return frame }

  held_back = match @motion.ends {
    :either_flat => @motion.wait_at_zero(frame.linear, progress)
    :both_solid(least) => @motion.hold_open(frame.linear, progress, least, tolerance)
  }

  // The shift makes up for the change, so that the pivot keeps to its path.
  held = held_back else return frame
  Transform.new(held.linear, algebra.subtract(frame.shift, algebra.apply(held.change, @pivot)))
}

// A shape that shrinks evenly isn't flat until it's a point, so it has to stop somewhere before
// that. This much of a key's thinnest stretch is too little to see, and well above F32's noise.
fn Analysis.least_stretch(self) -> F64 {
  (1e-5 * @smallest_stretch()).ldexp(@exponent) + underflow_margin
}

// More than rounding can take off a frame's thinnest stretch, as a fraction of the largest entry.
const rounding_margin = 3e-14

// Pads each direction that's too thin, or returns none if none is. The padding grows from zero, so
// it makes no jump.
fn Motion.hold_open(
  self,
  carried_on: Matrix<n>,
  progress: F64,
  least_stretch: F64,
  tolerance: Tolerance,
) -> HeldBack<n>? {
  stretch = @stretch_at(progress)
  size = max(algebra.largest_entry(stretch), least_stretch)
  axes = signed_axes(matrix_by<n>((i, j) => stretch[i][j] / size))

  flat = max(axes.first()?.stretch else 0.0, 0.0) * tolerance / 2.0
  floor = max(least_stretch / size, flat + rounding_margin + underflow_margin / size)
  if axes.all(axis => axis.stretch >= floor) { return none }

  missing = with_stretches(axes, length => max(floor - length, 0.0))
  padding = algebra.multiply(@orientation_at(progress), missing)
  change = matrix_by<n>((i, j) => padding[i][j] * size)
  HeldBack { linear: matrix_by<n>((i, j) => carried_on[i][j] + change[i][j]), change }
}

// Puts each direction that has passed zero back there, or returns none if none has.
fn Motion.wait_at_zero(self, carried_on: Matrix<n>, progress: F64) -> HeldBack<n>? {
  split = @split_stretch_at(progress)
  if split.overrun() <= 0.0 { return none }

  (stopped, share) = (split.stopped_at_zero(@rounding_at(progress)), split.remnant_share())
  stretch = matrix_by<n>((i, j) => stopped[i][j] * split.size + share * split.remnant[i][j])
  linear = algebra.multiply(@orientation_at(progress), stretch)
  HeldBack { linear, change: matrix_by<n>((i, j) => linear[i][j] - carried_on[i][j]) }
}

// A frame's stretch in two parts: what comes from the ends' remnants, and the axes of the rest.
type SplitStretch<n> {
  remnant: Matrix<n>,
  // Their stretches are fractions of `size`, and so are the lengths that the methods return.
  axes: List<PrincipalAxis<n>>,
  size: F64,
}

// As a call, this would slow each frame that uses it by a few percent.
inline fn Motion.split_stretch_at(self, progress: F64) -> SplitStretch<n> {
  stretch = @stretch_at(progress)
  remnant = algebra.mix_matrices(remnant_of(@start_stretch), remnant_of(@end_stretch), progress)
  size = algebra.largest_entry(stretch) + algebra.largest_entry(remnant) + underflow_margin
  if not size.is_finite() { fail NotFinite {} }

  axes = signed_axes(matrix_by<n>((i, j) => stretch[i][j] / size - remnant[i][j] / size))
  SplitStretch { remnant, axes, size }
}

// A direction has passed zero once it's below this. It's just under zero, except near underflow,
// where rounding could reverse a zero.
fn SplitStretch.floor(self) -> F64 {
  underflow_margin / @size - rounding_margin * (@axes.first()?.stretch else 0.0)
}

// How far the thinnest direction has gone below the floor.
fn SplitStretch.overrun(self) -> F64 { @floor() - (@axes.last()?.stretch else 0.0) }

// Builds a stretch afresh from the directions that are left, so that with none left it's exactly
// zero. A direction that both ends lose has only their rounding, which mustn't pass for a stretch.
fn SplitStretch.stopped_at_zero(self, rounding: F64) -> Matrix<n> {
  noise = rounding / @size
  stop = if @axes.any(axis => axis.stretch > noise) { max(@floor(), 0.0) } else { 0.0 }
  with_stretches(@axes, length => if length > noise { length } else { stop })
}

// How much of the remnant is kept, once a direction waits. To drop it at once would be a jump, and
// to keep it all could mirror a shrinking shape.
fn SplitStretch.remnant_share(self) -> F64 {
  (overrun, remnant_size) = (@overrun(), algebra.largest_entry(@remnant) / @size)
  if remnant_size > overrun { 1.0 - overrun / remnant_size } else { 0.0 }
}

// An end that's only flat within the tolerance may reverse or twist the little that's left of its
// lost directions. This returns that part of its stretch, which is zero for any other end.
fn remnant_of<n>(stretch: Matrix<n>) -> Matrix<n> {
  size = algebra.largest_entry(stretch) + underflow_margin
  scaled = matrix_by<n>((i, j) => stretch[i][j] / size)
  reversed = with_stretches(signed_axes(scaled), length => min(length, 0.0))
  remnant = matrix_by<n>((i, j) => (reversed[i][j] + (scaled[i][j] - scaled[j][i]) / 2.0) * size)
  if algebra.largest_entry(remnant) > rounding_in(stretch) { remnant } else { [[0.0; n]; n] }
}

// How much of the ends' rounding a frame's stretch can hold.
fn Motion.rounding_at(self, progress: F64) -> F64 {
  rounding_in(@start_stretch) * (1.0 - progress).abs() + rounding_in(@end_stretch) * progress.abs()
}

fn rounding_in<n>(stretch: Matrix<n>) -> F64 {
  rounding_margin * algebra.largest_entry(stretch) + underflow_margin
}
