// Blends two transforms by their polar factors. The rotation turns at a steady rate, and the
// stretch and the pivot's image change linearly. An average of two stretches is never thinner than
// the thinner of them, which is why nothing collapses.

part of affine

// One end of a blend is mirrored and the other isn't.
pub data OppositeHandedness {}

OppositeHandedness is Shown {
  fn text(self) -> LogLine {
    "a blend between a mirrored and an unmirrored transform would pass through a flat one"
  }
}

// A blend isn't extended past its ends, where a stretch could shrink to zero and turn inside out.
pub data FractionOutOfRange { fraction: F64 }

FractionOutOfRange is Shown {
  fn text(self) -> LogLine {
    "a blend runs from 0 to 1, and has no transform at {@fraction}"
  }
}

// Make one for each pair of keyframes, and call `at` for each frame.
pub type Blend<n> {
  pub readonly start: Transform<n>,
  pub readonly end: Transform<n>,
  pub readonly pivot: Vector<n>,
  motion: Motion<n>,
} where 2 <= n <= 3

// How a blend's linear map changes. It stretches, orients as the start does, and makes part of the
// turn.
type Motion<n> {
  start_stretch: Matrix<n>,
  end_stretch: Matrix<n>,
  start_orientation: Matrix<n>,
  turn: Turn,
  ends: Ends,
} where 2 <= n <= 3

type Ends =
  | either_flat
  // This holds how thin a direction may get beyond them.
  | both_solid(F64)

// A flat end is neither mirrored nor unmirrored, so it blends with anything.
pub fn Blend.new(
  start: Transform<n>,
  end: Transform<n>,
  tolerance: Tolerance = default_tolerance,
) -> Blend<n> fails OppositeHandedness {
  spec hands = (start.handedness(tolerance), end.handedness(tolerance))

  claim fails == (hands is (:mirrored, :unmirrored) | (:unmirrored, :mirrored))
  claim if succeeds {
    identical(result.start, start) and identical(result.end, end) and result.pivot == [0.0; n]
  }

  (from, to) = (start.analyze(tolerance), end.analyze(tolerance))
  if not from.is_flat() and not to.is_flat() and from.handedness() != to.handedness() {
    fail OppositeHandedness {}
  }

  Blend { start, end, pivot: [0.0; n], motion: motion_between(from, to, tolerance) }
}

// Returns the blend in which this point of the shape, and not its origin, travels in a straight
// line.
pub fn Blend.with_pivot(self, pivot: Vector<n>) -> Blend<n> fails NotFinite {
  claim succeeds == pivot.all(x => x.is_finite())
  claim if succeeds { identical(result, Blend { ..self, pivot }) }

  if not algebra.is_finite(pivot) { fail NotFinite {} }
  Blend { ..self, pivot }
}

// Returns the transform that's `fraction` of the way along. It fails with NotFinite only if a
// stretch, or the swing about a pivot, is too large for an F64.
pub fn Blend.at(self, fraction: F64) -> Transform<n> fails FractionOutOfRange | NotFinite {
  claim if fraction == 0.0 { succeeds and identical(result, @start) }
  claim if fraction == 1.0 { succeeds and identical(result, @end) }
  claim (fails FractionOutOfRange) == not (0.0 <= fraction <= 1.0)

  // What the ends share doesn't jitter. Only a swing about a pivot moves a shift that they share.
  claim if @start == @end and 0.0 <= fraction <= 1.0 { succeeds and result == @start }
  claim if succeeds and @start.linear == @end.linear { result.linear == @start.linear }
  claim if succeeds and (@pivot == [0.0; n] or @start.linear == @end.linear) {
    every i in 0..n {
      @start.shift[i] != @end.shift[i] or result.shift[i] == @start.shift[i]
    }
  }

  if not (0.0 <= fraction <= 1.0) { fail FractionOutOfRange { fraction } }
  @frame_between(fraction)
}

// The fraction is from 0 to 1. The motion would round the ends, so they're returned as they are.
inline fn Blend.frame_between(self, fraction: F64) -> Transform<n> {
  if fraction == 0.0 { return @start }
  if fraction == 1.0 { return @end }
  @frame(fraction)
}

// Outside 0 to 1, this carries the motion on beyond an end. As a call, it would slow each frame by
// a tenth.
inline fn Blend.frame(self, fraction: F64) -> Transform<n> {
  // Rounding would make a pose that's held jitter.
  is_held = @start.linear == @end.linear
  linear = if is_held { @start.linear } else { @motion.at(fraction) }
  shift = algebra.mix(@start.shift, @end.shift, fraction)
  if is_held or @pivot == [0.0; n] { return Transform.new(linear, shift) }
  Transform.new(linear, algebra.add(shift, @swing(fraction)))
}

// Returns the shift that puts the pivot back on its straight line. A frame's linear map is a mix of
// the two ends, each turned to where the frame faces, so this undoes those two turns. Working from
// the frame itself would multiply its rounding by a distant pivot, and make a jump at each end.
fn Blend.swing(self, fraction: F64) -> Vector<n> {
  start = @motion.undoing_turn(@start.linear, fraction)
  end = @motion.undoing_turn(@end.linear, fraction - 1.0)
  vector_by<n>(i => algebra.dot(algebra.mix(start[i], end[i], fraction), @pivot))
}

// Returns what has to be added to a linear map to bring it back, after this much of the turn.
fn Motion.undoing_turn(self, linear: Matrix<n>, fraction: F64) -> Matrix<n> {
  turn = rotations.matrix_about<n>(@turn.axis, @turn.angle * fraction)
  identity = algebra.identity<n>()
  algebra.multiply(matrix_by<n>((i, j) => identity[i][j] - turn[i][j]), linear)
}

fn motion_between<n>(start: Analysis<n>, end: Analysis<n>, tolerance: Tolerance) -> Motion<n> {
  reference = reference_orientation(start, end, tolerance)
  (from, to) = (start.orientation(reference), end.orientation(reference))
  var start_stretch = start.without_orientation(from), end_stretch = end.without_orientation(to)
  if not start.is_flat() or not end.is_flat() {
    for i in 0..n {
      start_stretch[i][i] += underflow_margin
      end_stretch[i][i] += underflow_margin
    }
  }

  ends: Ends = if start.is_flat() or end.is_flat() {
    :either_flat
  } else {
    :both_solid(min(start.least_stretch(), end.least_stretch()))
  }

  Motion {
    start_stretch,
    end_stretch,
    start_orientation: from,
    turn: turn_between(from, to, tolerance),
    ends,
  }
}

// A flat end has a choice of orientations, and follows the end that has less choice.
fn reference_orientation<n>(
  start: Analysis<n>,
  end: Analysis<n>,
  tolerance: Tolerance,
) -> Matrix<n> {
  leader = if start.kept.size >= end.kept.size { start } else { end }
  var inputs = leader.inputs(), outputs = leader.outputs()

  // A line in space can spin about itself. The turn to another line is smallest if the plane of the
  // two inputs goes to the plane of the two outputs. If either pair is parallel, any spin is as
  // good.
  if n == 3 and start.kept is [_] and end.kept is [last] {
    (input, output) = (frames.reject(last.input, inputs), frames.reject(last.output, outputs))
    if min(algebra.length(input), algebra.length(output)) > tolerance {
      inputs.push(algebra.normalize(input))
      outputs.push(algebra.normalize(output))
    }
  }

  frames.orthogonal_map(inputs, outputs, algebra.identity<n>())
}

// Unlike `symmetric_stretch`, this keeps the little that's left of a lost direction, so that a
// blend doesn't jump as it leaves an end that's nearly flat.
fn Analysis.without_orientation(self, orientation: Matrix<n>) -> Matrix<n> {
  stretch = algebra.multiply(algebra.transpose(orientation), @scaled)
  matrix_by<n>((i, j) => stretch[i][j].ldexp(@exponent))
}

fn Motion.at(self, fraction: F64) -> Matrix<n> {
  algebra.multiply(@orientation_at(fraction), @stretch_at(fraction))
}

fn Motion.orientation_at(self, fraction: F64) -> Matrix<n> {
  turn = rotations.matrix_about<n>(@turn.axis, @turn.angle * fraction)
  algebra.multiply(turn, @start_orientation)
}

fn Motion.stretch_at(self, fraction: F64) -> Matrix<n> {
  algebra.mix_matrices(@start_stretch, @end_stretch, fraction)
}
