// Factors that a person can edit: a stretch for each axis, and a shear for each pair of axes.

part of affine

// A point is sheared, stretched, reflected, rotated and shifted, in that order. With the stretch
// before the shear, some flat matrices, such as [[1, 1], [0, 0]], would have no factors.
pub data Factors<n> {
  shift: Vector<n>,
  rotation: Rotation<n>,
  // The coordinate that's negated, if the transform is mirrored.
  reflection: Axis?,
  // `factors` gives a zero for each lost direction, and positive numbers for the rest.
  stretch: Vector<n>,
  // This is [xy] in the plane and [xy, xz, yz] in space, where xy is how much of y is added to x.
  shear: [F64; n * (n - 1) / 2],
  // What a flat transform lost. `compose` doesn't read it.
  flattening: Flattening<n>? = none,
}

// Fails only if a stretch is too large for an F64.
pub fn Transform.factors(self, tolerance: Tolerance = default_tolerance) -> Factors<n>
    fails NotFinite {
  claim if succeeds { identical(result.shift, @shift) }
  claim if succeeds {
    every stretch in result.stretch { 0.0 <= stretch <= F64.max_value() }
  }

  claim if succeeds {
    (result.reflection is not none) == (@handedness(tolerance) == :mirrored)
  }

  claim if succeeds { identical(result.flattening, @flattening(tolerance)) }

  analysis = @analyze(tolerance)
  identity = algebra.identity<n>()
  var stretch = [0.0; n], shear = [0.0; n * (n - 1) / 2]
  var axes = List<Vector<n>>(), directions = List<Vector<n>>()

  // This is Gram-Schmidt. It starts from a flat map's normals, so that noise along them can't
  // become an axis.
  var basis = frames.complement(analysis.outputs())
  columns = algebra.transpose(analysis.scaled)
  for i in 0..n {
    rest = frames.reject(columns[i], basis)
    length = algebra.length(rest)

    // Even three rests this short make less than a negligible stretch, so no kept direction is
    // skipped.
    if length <= analysis.negligible_stretch / 2.0 { continue }
    direction = algebra.normalize(rest)
    axes.push(identity[i])
    directions.push(direction)
    basis.push(direction)

    // Near underflow, a stretch is rounded coarsely. It mustn't become zero, and its shears have to
    // be relative to the rounded value.
    stretch[i] = max(analysis.unscale(length), smallest_positive)
    for j in i + 1..n {
      ratio = algebra.dot(direction, columns[j]) / stretch[i].ldexp(-analysis.exponent)
      shear[shear_index(i, j)] = without_negative_zero(ratio)
    }
  }

  orientation = frames.orthogonal_map(axes, directions, identity)
  (rotation, reflection) = split_reflection(orientation, analysis.handedness())
  Factors { shift: @shift, rotation, reflection, stretch, shear, flattening: analysis.flattening() }
}

// Multiplies the factors together. They may have been edited to any finite values.
pub fn Factors.compose(self) -> Transform<n> fails NotFinite {
  require 2 <= n <= 3

  claim if succeeds { result.shift == @shift }

  var shape = [[0.0; n]; n]
  for i in 0..n {
    shape[i][i] = @stretch[i]
    for j in i + 1..n { shape[i][j] = @stretch[i] * @shear[shear_index(i, j)] }
  }

  Transform.new(algebra.multiply(reflect(@rotation.matrix, @reflection), shape), @shift)
}

const smallest_positive = 5e-324

fn shear_index(row: Int, column: Int) -> Int {
  require 0 <= row < column <= 2

  row + column - 1
}
