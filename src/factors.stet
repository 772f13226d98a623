// Factors that a person can edit: a stretch for each axis, and a shear for each pair of axes.

part of affine

// This is [xy] in the plane and [xy, xz, yz] in space, where xy is how much of y is added to x.
pub type Shear<n> = PerPair<n>

// A point is sheared, stretched, reflected, rotated and shifted, in that order. With the stretch
// before the shear, some flat matrices, such as [[1, 1], [0, 0]], would have no factors.
pub data Factors<n> {
  shift: Vector<n>,
  rotation: Rotation<n>,
  // The coordinate that's negated, if the transform is mirrored.
  reflection: Axis?,
  // `factors` gives a zero for each lost direction, and positive numbers for the rest.
  stretch: Vector<n>,
  shear: Shear<n>,
  // What a flat transform lost. `compose` doesn't read it.
  flattening: Flattening<n>? = none,
}

// Fails only if a stretch is too large for an F64.
pub fn Transform.factors(self, tolerance: Tolerance = default_tolerance) -> Factors<n>
    fails NotFinite {
  claim if succeeds { identical(result.shift, @shift) }
  claim if succeeds {
    every stretch in result.stretch { 0.0 <= stretch <= F64.max_value() }
  }

  claim if succeeds {
    (result.reflection is not none) == (@handedness(tolerance) == :mirrored)
  }

  claim if succeeds { identical(result.flattening, @flattening(tolerance)) }

  // Whoever goes by the class, and leaves the shear out, loses nothing.
  claim if succeeds and @classify(tolerance) is not :general | :flat {
    every shear in result.shear { identical(shear, 0.0) }
  }

  analysis = @analyze(tolerance)
  unsheared = analysis.without_shear(tolerance)

  // A faint shear is just left out, so that the other factors don't change with the class.
  var turned_scale = analysis.gram_schmidt()
  if unsheared is some(fit) and not analysis.is_restored_by(turned_scale, tolerance / 2.0) {
    turned_scale = fit
  }

  // Near underflow, a stretch is rounded coarsely, and mustn't become zero.
  var stretch = [0.0; n]
  for i, length in turned_scale.stretch {
    if length > 0.0 {
      stretch[i] = max(analysis.unscale(length), smallest_positive)
    }
  }

  var shear = per_pair_by<n>(_ => 0.0)
  if unsheared is none { shear = analysis.shear(turned_scale.orientation, stretch) }

  (rotation, reflection) = @split_orientation(
    sheared_stretch(stretch, shear),
    turned_scale.orientation,
    analysis.handedness(),
    tolerance,
  )
  Factors { shift: @shift, rotation, reflection, stretch, shear, flattening: analysis.flattening() }
}

// Gives each axis the part of its column that's at right angles to the columns before it.
fn Analysis.gram_schmidt(self) -> TurnedScale<n> {
  identity = algebra.identity<n>()
  var stretch = [0.0; n], axes = List<Vector<n>>(), directions = List<Vector<n>>()

  // This starts from a flat map's normals, so that noise along them can't become an axis.
  var basis = frames.complement(@outputs())
  columns = algebra.transpose(@scaled)
  for i in 0..n {
    rest = steadied_rest(columns[i], columns[i + 1..], basis, @column_noise())
    length = algebra.length(rest)

    // Even three rests this short make less than a negligible stretch, so no kept direction is
    // skipped.
    if length <= @negligible_stretch / 2.0 { continue }
    direction = algebra.normalize(rest)
    axes.push(identity[i])
    directions.push(direction)
    basis.push(direction)
    stretch[i] = length
  }

  TurnedScale { stretch, orientation: frames.orthogonal_map(axes, directions, identity) }
}

// Returns what Gram-Schmidt left out. `stretch` is at the transform's own scale, since near
// underflow each shear has to be relative to the rounded value.
fn Analysis.shear(self, orientation: Matrix<n>, stretch: Vector<n>) -> Shear<n> {
  var shear = per_pair_by<n>(_ => 0.0)
  for i in 0..n {
    if stretch[i] == 0.0 { continue }
    for j in i + 1..n {
      along = algebra.dot(algebra.column(orientation, i), algebra.column(@scaled, j))
      shear[shear_index(i, j)] = without_negative_zero(along / stretch[i].ldexp(-@exponent))
    }
  }

  shear
}

// Returns the part of a column that's at right angles to the basis. Noise blurs a short one's
// direction, and longer columns after it would magnify that into a huge shear. So it's moved by at
// most `noise`, if that makes it zero, lines it up with one of those, or squares it to them.
fn steadied_rest<n>(
  column: Vector<n>,
  later: [Vector<n>],
  basis: [Vector<n>],
  noise: F64,
) -> Vector<n> {
  rest = frames.reject(column, basis)
  length = algebra.length(rest)
  if length <= noise { return [0.0; n] }

  var steadied = rest, across = copy basis
  for other in later.sorted_by(other => -algebra.length(frames.reject(other, basis))) {
    guide = frames.reject(other, across)
    if algebra.length(guide) <= length { continue }
    direction = algebra.normalize(guide)
    lined_up = algebra.scale(direction, algebra.dot(rest, direction))
    if algebra.distance(rest, lined_up) <= noise { return lined_up }

    if algebra.length(guide) <= harmless_ratio * length { continue }
    squared = frames.reject(steadied, [direction])
    if algebra.distance(rest, squared) <= noise {
      steadied = squared
      across.push(direction)
    }
  }

  steadied
}

// A column that's only this many times longer costs a shear less than one digit, so an ordinary
// shape isn't squared. If it's `general`, it keeps even a faint shear.
const harmless_ratio = 4.0

// How far `factors` may move each column. Even three such moves leave every kept stretch more than
// negligible, so they can't flatten or mirror the map.
fn Analysis.column_noise(self) -> F64 {
  thinnest = @kept.last() else return 0.0
  min(@negligible_stretch, (thinnest.stretch - @negligible_stretch) / 2.0)
}

// Multiplies the factors together. They may have been edited to any finite values.
pub fn Factors.compose(self) -> Transform<n> fails NotFinite {
  require 2 <= n <= 3

  claim if succeeds { result.shift == @shift }

  shape = Shape { stretch: sheared_stretch(@stretch, @shear), reflection: @reflection }
  Transform.new(shape.turned_by(@rotation), @shift)
}

// Returns the matrix that shears, and then stretches.
fn sheared_stretch<n>(stretch: Vector<n>, shear: Shear<n>) -> Matrix<n> {
  require 2 <= n <= 3

  var matrix = [[0.0; n]; n]
  for i in 0..n {
    matrix[i][i] = stretch[i]
    for j in i + 1..n { matrix[i][j] = stretch[i] * shear[shear_index(i, j)] }
  }

  matrix
}

fn shear_index(row: Int, column: Int) -> Int {
  require 0 <= row < column <= 2

  row + column - 1
}
