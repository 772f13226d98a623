// Sets of unit vectors at right angles. Where a flat matrix leaves some of them open, the choice is
// made here.

import ./algebra { Matrix, Vector, dot, length, vector_by }

// Returns the part of a vector that's at right angles to all of an orthonormal basis.
pub fn reject<n>(vector: Vector<n>, basis: [Vector<n>]) -> Vector<n> {
  var rest = vector

  // When little is left, the first pass's rounding error is a large part of it. A second removes
  // that.
  for _ in 0..2 {
    for unit in basis {
      rest = algebra.subtract(rest, algebra.scale(unit, dot(rest, unit)))
    }
  }

  rest
}

// Returns the unit vectors that complete an orthonormal basis. Each is as near to a coordinate axis
// as it can be, so they depend only on the space that the basis spans.
pub fn complement<n>(basis: [Vector<n>]) -> List<Vector<n>> {
  require n > 0

  claim result.size == max(n - basis.size, 0)

  axes = algebra.identity<n>()
  var all = copy basis, added = List<Vector<n>>()
  for _ in basis.size..n {
    nearest = algebra.best_axis(vector_by<n>(i => length(reject(axes[i], all))))
    unit = algebra.normalize(reject(axes[nearest], all))
    all.push(unit)
    added.push(unit)
  }

  added
}

// Returns the orthogonal matrix that takes each input to its output. If there are fewer than n,
// many do that, and it's the nearest to the orthogonal matrix `reference` of those that share its
// handedness.
pub fn orthogonal_map<n>(
  take inputs: List<Vector<n>>,
  take outputs: List<Vector<n>>,
  reference: Matrix<n>,
) -> Matrix<n> {
  require 2 <= n <= 3, inputs.size == outputs.size

  if inputs.is_empty() { return reference }
  if n == 3 and inputs.size == 1 {
    hinge = hinge_between(algebra.apply(reference, inputs[0]), outputs[0])
    input = algebra.apply(algebra.transpose(reference), hinge)
    inputs.push(algebra.normalize(reject(input, inputs)))
    outputs.push(algebra.normalize(reject(hinge, outputs)))
  }

  var map = [[0.0; n]; n]
  for i, input in inputs { algebra.add_outer_product(edit map, outputs[i], input) }
  if inputs.size >= n { return map }

  // The last pair is settled apart from its sign, which sets the handedness.
  (last_input, last_output) = (complement(inputs)[0], complement(outputs)[0])
  var flipped = map
  algebra.add_outer_product(edit map, last_output, last_input)
  algebra.add_outer_product(edit flipped, algebra.scale(last_output, -1.0), last_input)
  if algebra.determinant(map) * algebra.determinant(reference) > 0.0 { map } else { flipped }
}

// Returns the axis of the shortest turn between two unit vectors in space. If they lie on one line,
// any axis across it will do, and rounding noise isn't left to pick one.
fn hinge_between<n>(from: Vector<n>, to: Vector<n>) -> Vector<n> {
  require n == 3

  across = reject(to, [from])
  if length(across) < 1e-12 { return complement([from])[0] }
  complement([from, algebra.normalize(across)])[0]
}
