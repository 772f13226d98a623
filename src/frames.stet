// Sets of unit vectors at right angles. Where a flat matrix leaves some of them open, the choice is
// made here.

import ./algebra { Vector, dot, length, vector_by }

// Returns the part of a vector that's at right angles to all of an orthonormal basis.
pub fn reject<n>(vector: Vector<n>, basis: [Vector<n>]) -> Vector<n> {
  var rest = vector

  // When little is left, the first pass's rounding error is a large part of it. A second removes
  // that.
  for _ in 0..2 {
    for unit in basis {
      rest = algebra.add(rest, algebra.scale(unit, -dot(rest, unit)))
    }
  }

  rest
}

// Returns the unit vectors that complete an orthonormal basis. Each is as near to a coordinate axis
// as it can be, so they depend only on the space that the basis spans.
pub fn complement<n>(basis: [Vector<n>]) -> List<Vector<n>> {
  require n > 0

  axes = algebra.identity<n>()
  var all = copy basis, added = List<Vector<n>>()
  for _ in basis.size..n {
    nearest = algebra.best_axis(vector_by<n>(i => length(reject(axes[i], all))))
    unit = algebra.normalize(reject(axes[nearest], all))
    all.push(unit)
    added.push(unit)
  }

  added
}
