// Schoolbook arithmetic for judging the package's answers. It calls none of the package's code.

pub fn dot<n>(a: [F64; n], b: [F64; n]) -> F64 {
  var sum = 0.0
  for i in 0..n { sum += a[i] * b[i] }
  sum
}

pub fn length<n>(vector: [F64; n]) -> F64 { dot(vector, vector).sqrt() }

pub fn image<n>(matrix: [[F64; n]; n], vector: [F64; n]) -> [F64; n] {
  var moved = [0.0; n]
  for i in 0..n { moved[i] = dot(matrix[i], vector) }
  moved
}

pub fn shifted_image<n>(matrix: [[F64; n]; n], shift: [F64; n], point: [F64; n]) -> [F64; n] {
  var moved = image(matrix, point)
  for i in 0..n { moved[i] += shift[i] }
  moved
}

pub fn is_near<n>(a: [F64; n], b: [F64; n], error: F64 = 1e-13) -> Bool {
  for i in 0..n {
    if not a[i].is_near(b[i], error) { return false }
  }

  true
}

pub fn is_near_matrix<n>(a: [[F64; n]; n], b: [[F64; n]; n], error: F64 = 1e-13) -> Bool {
  for i in 0..n {
    if not is_near(a[i], b[i], error) { return false }
  }

  true
}

pub fn diagonal<n>(entries: [F64; n]) -> [[F64; n]; n] {
  var matrix = [[0.0; n]; n]
  for i in 0..n { matrix[i][i] = entries[i] }
  matrix
}

// Negates one coordinate, or none.
pub fn reflection<n>(axis: Int?) -> [[F64; n]; n] {
  var signs = [1.0; n]
  if axis is some(i) { signs[i] = -1.0 }
  diagonal(signs)
}

pub fn turn(angle: F64) -> [[F64; 2]; 2] {
  [[angle.cos(), -angle.sin()], [angle.sin(), angle.cos()]]
}

pub fn turned_scale(scale: [F64; 2], degrees: F64) -> [[F64; 2]; 2] {
  product(turn(degrees.to_radians()), diagonal(scale))
}

// Turns by the right-hand rule about an axis of any length. In the plane, the axis must be z.
pub fn turn_about<n>(axis: [F64; 3], angle: F64) -> [[F64; n]; n] {
  length = dot(axis, axis).sqrt()
  (x, y, z) = (axis[0] / length, axis[1] / length, axis[2] / length)
  cross = [[0.0, -z, y], [z, 0.0, -x], [-y, x, 0.0]]
  cross_twice = product(cross, cross)
  var matrix = diagonal([1.0; n])
  for i in 0..n {
    for j in 0..n {
      matrix[i][j] += angle.sin() * cross[i][j] + (1.0 - angle.cos()) * cross_twice[i][j]
    }
  }

  matrix
}

// One angle turns about z. Three turn about x, then y, and then z.
pub fn turn_by_angles<n>(angles: [F64]) -> [[F64; n]; n] {
  axes = diagonal([1.0; 3])
  var total = diagonal([1.0; n])
  for i, axis in axes.last_items(angles.size) {
    total = product(turn_about<n>(axis, angles[i]), total)
  }

  total
}

pub fn turned(degrees: [F64; 3]) -> [[F64; 3]; 3] {
  turn_by_angles<3>(degrees.map(x => x.to_radians()))
}

// The order is x, y, z, w.
pub fn turn_by_quaternion<n>(quaternion: [F64; 4]) -> [[F64; n]; n] {
  [x, y, z, w] = quaternion
  sine = length([x, y, z])
  if sine < 1e-100 { diagonal([1.0; n]) } else { turn_about<n>([x, y, z], 2 * sine.atan2(w)) }
}

// How far an ease of (a, b) has gone, when the fraction u of the time has passed.
pub fn progress(a: F64, b: F64, u: F64) -> F64 {
  3 * u.powi(2) - 2 * u.powi(3) + a * u * (1 - u).powi(2) - b * u.powi(2) * (1 - u)
}

pub fn along<n>(start: [F64; n], end: [F64; n], fraction: F64) -> [F64; n] {
  var point = start
  for i in 0..n { point[i] += fraction * (end[i] - start[i]) }
  point
}

pub fn stretched_shear<n>(stretch: [F64; n], amounts: [F64]) -> [[F64; n]; n] {
  var shear = diagonal([1.0; n])
  for at, amount in amounts {
    (row, column) = [(0, 1), (0, 2), (1, 2)][at]
    shear[row][column] = amount
  }

  product(diagonal(stretch), shear)
}

pub fn transpose<n>(matrix: [[F64; n]; n]) -> [[F64; n]; n] {
  var flipped = matrix
  for i in 0..n {
    for j in 0..n { flipped[i][j] = matrix[j][i] }
  }

  flipped
}

pub fn product<n>(a: [[F64; n]; n], b: [[F64; n]; n]) -> [[F64; n]; n] {
  var rows = a
  for i in 0..n { rows[i] = image(transpose(b), a[i]) }
  rows
}

pub fn largest_entry<n>(matrix: [[F64; n]; n]) -> F64 {
  var largest = 0.0
  for row in matrix {
    for x in row { largest = max(largest, x.abs()) }
  }

  largest
}

pub fn are_orthonormal<n>(vectors: [[F64; n]]) -> Bool {
  for i, a in vectors {
    for j, b in vectors {
      if not dot(a, b).is_near(if i == j { 1.0 } else { 0.0 }, 1e-13) { return false }
    }
  }

  true
}

// In space this is the rule of Sarrus.
pub fn determinant<n>(m: [[F64; n]; n]) -> F64 {
  if n == 2 { return m[0][0] * m[1][1] - m[1][0] * m[0][1] }
  var sum = 0.0
  for j in 0..n {
    sum += m[0][j] * m[1][(j + 1) % n] * m[n - 1][(j + 2) % n]
    sum -= m[0][j] * m[1][(j + 2) % n] * m[n - 1][(j + 1) % n]
  }

  sum
}

// How many dimensions the vectors span. It never divides, so it's exact for small whole numbers.
pub fn rank<n>(vectors: [[F64; n]]) -> Int {
  var rest = copy vectors, count = 0
  for i in 0..n {
    at = rest.find_where(vector => vector[i] != 0.0) else continue
    pivot = rest.remove(at)
    count += 1
    for edit vector in rest {
      lead = vector[i]
      for j in 0..n { vector[j] = vector[j] * pivot[i] - pivot[j] * lead }
    }
  }

  count
}

// The larger a rotation's trace, the smaller its angle.
pub fn diagonal_sum<n>(matrix: [[F64; n]; n]) -> F64 {
  var sum = 0.0
  for i in 0..n { sum += matrix[i][i] }
  sum
}

pub fn is_rotation<n>(matrix: [[F64; n]; n]) -> Bool {
  are_orthonormal(matrix) and determinant(matrix) > 0.0
}

// A rotation's angle, from 0 to pi. Its skew part holds the sine, and its trace the cosine.
pub fn angle<n>(rotation: [[F64; n]; n]) -> F64 {
  var twice_sine = 0.0
  for i in 0..n {
    for j in 0..i {
      twice_sine = twice_sine.hypot(rotation[i][j] - rotation[j][i])
    }
  }

  twice_sine.atan2(diagonal_sum(rotation) - F64(n - 2))
}

// Whether this is the first axis whose reflection leaves a rotation within the tolerance of the
// smallest. One that's right at that edge may be rounded to either side.
pub fn is_best_reflection<n>(rotation: [[F64; n]; n], axis: Int, tolerance: F64) -> Bool {
  angles = List.filled_by(n, other => {
    angle(product(rotation, product(reflection<n>(axis), reflection<n>(other))))
  })

  edge = (angles.min() else panic("there's an axis")) + tolerance
  angles[axis] <= edge + 1e-14 and angles[..axis].all(earlier => earlier > edge - 1e-14)
}

// Squaring the matrix's Gram matrix again and again leaves only its most stretched direction.
pub fn largest_stretch<n>(matrix: [[F64; n]; n]) -> F64 {
  if largest_entry(matrix) == 0.0 { return 0.0 }
  unit = rescaled(matrix)
  var power = product(transpose(unit), unit)

  // It takes this many squarings to part two stretches that nearly tie.
  for _ in 0..56 {
    before = replace(edit power, rescaled(product(power, power)))
    if is_near_matrix(before, power, 5e-16) { break }
  }

  direction = power.max_by(row => dot(row, row)) else panic("a matrix has rows")
  moved = image(unit, direction)
  largest_entry(matrix) * (dot(moved, moved) / dot(direction, direction)).sqrt()
}

// Divides a matrix by its largest entry, unless it's zero.
pub fn rescaled<n>(take matrix: [[F64; n]; n]) -> [[F64; n]; n] {
  largest = largest_entry(matrix)
  if largest == 0.0 { return matrix }
  for edit row in matrix {
    for edit x in row { x /= largest }
  }

  matrix
}

// Whether each entry is within the tolerance times the largest stretch. The 1e-322 is for subnormal
// numbers, which are spaced 5e-324 apart however small they are.
pub fn is_restored<n>(restored: [[F64; n]; n], original: [[F64; n]; n], tolerance: F64) -> Bool {
  is_near_matrix(restored, original, tolerance * largest_stretch(original) + 1e-322)
}
