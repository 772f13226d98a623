// Arithmetic on vectors and square matrices. It's written once for any size, so that the plane and
// space share every algorithm.

pub type Vector<n> = [F64; n]

// A matrix is its rows.
pub type Matrix<n> = [[F64; n]; n]

// A number for each pair of axes, which makes one in the plane and three in space.
pub type PerPair<n> = [F64; n * (n - 1) / 2]

pub inline fn vector_by<n>(component: fn(Int) -> F64) -> Vector<n> {
  var vector = [0.0; n]
  for i in 0..n { vector[i] = component(i) }
  vector
}

pub inline fn per_pair_by<n>(number: fn(Int) -> F64) -> PerPair<n> { vector_by(number) }

pub inline fn matrix_by<n>(entry: fn(Int, Int) -> F64) -> Matrix<n> {
  var matrix = [[0.0; n]; n]
  for i in 0..n {
    for j in 0..n { matrix[i][j] = entry(i, j) }
  }

  matrix
}

pub fn add<n>(a: Vector<n>, b: Vector<n>) -> Vector<n> { vector_by<n>(i => a[i] + b[i]) }

pub fn subtract<n>(a: Vector<n>, b: Vector<n>) -> Vector<n> { vector_by<n>(i => a[i] - b[i]) }

pub fn scale<n>(vector: Vector<n>, factor: F64) -> Vector<n> {
  vector_by<n>(i => vector[i] * factor)
}

// Goes the fraction t of the way from a to b. A component that they share stays exactly as it is.
pub fn mix<n>(a: Vector<n>, b: Vector<n>, t: F64) -> Vector<n> {
  vector_by<n>(i => if a[i] == b[i] { a[i] } else { mix_numbers(a[i], b[i], t) })
}

pub fn mix_matrices<n>(take a: Matrix<n>, b: Matrix<n>, t: F64) -> Matrix<n> {
  for i in 0..n { a[i] = mix(a[i], b[i], t) }
  a
}

fn mix_numbers(a: F64, b: F64, t: F64) -> F64 {
  mixed = (1.0 - t) * a + t * b
  if 0.0 <= t <= 1.0 or mixed.is_finite() { return mixed }

  // A term can overflow where the sum wouldn't. No ease takes either weight as far as 4.
  4.0 * ((1.0 - t) * (a / 4.0) + t * (b / 4.0))
}

pub fn dot<n>(a: Vector<n>, b: Vector<n>) -> F64 {
  var sum = 0.0
  for i in 0..n { sum += a[i] * b[i] }
  sum
}

pub fn largest_component<n>(vector: Vector<n>) -> F64 {
  var largest = 0.0
  for x in vector { largest = max(largest, x.abs()) }
  largest
}

pub fn length<n>(vector: Vector<n>) -> F64 {
  squared = dot(vector, vector)
  if 1e-280 < squared < 1e280 { return squared.sqrt() }

  // The squares may have overflowed or underflowed. hypot is slower, and does neither.
  var total = 0.0
  for x in vector { total = total.hypot(x) }
  total
}

pub fn distance<n>(a: Vector<n>, b: Vector<n>) -> F64 { length(subtract(a, b)) }

// The vector mustn't be zero.
pub fn normalize<n>(vector: Vector<n>) -> Vector<n> {
  largest = largest_component(vector)
  scaled = vector_by<n>(i => vector[i] / largest)
  scaled_length = length(scaled)
  vector_by<n>(i => without_negative_zero(scaled[i] / scaled_length))
}

// Returns the axis with the highest score. Scores are at most about 1, and those that differ only
// by rounding are a tie, which the first axis wins.
pub fn best_axis<n>(scores: Vector<n>) -> Int {
  require n > 0

  claim 0 <= result < n

  // No axis clearly beats the winner, and each axis before it is clearly beaten.
  claim if is_finite(scores) { scores.all(score => score <= scores[result] + 1e-12) }
  claim if is_finite(scores) {
    every i in 0..result { scores.any(score => score > scores[i] + 1e-12) }
  }

  var highest = 0
  for i in 1..n {
    if scores[i] > scores[highest] { highest = i }
  }

  for i in 0..highest {
    if scores[highest] <= scores[i] + 1e-12 { return i }
  }

  highest
}

pub fn is_finite<n>(vector: Vector<n>) -> Bool { vector.all(x => x.is_finite()) }

// 0.0 and -0.0 are equal, but functions such as atan2 tell them apart.
pub fn without_negative_zero(x: F64) -> F64 {
  if x == 0.0 { 0.0 } else { x }
}

pub fn identity<n>() -> Matrix<n> {
  matrix_by<n>((i, j) => if i == j { 1.0 } else { 0.0 })
}

pub fn transpose<n>(matrix: Matrix<n>) -> Matrix<n> { matrix_by<n>((i, j) => matrix[j][i]) }

pub fn column<n>(matrix: Matrix<n>, j: Int) -> Vector<n> {
  require 0 <= j < n

  vector_by<n>(i => matrix[i][j])
}

pub fn apply<n>(matrix: Matrix<n>, vector: Vector<n>) -> Vector<n> {
  vector_by<n>(i => dot(matrix[i], vector))
}

pub fn multiply<n>(a: Matrix<n>, b: Matrix<n>) -> Matrix<n> {
  matrix_by<n>((i, j) => dot(a[i], column(b, j)))
}

pub fn determinant<n>(m: Matrix<n>) -> F64 {
  require 2 <= n <= 3

  if n == 2 { return m[0][0] * m[1][1] - m[0][1] * m[1][0] }
  m[0][0] * (m[1][1] * m[2][2] - m[1][2] * m[2][1])
    - m[0][1] * (m[1][0] * m[2][2] - m[1][2] * m[2][0])
    + m[0][2] * (m[1][0] * m[2][1] - m[1][1] * m[2][0])
}

// Adds the matrix that takes the unit vector `input` to `output`, and all at right angles to it to
// zero.
pub fn add_outer_product<n>(edit matrix: Matrix<n>, output: Vector<n>, input: Vector<n>) {
  for i in 0..n { matrix[i] = add(matrix[i], scale(input, output[i])) }
}

pub fn largest_entry<n>(matrix: Matrix<n>) -> F64 {
  largest_component(vector_by<n>(i => largest_component(matrix[i])))
}
