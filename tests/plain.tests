// Schoolbook arithmetic for judging the package's answers. It calls none of the package's code.

pub fn dot<n>(a: [F64; n], b: [F64; n]) -> F64 {
  var sum = 0.0
  for i in 0..n { sum += a[i] * b[i] }
  sum
}

pub fn image<n>(matrix: [[F64; n]; n], vector: [F64; n]) -> [F64; n] {
  var moved = [0.0; n]
  for i in 0..n { moved[i] = dot(matrix[i], vector) }
  moved
}

pub fn is_near<n>(a: [F64; n], b: [F64; n], error: F64 = 1e-13) -> Bool {
  for i in 0..n {
    if not a[i].is_near(b[i], error) { return false }
  }

  true
}

pub fn is_near_matrix<n>(a: [[F64; n]; n], b: [[F64; n]; n], error: F64 = 1e-13) -> Bool {
  for i in 0..n {
    if not is_near(a[i], b[i], error) { return false }
  }

  true
}
