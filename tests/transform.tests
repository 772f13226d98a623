import affine { NotAffine, NotFinite, Transform, f32_tolerance }
import ./plain
import ./samples

test "a transform multiplies and then shifts" {
  expect Transform([[1, 2], [3, 4]], [10, 20]).apply([1, 1]) == [13.0, 27.0]
  expect Transform<3>.identity().apply([1, 2, 3]) == [1.0, 2.0, 3.0]
}

test "`then` does its receiver first" {
  stretch = Transform([[2, 0], [0, 1]], [1, 0])
  turn = Transform([[0, -1], [1, 0]], [0, 5])
  expect stretch.then(turn) == Transform([[0, -1], [2, 0]], [0, 6])
}

test "a number that isn't finite is refused" {
  bad = each(F64.nan(), F64.infinity(), -F64.infinity())
  expect Transform([[1, 0], [bad, 1]]) fails NotFinite {}
  expect Transform([[1, 0], [0, 1]], [0, bad]) fails NotFinite {}
  expect Transform<2>.from_homogeneous([[1, 0, 0], [0, 1, 0], [bad, 0, 1]]) fails NotFinite {}
  expect Transform<2>.from_homogeneous([[1, 0, 0], [0, 1, 0], [0, 0, bad]]) fails NotFinite {}
}

test "a product that overflows is refused" {
  huge = Transform([[1e200, 0], [0, 1]])
  expect huge.then(huge) fails NotFinite {}
}

test "a negative zero is stored as zero" {
  transform = Transform([[1, -0.0], [0, 1]], [-0.0, 0])
  expect transform.linear[0][1].bits() == 0 and transform.shift[0].bits() == 0
}

test "a homogeneous matrix reads back" {
  transform = Transform([[1, 2, 3], [4, 5, 6], [7, 8, 9]], [10, 11, 12])
  expect transform.homogeneous() == [[1, 2, 3, 10], [4, 5, 6, 11], [7, 8, 9, 12], [0, 0, 0, 1]]
  expect Transform<3>.from_homogeneous(transform.homogeneous()) == transform
}

test "a homogeneous matrix may have a weight, and noise in its last row" {
  transform = Transform<2>.from_homogeneous([[2, 0, 6], [0, 4, 8], [1e-17, 0, 2]])
  expect transform == Transform([[1, 0], [0, 2]], [3, 4])
}

test "a negative weight is divided out, and a tiny one can overflow" {
  expect Transform<2>.from_homogeneous([[2, 0, 6], [0, 4, 8], [0, 0, -2]])
    == Transform([[-1, 0], [0, -2]], [-3, -4])
  expect Transform<2>.from_homogeneous([[1e300, 0, 0], [0, 1, 0], [0, 0, 1e-10]]) fails NotFinite {}
}

test "a matrix's refusals say what's wrong" {
  (not_finite, not_affine) = (NotFinite {}, NotAffine {})
  expect "{not_finite}" == "a number is NaN, infinite or too large for an F64"
  expect "{not_affine}"
    == "the matrix isn't affine: its last row must be zeros and then a nonzero weight"
}

test "perspective and a weight of zero are refused" {
  last_row = each([0.0, 0.001, 1.0], [0.0, 0.0, 0.0])
  expect Transform<2>.from_homogeneous([[1, 0, 0], [0, 1, 0], last_row]) fails NotAffine {}
}

test "a photograph's slight warp is refused, even at the F32 tolerance" {
  warp = [[1.0, 0.0, 0.0], [0.0, 1.0, 0.0], [8e-6, 0.0, 1.0]]
  expect Transform<2>.from_homogeneous(warp, f32_tolerance) fails NotAffine {}

  noise = [[1.0, 0.0, 0.0], [0.0, 1.0, 0.0], [1e-10, 0.0, 1.0]]
  expect Transform<2>.from_homogeneous(noise, f32_tolerance) == Transform<2>.identity()
  expect Transform<2>.from_homogeneous(noise) == Transform<2>.identity()
  expect Transform<2>.from_homogeneous(noise, 1e-12) fails NotAffine {}
}

test "perspective along any axis is measured against the size of the weight" {
  tolerance = each(samples.tolerances)
  (weight, amount) = (each(0.001, -1.0, 1000.0), each(0.9, -0.9, 1.1, -1.1))
  var rows = plain.diagonal([weight; 4])
  rows[3][each(0..3)] = amount * min(tolerance, 1e-9) * weight
  if amount.abs() < 1 {
    expect Transform<3>.from_homogeneous(rows, tolerance) == Transform<3>.identity()
  } else {
    expect Transform<3>.from_homogeneous(rows, tolerance) fails NotAffine {}
  }
}
