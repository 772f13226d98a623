import affine { Blend, Matrix, Tolerance, Transform, default_tolerance, f32_tolerance }
import math { pi }
import ./plain { diagonal, is_near_matrix, product, turn }

fn halfway<n>(
  start: Matrix<n>,
  end: Matrix<n>,
  tolerance: Tolerance = default_tolerance,
) -> Matrix<n> {
  Blend(Transform(start), Transform(end), tolerance).at(0.5).linear
}

fn stored_as_f32<n>(take matrix: Matrix<n>) -> Matrix<n> {
  for edit row in matrix {
    for edit x in row { x = F64(F32(x)) }
  }

  matrix
}

test "a sheared shape makes a half turn counterclockwise, there and back" {
  expect is_near_matrix(halfway([[2, 1], [0, 1]], [[-2, -1], [0, -1]]), [[0, -1], [2, 1]])
  expect is_near_matrix(halfway([[-2, -1], [0, -1]], [[2, 1], [0, 1]]), [[0, 1], [-2, -1]])
}

test "a mirrored shape makes a half turn counterclockwise" {
  expect is_near_matrix(halfway([[0, 1], [1, 3]], [[0, -1], [-1, -3]]), [[-1, -3], [0, 1]])
}

const solid: Matrix<3> = [[3, -2, 2], [0, 2, -2], [0, -1, -1]]

test "a half turn in space is about the axis whose largest component is positive" {
  frame = halfway(solid, [[0, 2, -2], [3, -2, 2], [0, 1, 1]])
  expected = [
    [1.5, -0.707107, -0.707107],
    [1.5, 0.707107, 0.707107],
    [-2.121320, 2.828427, -2.828427],
  ]
  expect is_near_matrix(frame, expected, 5e-7)
}

test "x wins the tie in a half turn about (1, -1, 0)" {
  frame = halfway(solid, [[0, -2, 2], [-3, 2, -2], [0, 1, 1]])
  expected = [[1.5, -1.292893, 2.707107], [-1.5, 2.707107, -1.292893], [2.121320, 0.0, 0.0]]
  expect is_near_matrix(frame, expected, 5e-7)
}

fn sprite(degrees: Int) -> Matrix<2> {
  product(turn(F64(degrees).to_radians()), diagonal([2.0, 3.0]))
}

test "a sprite makes a half turn counterclockwise from every whole degree" {
  for degrees in 0..360 {
    (start, end, expected) = (sprite(degrees), sprite(degrees + 180), sprite(degrees + 90))
    expect is_near_matrix(halfway(start, end), expected)
    rounded = halfway(stored_as_f32(start), stored_as_f32(end), f32_tolerance)
    expect is_near_matrix(rounded, expected, 1e-6)
  }
}

test "a turn that misses a half turn by more than the tolerance goes the short way" {
  frame = halfway(diagonal([1.0; 2]), turn(-(pi - 1e-6)))
  expect is_near_matrix(frame, turn(-(pi / 2 - 5e-7)))
}

test "a turn within the tolerance counts as a half turn, and still reaches its end" {
  end = turn(-(pi - 1e-6))
  blend = Blend(Transform<2>.identity(), Transform(end), 1e-5)
  expect is_near_matrix(blend.at(0.5).linear, turn(pi / 2 + 5e-7))
  expect is_near_matrix(blend.at(1 - 1e-12).linear, end, 1e-11)
}
