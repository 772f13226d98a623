import affine { NotARotation, Rotation }
import math { pi }
import ./plain { image, is_near, is_near_matrix }

test "a positive angle turns x toward y" {
  expect is_near_matrix(Rotation<2>.from_angle(pi / 2).matrix, [[0, -1], [1, 0]])
}

test "a rotation of the plane is one about z" {
  angle = each(-3.0, -1e-20, 0.0, 0.5, pi)
  rotation = Rotation<2>.from_angle(angle)
  expect rotation.angle().is_near(angle, 1e-15 * angle.abs())
  expect rotation.axis() == [0, 0, 1]
  expect is_near(rotation.euler_angles(), [0, 0, angle])
  expect is_near(rotation.quaternion(), [0, 0, (angle / 2).sin(), (angle / 2).cos()])
}

test "each form of a third of a turn about the diagonal takes x to y, and y to z" {
  rotation = each(
    Rotation<3>.from_axis_angle([5, 5, 5], 2 * pi / 3),
    Rotation<3>.from_quaternion([1e308, 1e308, 1e308, 1e308]),
    Rotation<3>.from_quaternion([-5e-324, -5e-324, -5e-324, -5e-324]),
    Rotation<3>.from_euler_angles([pi / 2, 0, pi / 2]),
  )
  expect is_near_matrix(rotation.matrix, [[0, 0, 1], [1, 0, 0], [0, 1, 0]])
  expect is_near(rotation.quaternion(), [0.5, 0.5, 0.5, 0.5])
}

test "each form reads back, even at half turns and near gimbal lock" {
  angles = [-pi, -pi / 2, -1.0, 0.0, 1e-9, pi / 2 - 1e-9, pi / 2, 2.5, pi]
  for x in angles {
    for y in angles {
      for z in angles { expect_forms_agree(Rotation<3>.from_euler_angles([x, y, z])) }
    }
  }
}

fn expect_forms_agree(rotation: Rotation<3>) {
  matrix = rotation.matrix
  expect is_near_matrix(Rotation<3>.from_euler_angles(rotation.euler_angles()).matrix, matrix)
  expect is_near_matrix(Rotation<3>.from_quaternion(rotation.quaternion()).matrix, matrix)
  expect is_near_matrix(
    Rotation<3>.from_axis_angle(rotation.axis(), rotation.angle()).matrix,
    matrix,
  )
  expect is_near(image(matrix, rotation.axis()), rotation.axis())
  expect 0.0 <= rotation.angle() <= pi
}

test "where there are several answers, the documented one is given" {
  expect Rotation<3>.from_angle(0).axis() == [0, 0, 1]
  expect Rotation<3>.from_quaternion([0, -1, 0, 0]).quaternion() == [0, 1, 0, 0]
  expect is_near(Rotation<3>.from_euler_angles([0.5, pi / 2, 0.2]).euler_angles(), [0.3, pi / 2, 0])
}

test "numbers that describe no rotation are refused" {
  expect Rotation<2>.from_angle(F64.nan()) fails NotARotation {}
  expect Rotation<3>.from_axis_angle([0, 0, 0], 1) fails NotARotation {}
  expect Rotation<3>.from_axis_angle([0, 0, 1], F64.infinity()) fails NotARotation {}
  expect Rotation<3>.from_euler_angles([0, F64.infinity(), 0]) fails NotARotation {}
  expect Rotation<3>.from_quaternion([0, 0, 0, F64.nan()]) fails NotARotation {}
}
