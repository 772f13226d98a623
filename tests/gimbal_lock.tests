// The Euler angles of a single transform's factors. angles.tests has those of curves.

import affine { Transform, f32_tolerance }
import math { pi }
import ./plain { is_near }

test "a quarter turn about y that was stored as F32 reads as just that" {
  transform = Transform([[-4.37e-8, 0, 1], [0, 1, 0], [-1, 0, -4.37e-8]])
  rotation =
    each(transform.factors(f32_tolerance).rotation, transform.polar(f32_tolerance).rotation)
  expect is_near(rotation.euler_angles(), [0, pi / 2, 0], 1e-7)
}
