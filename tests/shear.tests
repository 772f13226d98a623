// An importer asks for the class, and unless it's `general`, keeps the factors without their shear.

import affine { Transform, f32_tolerance }
import ./plain { is_near, is_near_matrix }

test "a thin shape has a shear only at a tolerance that calls it general" {
  thin = Transform([[0.001, 0.009], [0, 1]])
  coarse = thin.factors(f32_tolerance)
  expect thin.classify(f32_tolerance) == :shear_free and coarse.shear == [0]
  expect coarse.rotation.angle().is_near(-0.009, 2e-5)
  expect is_near(coarse.stretch, [0.001, 1.00004], 2e-5)

  fine = thin.factors()
  expect thin.classify() == :general and fine.shear == [9]
  expect fine.rotation.angle() == 0.0 and fine.stretch == [0.001, 1]
}

test "a shear-free shape that's nearly flat is restored without a shear" {
  sliver = Transform([[1e-5, 0.9], [0, 1]])
  factors = sliver.factors(f32_tolerance)
  expect sliver.classify(f32_tolerance) == :shear_free and factors.shear == [0]
  expect factors.stretch.all(stretch => stretch > 0.0)
  expect is_near_matrix(factors.compose().linear, sliver.linear, 1.35e-5)
}

test "a turned scale that's written to six places has no shear, mirrored or not" {
  sign = each(1.0, -1.0)
  node = Transform([[sign * 1.732051, -1.5], [sign, 2.598076]])
  factors = node.factors(f32_tolerance)
  expect node.classify(f32_tolerance) == :shear_free and factors.shear == [0]
  expect factors.rotation.angle().is_near(0.523599, 2e-5) and is_near(factors.stretch, [2, 3], 5e-5)
  expect if sign < 0.0 { factors.reflection == :x } else { factors.reflection is none }
}

test "a rotation that's written to six places has no shear" {
  node = Transform([
    [0.782756, -0.481954, 0.393718],
    [0.548799, 0.832889, -0.071526],
    [-0.293451, 0.272059, 0.916444],
  ])
  expect node.classify(f32_tolerance) == :rigid and node.factors(f32_tolerance).shear == [0, 0, 0]
}

test "an identity has no shear, though both of its columns lean" {
  node = Transform([[1, 9e-6], [9e-6, 1]])
  expect node.classify(f32_tolerance) == :identity and node.fixed_set(f32_tolerance) == :everywhere

  factors = node.factors(f32_tolerance)
  expect factors.shear == [0]
  expect plain.is_restored(factors.compose().linear, node.linear, f32_tolerance)
}

test "a faint shear is dropped just where the class ignores it" {
  node = Transform([[1, 1e-7], [0, 3.5]])
  expect node.classify(f32_tolerance) == :shear_free and node.factors(f32_tolerance).shear == [0]
  expect node.classify() == :general and node.factors().shear == [1e-7]
}

test "a thin shape keeps a shear that the class can see" {
  node = Transform([[0.01, 0.005], [0, 1]])
  expect node.classify(f32_tolerance) == :general and node.factors(f32_tolerance).shear == [0.5]
}
