import affine { Class, Matrix, Tolerance, Transform, Vector }
import random { Rng }
import ./plain { diagonal, product }
import ./samples { Storage }

fn class_of(linear: Matrix<2>, shift: Vector<2>) -> Class { Transform(linear, shift).classify() }

test class_of {
  [[1, 0], [0, 1]], [0, 0]                          => :identity
  [[1, 1e-15], [0, 1]], [1e-15, 0]                  => :identity
  [[1, 0], [0, 1]], [0, 1e-8]                       => :translation
  [[1, -1e-8], [1e-8, 1]], [0, 0]                   => :rigid
  [[-1, 0], [0, -1]], [1, 2]                        => :rigid
  [[0, 1], [1, 0]], [0, 0]                          => :isometry
  [[3, 4], [4, -3]], [0, 0]                         => :similarity
  [[1.7e308, -1.7e308], [1.7e308, 1.7e308]], [0, 0] => :similarity
  [[5e-324, 0], [0, 5e-324]], [0, 0]                => :similarity
  [[0, -2], [1, 0]], [0, 0]                         => :shear_free
  [[1, 1e-8], [0, 1]], [0, 0]                       => :general
  [[2, 1], [1, 2]], [0, 0]                          => :general
  [[1, 2], [2, 4]], [0, 0]                          => :flat
  [[0, 0], [0, 0]], [1, 2]                          => :flat
}

test "the class survives a rotation, and storage as F32 or to six places" (seed: u64) {
  var rng = random.new(seed)
  rotation = samples.rotation<3>(edit rng)
  cases: List<(Matrix<3>, Class)> = [
    (plain.transpose(rotation), :translation),
    (product(diagonal([-1.0, -1.0, 1.0]), plain.transpose(rotation)), :rigid),
    (diagonal([-1.0, -1.0, -1.0]), :isometry),
    (diagonal([40.0, 40.0, 40.0]), :similarity),
    (diagonal([1.0, 0.01, -1.0]), :shear_free),
    ([[1, 0, 0], [0, 1, 0.001], [0, 0, 1]], :general),
    ([[1, 2, 3], [4, 5, 6], [7, 8, 9]], :flat),
  ]
  for (matrix, class) in cases {
    rotated = product(rotation, matrix)
    expect Transform(rotated, [1, 2, 3]).classify() == class
    for storage in Storage.all {
      expect Transform(storage.matrix(rotated), [1, 2, 3]).classify(affine.f32_tolerance) == class
    }
  }
}

test "a thin sprite that's written to six places has no shear" {
  sprite = Transform([[0.866025, -0.005], [0.5, 0.00866]])
  expect sprite.classify(affine.f32_tolerance) == :shear_free
}

test "each class reaches as far as the tolerance, and no further" {
  tolerance = each(samples.tolerances)
  amount = tolerance * each(0.9, 1.1)

  // Each case is that far from the first class, and otherwise belongs to the second.
  cases: List<(Transform<2>, Class, Class)> = [
    (Transform(diagonal([1.0, 1.0]), [0.6 * amount, 0.8 * amount]), :identity, :translation),
    (Transform(plain.turn(amount), [1, 2]), :translation, :rigid),
    (Transform(diagonal([-1 - amount; 2])), :rigid, :similarity),
    (Transform(diagonal([-1.0, 1 - amount])), :isometry, :shear_free),
    (Transform(diagonal([40.0, 40 - 40 * amount])), :similarity, :shear_free),
    (Transform([[40, 40 * amount], [0, 2]]), :shear_free, :general),
    (Transform([[2, 0], [40 * amount, 40]]), :shear_free, :general),
    (Transform(diagonal([40.0, 20 * amount])), :flat, :shear_free),
  ]
  for (transform, inside, outside) in cases {
    expect transform.classify(tolerance) == if amount < tolerance { inside } else { outside }
  }
}

test "a slight turn is rigid once it has an axis, though no entry moves by the tolerance" {
  turn = plain.turn_about<3>([1, 1, 1], 1.5e-9)
  (hinge, screw) = (Transform(turn), Transform(turn, [1, 0, 0]))
  expect hinge.classify() == :rigid and hinge.fixed_set() is :line(_)
  expect screw.classify() == :rigid and screw.fixed_set() is :sliding_line(_, _)
}

test "a turn that's within the tolerance counts as none" {
  turn = plain.turn_about<3>([1, 1, 1], 0.5e-9)
  (still, shifted) = (Transform(turn), Transform(turn, [1, 0, 0]))
  expect still.classify() == :identity and still.fixed_set() == :everywhere
  expect shifted.classify() == :translation and shifted.fixed_set() == :nowhere
}

test "near the identity, the class and the fixed set agree on whether anything moves" (seed: u64) {
  var rng = random.new(seed)
  for tolerance in samples.tolerances {
    expect_agreement_near_identity<2>(edit rng, tolerance)
    expect_agreement_near_identity<3>(edit rng, tolerance)
  }
}

fn expect_agreement_near_identity<n>(edit rng: Rng, tolerance: Tolerance) {
  var linear = diagonal([1.0; n])
  amount = tolerance * samples.pick(edit rng, [0.4, 0.7, 1, 1.5])
  for edit row in linear {
    for edit x in row { x += amount * (2 * rng.float() - 1) }
  }

  (still, shifted) = (Transform(linear), Transform(linear, [1.0; n]))
  is_all_fixed = still.fixed_set(tolerance) == :everywhere
  expect (still.classify(tolerance) == :identity) == is_all_fixed
  expect (shifted.classify(tolerance) == :translation) == is_all_fixed
  if is_all_fixed { expect shifted.fixed_set(tolerance) == :nowhere }
}
