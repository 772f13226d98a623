// Checks of a track's curves that several test files make.

import affine { CurveKey, Matrix, Track }
import random { Rng }
import ./helpers { reflection_matrix }
import ./plain { is_near, is_near_matrix, product, turn_by_angles }
import ./samples

// The expected angles are in degrees, and those of all the keys are in one list.
pub fn expect_angles<n>(track: Track<n>, expected: [F64], error: F64 = 1e-11) {
  found = track.curves().flat_map(key => key.angles.map(angle => angle.to_degrees()))
  expect found.size == expected.size
  for i, angle in found { expect angle.is_near(expected[i], error) }
}

pub fn expect_multiplied_back<n>(edit rng: Rng, track: Track<n>) {
  var curves = track.curves()
  for i, edit key in curves {
    (original, restored) = (track.keys[i].transform, key.compose())
    expect plain.is_restored(multiplied(key), restored.linear, 1e-13)
    expect plain.is_restored(restored.linear, original.linear, track.tolerance)
    rounding = 1e-14 * (1 + plain.largest_entry(original.linear))
    expect is_near(restored.apply(track.pivot), original.apply(track.pivot), rounding)

    key.position = samples.vector<n>(edit rng)
    key.reflection = if rng.below(2) == 0 { none } else { affine.Axis.all[rng.below(n)] }
    key.stretch = samples.vector<n>(edit rng)
    for edit x in key.shear { x = rng.float() }
    for edit x in key.angles { x += samples.pick(edit rng, [0, 0, 1e-9, -20]) }
    edited = key.compose()
    expect is_near_matrix(edited.linear, multiplied(key))
    expect is_near(edited.apply(track.pivot), key.position)
  }
}

// This follows README.md, so that `curves` and `compose` can't agree on a mistake.
fn multiplied<n>(key: CurveKey<n>) -> Matrix<n> {
  reflection = reflection_matrix<n>(key.reflection)
  shape = product(reflection, plain.stretched_shear(key.stretch, key.shear))
  product(turn_by_angles<n>(key.angles), shape)
}
