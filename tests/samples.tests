// Matrices that lean toward the hard cases: ties, exact and near flatness, and extreme sizes.

import affine { Keyframe, Track, Transform, default_tolerance, f32_tolerance }
import math { pi }
import random { Rng }
import ./plain { diagonal, product }

// The smallest that's allowed, the two that have names, and a coarse one.
pub const tolerances: [F64; 4] = [1e-12, default_tolerance, f32_tolerance, 0.01]

// No matrix of these has a stretch that's too large for an F64.
pub type Entry = F64 where -5e307 <= it <= 5e307

pub fn from_entries<n>(entries: [[Entry; n]; n]) -> [[F64; n]; n] {
  var rows = [[0.0; n]; n]
  for i in 0..n {
    for j in 0..n { rows[i][j] = entries[i][j] }
  }

  rows
}

// Ways to keep a number, each with the error that it leaves in one of about 1.
pub table Storage | noise: F64 {
  as_f64          | 1e-15
  as_f32          | 1e-7
  to_six_places   | 5e-7
}

// Each way with the tolerances that suit it.
pub const precisions: List<(Storage, F64)> = [
  (:as_f64, 1e-12),
  (:as_f64, default_tolerance),
  (:as_f64, 0.01),
  (:as_f32, f32_tolerance),
  (:to_six_places, f32_tolerance),
]

pub fn Storage.vector<n>(self, take components: [F64; n]) -> [F64; n] {
  for edit x in components {
    x = match self {
      :as_f64 => x
      :as_f32 => F64(F32(x))
      :to_six_places => x.to_fixed(6).to_float() else panic("a finite number reads back")
    }
  }

  components
}

pub fn Storage.matrix<n>(self, take rows: [[F64; n]; n]) -> [[F64; n]; n] {
  for edit row in rows { row = @vector(row) }
  rows
}

// Moves each entry by as much as writing it to six places could.
pub fn with_noise<n>(edit rng: Rng, take rows: [[F64; n]; n]) -> [[F64; n]; n] {
  for edit row in rows {
    for edit x in row { x += 5e-7 * pick(edit rng, [-1, 1, 2 * rng.float() - 1]) }
  }

  rows
}

pub fn pick(edit rng: Rng, choices: [F64]) -> F64 { choices[rng.below(choices.size)] }

pub fn vector<n>(edit rng: Rng) -> [F64; n] {
  var components = [0.0; n]
  for edit x in components { x = 2.0 * rng.float() - 1.0 }
  components
}

// Turns in each coordinate plane, often by no angle, a quarter turn or a half turn.
pub fn rotation<n>(edit rng: Rng) -> [[F64; n]; n] {
  var total = diagonal([1.0; n])
  for i in 0..n {
    for j in 0..i {
      any_angle = 2.0 * pi * rng.float()
      angle = pick(edit rng, [0.0, 1e-8, pi / 2, pi, any_angle, any_angle, any_angle])
      var turn = diagonal([1.0; n])
      (turn[i][i], turn[i][j]) = (angle.cos(), angle.sin())
      (turn[j][i], turn[j][j]) = (-angle.sin(), angle.cos())
      total = product(turn, total)
    }
  }

  total
}

// Hides these stretches between two rotations, so that a test knows the right answer.
pub fn with_stretches<n>(edit rng: Rng, stretches: [F64; n]) -> [[F64; n]; n] {
  product(rotation<n>(edit rng), product(diagonal(stretches), rotation<n>(edit rng)))
}

pub fn vector_from<n>(edit rng: Rng, choices: [F64]) -> [F64; n] {
  var components = [0.0; n]
  for edit x in components { x = pick(edit rng, choices) }
  components
}

// Draws a number for each pair of axes, as a shear or a set of angles has.
pub fn per_pair_from<n>(edit rng: Rng, choices: [F64]) -> [F64; n * (n - 1) / 2] {
  vector_from(edit rng, choices)
}

type Family = small_integers | uniform | near_flat | graded | any_magnitude

fn matrix<n>(edit rng: Rng, family: Family) -> [[F64; n]; n] {
  size = diagonal([pick(edit rng, [1, 1, 1, 1e-3, 1e6, 1e-290, 1e290]); n])
  match family {
    :small_integers => product(size, filled<n>(() => F64(rng.below(5) - 2)))
    :uniform => product(size, filled<n>(() => rng.float() - 0.5))
    :near_flat => {
      stretches =
        vector_from<n>(edit rng, [1, 1, 1, -1, 0, 1e-5, 1e-8, 6e-10, -5e-10, 4e-10, 6e-13, -4e-13])
      product(size, with_stretches(edit rng, stretches))
    }
    :graded => filled<n>(() => F64(rng.below(3) - 1) * (0.1).powi(rng.below(14)))
    :any_magnitude => filled<n>(() => F64(rng.below(5) - 2).ldexp(rng.below(2090) - 1074))
  }
}

fn filled<n>(entry: fn() -> F64) -> [[F64; n]; n] {
  var rows = [[0.0; n]; n]
  for edit row in rows {
    for edit x in row { x = entry() }
  }

  rows
}

pub fn matrices<n>(seed: u64) -> List<[[F64; n]; n]> {
  var rng = random.new(seed), all = List<[[F64; n]; n]>()
  for family in Family.all {
    for _ in 0..8 { all.push(matrix<n>(edit rng, family)) }
  }

  all
}

// The same, made so small that their entries have only a few digits.
pub fn underflowing<n>(seed: u64) -> List<[[F64; n]; n]> {
  var rng = random.new(seed), all = matrices<n>(seed)
  for edit matrix in all {
    size = pick(edit rng, [5e-324, 4e-323, 1e-320, 1e-313, 3e-308])
    matrix = product(diagonal([size; n]), plain.rescaled(matrix))
  }

  all
}

// Every matrix whose entries are -1, 0 or 1. Schoolbook arithmetic on these is exact.
pub fn every_sign_matrix<n>() -> List<[[F64; n]; n]> {
  List.filled_by((3).pow(n * n), code => {
    var rows = [[0.0; n]; n]
    for at in 0..n * n { rows[at / n][at % n] = F64(code / (3).pow(at) % 3 - 1) }
    rows
  })
}

// Gives the matrices the times 0, 1, 2 and so on, and no shifts.
pub fn keyframes<n>(linear_maps: List<[[F64; n]; n]>) -> List<Keyframe<n>> {
  List.filled_by(linear_maps.size, i => Keyframe {
    time: F64(i),
    transform: Transform(linear_maps[i]),
  })
}

// Gives the matrices uneven times and shifts, and leaves out any that can't follow the one before.
pub fn blendable_keyframes<n>(
  edit rng: Rng,
  linear_maps: [[[F64; n]; n]],
  tolerance: F64,
) -> List<Keyframe<n>> {
  var keys = List<Keyframe<n>>(), time = -20.0
  for linear in linear_maps {
    transform = Transform(linear, vector<n>(edit rng))
    hands =
      (keys.last()?.transform.handedness(tolerance) else :flat, transform.handedness(tolerance))
    if hands is (:mirrored, :unmirrored) | (:unmirrored, :mirrored) { continue }
    time += pick(edit rng, [0.5, 1, 3])
    keys.push(Keyframe { time, transform })
  }

  keys
}

// Poses whose Euler angles are often at gimbal lock, or a quarter or a half turn from the last
// one's. Many are mirrored or flat.
pub fn poses<n>(edit rng: Rng) -> List<[[F64; n]; n]> {
  List.filled_by(30, _ => {
    choices = [0, pi / 2, -pi / 2, pi, 7 * rng.float(), 7 * rng.float()]
    turn = plain.turn_by_angles<n>(per_pair_from<n>(edit rng, choices))
    stretch = vector_from<n>(edit rng, [0, -1, 1, 2])
    shear = per_pair_from<n>(edit rng, [0, 0, 0.5])
    product(turn, plain.stretched_shear(stretch, shear))
  })
}

// Tracks of such poses, as they are and as they'd be stored, and of the hard matrices.
pub fn tracks<n>(seed: u64) -> List<Track<n>> {
  var rng = random.new(seed)
  stored = poses<n>(edit rng).map(pose => Storage.to_six_places.matrix(pose))
  [poses<n>(edit rng), stored, matrices<n>(seed), underflowing<n>(seed)].map(linear_maps => {
    (tolerance, pivot) = (pick(edit rng, tolerances), vector_from<n>(edit rng, [0, 0.3, -2]))
    Track(blendable_keyframes(edit rng, linear_maps, tolerance), tolerance, pivot)
  })
}
