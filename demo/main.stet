// What an importer and an animation tool might do with bare matrices.

import affine { Blend, Transform, Vector }

fn main() {
  inspect_imported_node()
  find_door_hinge()
  explain_shadow()
  animate_half_turn()
}

fn inspect_imported_node() {
  node = Transform<3>.from_homogeneous([
    [1.732051, 0.5, 0, 10],
    [1, -0.866025, 0, 20],
    [0, 0, 3, 30],
    [0, 0, 0, 1],
  ])

  // The file kept only six digits. At the default tolerance, their noise would count as a shear.
  class = node.classify(affine.f32_tolerance)
  var factors = node.factors(affine.f32_tolerance)
  degrees = factors.rotation.angle().to_degrees()
  Console.print("An imported node is {class.name}: it {class.description}.")
  Console.print("  shift       {show(factors.shift)}")
  Console.print("  rotation    {degrees.round_to(3)} degrees about {show(factors.rotation.axis())}")
  Console.print("  reflection  {factors.reflection?.name else "none"}")
  Console.print("  stretch     {show(factors.stretch)}")
  Console.print("  shear       {show(factors.shear)}")

  factors.reflection = none
  factors.stretch = [1, 1, 1]
  edited = factors.compose().classify(affine.f32_tolerance)
  Console.print("Without its reflection and stretch, it's {edited.name}.")
}

fn find_door_hinge() {
  swing = Transform([[0, -1, 0], [1, 0, 0], [0, 0, 1]], [3, 1, 0])
  if swing.fixed_set() is :line(hinge) {
    Console.print("A door's hinge runs through {show(hinge.point)} along {show(hinge.direction)}.")
  }
}

fn explain_shadow() {
  shadow = Transform([[1, 0, -0.75], [0, 1, 0], [0, 0, 0]])
  if shadow.flattening() is some(flat) {
    Console.print("A shadow loses {show(flat.lost[0])}, and lies across {show(flat.normals[0])}.")
  }
}

fn animate_half_turn() {
  start = Transform<2>.identity()
  blend = Blend(start, Transform([[-3, 0], [0, -3]]))
  Console.print(
    "A sprite triples as it turns around. Averaged entries would make it vanish at 0.25."
  )
  for fraction in [0.0, 0.25, 0.5, 0.75, 1.0] {
    frame = blend.at(fraction).factors()
    degrees = frame.rotation.angle().to_degrees()
    Console.print(
      "  at {fraction.to_fixed(2)}: {degrees.round_to(3)} degrees, stretch {show(frame.stretch)}"
    )
  }

  _ = Blend(start, Transform([[-1, 0], [0, 1]])) catch refusal {
    Console.print("Refused: {refusal}.")
  }
}

fn show<n>(vector: Vector<n>) -> Text { "{vector.map(x => x.round_to(3))}" }
