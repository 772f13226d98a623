import system { FakeLog, FakeStdout }

test "the demo prints its tour" {
  var stdout = FakeStdout.new()
  code = with Console = edit stdout, Log = FakeLog.new() { main() }
  expect code == 0
  expected = """
    An imported node is shear_free: it keeps the axes at right angles.
      shift       [10, 20, 30]
      rotation    30 degrees about [0, 0, 1]
      reflection  y
      stretch     [2, 1, 3]
      shear       [0, 0, 0]
    Without its reflection and stretch, it's rigid.
    A door's hinge runs through [1, 2, 0] along [0, 0, 1].
    A shadow loses [0.6, 0, 0.8], and lies across [0, 0, 1].
    A sprite triples as it turns around. Averaged entries would make it vanish at 0.25.
      at 0.00: 0 degrees, stretch [1, 1]
      at 0.25: 45 degrees, stretch [1.5, 1.5]
      at 0.50: 90 degrees, stretch [2, 2]
      at 0.75: 135 degrees, stretch [2.5, 2.5]
      at 1.00: 180 degrees, stretch [3, 3]
    Refused: a blend between a mirrored and an unmirrored transform would pass through a flat one.
    """
  expect stdout.out.utf8_lossy() == "{expected}\n"
}
