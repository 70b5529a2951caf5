// Returns the positions in the signal that count as steps.
fn steps_in(signal: [F64]) -> List<Int> {
  var detector = StepDetector.new(), found = List<Int>()
  for at, motion in signal {
    if detector.is_step(motion) { found.push(at) }
  }

  found
}

test "each swing from below the low threshold to above the high one is a step" {
  expect steps_in([0.0, 0.1, 0.2, 0.3, 0.1, -0.2, 0.2]) == [2, 6]
}

test "noise near the high threshold counts once" {
  expect steps_in([0.0, 0.16, 0.14, 0.16, 0.06, 0.16]) == [1]
}

test "noise near the low threshold doesn't count" {
  expect steps_in([0.04, 0.06, 0.04, 0.14, 0.04]).is_empty()
}

test "a signal that starts high has to fall first" {
  expect steps_in([0.3, 0.1, 0.3, 0.0, 0.3]) == [4]
}

test "touching a threshold isn't crossing it" {
  expect steps_in([0.0, 0.15, 0.0]).is_empty()
  expect steps_in([0.0, 0.2, 0.05, 0.2]) == [1]
}
