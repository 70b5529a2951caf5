// Finds steps in the motion signal, with hysteresis.

// The thresholds are in g. Saved histories hold counts that were made with them, so a change here
// makes new days incomparable with old ones.
const low = 0.05
const high = 0.15

// Whether the signal has been below the low threshold, and not above the high one since. The
// numbers are written out, so that a slip in one of the constants fails a proof.
pub spec fn has_fallen(signal: [F64]) -> Bool {
  any fell in 0..signal.size {
    signal[fell] < 0.05 and every later in fell + 1..signal.size { not (signal[later] > 0.15) }
  }
}

// Whether the signal's last value makes a step.
pub spec fn ends_in_step(signal: [F64]) -> Bool {
  signal.last() is some(motion) and motion > 0.15 and has_fallen(signal[..signal.size - 1])
}

pub type StepDetector { is_armed: Bool, pub readonly signal: ProofOnly<List<F64>> }
  claim @is_armed == has_fallen(@signal)

pub fn StepDetector.new() -> StepDetector {
  claim result.signal.size == 0

  StepDetector { is_armed: false, signal: proof_only([]) }
}

// Takes the signal's next value, and returns whether it makes a step.
pub fn StepDetector.is_step(edit self, motion: F64) -> Bool {
  claim identical(@signal, old @signal + [motion])
  claim result == ends_in_step(@signal)

  @signal = proof_only(@signal + [motion])
  is_step = @is_armed and motion > high
  if is_step { @is_armed = false } else if motion < low { @is_armed = true }
  is_step
}

// States the harm that hysteresis prevents, for the prover. In any stretch of any signal, two steps
// take a swing across both thresholds.
pub fn noise_counts_at_most_once(edit detector: StepDetector, noise: [F64]) -> Bool {
  claim result

  var steps = 0, was_low = false, was_high = false
  for motion in noise {
    invariant was_low or steps == 0 or (steps == 1 and not detector.is_armed)

    if detector.is_step(motion) { steps += 1 }
    if motion < low { was_low = true }
    if motion > high { was_high = true }
  }

  steps <= 1 or (was_low and was_high)
}
