// Finds steps in the motion signal, with hysteresis.

// The thresholds are in g. Saved histories hold counts that were made with them, so a change here
// makes new days incomparable with old ones.
const low = 0.05
const high = 0.15

// Whether the signal has been below the low threshold, and not above the high one since. The
// numbers are written out, so that a slip in one of the constants fails a proof.
pub spec fn has_fallen(signal: [F64]) -> Bool {
  any fell in 0..signal.size {
    signal[fell] < 0.05 and every later in fell + 1..signal.size { not (signal[later] > 0.15) }
  }
}

// Whether the signal's last value makes a step.
pub spec fn ends_in_step(signal: [F64]) -> Bool {
  signal.last() is some(motion) and motion > 0.15 and has_fallen(signal[..signal.size - 1])
}

pub type StepDetector { is_armed: Bool, pub readonly signal: ProofOnly<List<F64>> }
  claim @is_armed == has_fallen(@signal)

pub fn StepDetector.new() -> StepDetector {
  claim result.signal.size == 0

  StepDetector { is_armed: false, signal: proof_only([]) }
}

// Takes the signal's next value, and returns whether it makes a step.
pub fn StepDetector.is_step(edit self, motion: F64) -> Bool {
  claim identical(@signal, old @signal + [motion])
  claim result == ends_in_step(@signal)

  @signal = proof_only(@signal + [motion])
  is_step = @is_armed and motion > high
  if is_step { @is_armed = false } else if motion < low { @is_armed = true }
  is_step
}

// The harm that hysteresis prevents. In any signal, two steps take a swing across both thresholds.
// Unlike the lemmas about noise in measure_spec.stet, this holds if they're in different hours too.
pub proof fn noise_counts_at_most_once(signal: [F64], first: Size, second: Size) {
  require first < second < signal.size
  require ends_in_step(signal[..first + 1]), ends_in_step(signal[..second + 1])

  claim signal[first] > high and signal[second] > high
  claim any between in first + 1..second { signal[between] < low }
}
