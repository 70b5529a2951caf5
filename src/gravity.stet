// Separates gravity from a cow's own motion. Gravity changes only as the collar turns, which is
// slow beside her steps, so a first-order low-pass filter on each axis recovers it.
import ./vec3 { Vec3 }

// This puts the cutoff at 0.08 Hz, well below a walk of about one step a second.
const time_constant_ms = 2000.0

// The estimate of gravity after one more reading.
pub spec fn low_pass(gravity: Vec3, reading: Vec3, elapsed_ms: Size) -> Vec3 {
  gravity + (reading - gravity) * (F64(elapsed_ms) / (2000.0 + F64(elapsed_ms)))
}

// The part of a reading that's left without gravity, in gravity's direction.
pub spec fn upward_motion(gravity: Vec3, reading: Vec3) -> F64 {
  if gravity.length() == 0.0 { 0.0 } else { (reading - gravity).dot(gravity) / gravity.length() }
}

pub type GravityFilter { pub readonly gravity: Vec3 }

pub fn GravityFilter.new(first_reading: Vec3) -> GravityFilter {
  GravityFilter { gravity: first_reading }
}

// Takes in a reading and returns the motion signal, which is the upward part of what's left after
// gravity is removed. Unlike the length of what's left, that peaks once in each step, and ignores a
// sideways shake of the head.
pub fn GravityFilter.motion(edit self, reading: Vec3, elapsed_ms: Size) -> F64 {
  claim identical(@gravity, low_pass(old @gravity, reading, elapsed_ms))
  claim identical(result, upward_motion(@gravity, reading))

  // Weighing by time gives the same cutoff at any sampling rate.
  weight = F64(elapsed_ms) / (time_constant_ms + F64(elapsed_ms))
  @gravity = @gravity + (reading - @gravity) * weight

  strength = @gravity.length()
  if strength == 0.0 { return 0.0 }  // A sensor that reads only zeros has no "up".
  (reading - @gravity).dot(@gravity) / strength
}
