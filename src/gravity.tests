import math { tau }
import ./collars { upright }

const tilted = Vec3 { x: 0.48, y: -0.6, z: 0.64 }

test "a collar at rest shows no motion, however it hangs" {
  reading = each(upright, -upright, tilted, upright * 0.0)
  var filter = GravityFilter.new(reading)
  for _ in 0..50 { expect filter.motion(reading, 100) == 0.0 }
}

test "gravity follows a turned collar at the same pace at any sampling rate" {
  interval_ms = each(10, 40, 100)
  var filter = GravityFilter.new(upright)
  for _ in 0..2000 / interval_ms { _ = filter.motion(tilted, interval_ms) }

  // After one time constant, 1/e of the change is left on each axis.
  expected = tilted + (upright - tilted) * 0.368
  expect (filter.gravity - expected).length() < 0.01
}

test "a walk's bounce passes through, however the collar hangs" {
  up = each(upright, -upright, tilted)
  var filter = GravityFilter.new(up)
  for index in 0..250 {
    bounce = 0.3 * (tau * F64(index) / 25.0).sin()
    expect (filter.motion(up * (1.0 + bounce), 40) - bounce).abs() < 0.05
  }
}

test "a sideways shake is not upward motion" {
  var filter = GravityFilter.new(upright)
  for index in 0..250 {
    shake = Vec3 { x: 0.5 * (tau * F64(index) / 10.0).sin(), y: 0.0, z: 0.0 }
    expect filter.motion(upright + shake, 40).abs() < 0.03
  }
}
