// Makes the files that a collar would, for the other tests.
import half { F16 }
import ./vec3 { Vec3 }

// 2027-01-07 00:00 UTC.
pub const midnight = 1_799_280_000_000

// A time in January 2027, in UTC, as a record has it.
pub fn january(day: Int, hour: Int = 0, minute: Int = 0) -> Int {
  midnight + (((day - 7) * 24 + hour) * 60 + minute) * 60_000
}

pub const upright = Vec3 { x: 0.0, y: 0.0, z: 1.0 }

pub fn record(time: Int, acceleration: Vec3) -> List<u8> {
  var bytes = List<u8>()
  bytes.put_le64(u64(time))
  for reading in [acceleration.x, acceleration.y, acceleration.z] {
    bytes.put_le16(F16.from_f64(reading).bits())
  }

  bytes
}

// A cow that stands still from midnight, at ten records a second.
pub fn standing(records: Int) -> List<u8> {
  var file = List<u8>()
  for index in 0..records { file.append(record(midnight + index * 100, upright)) }
  file
}

// An unbroken recording at one record a second, with these steps spread evenly over it. There's
// room for one in every three seconds.
pub fn recording(start: Int, minutes: Int, steps: Int) -> List<u8> {
  require steps <= minutes * 20

  room = minutes * 20
  var file = List<u8>(), taken = 0
  for second in 0..=minutes * 60 {
    is_jolt = second % 3 == 2 and taken < (second / 3 + 1) * steps / room
    if is_jolt { taken += 1 }
    file.append(record(start + second * 1000, upright * if is_jolt { 1.5 } else { 1.0 }))
  }

  file
}

// A download that has the first `minutes` of each hour from `start` on. Each of the `paces` is one
// hour's steps an hour, as the report would give them.
pub fn download(start: Int, paces: [Int], minutes: Int = 20) -> List<u8> {
  var file = List<u8>()
  for index, pace in paces {
    file.append(recording(start + index * 3_600_000, minutes, pace * minutes / 60))
  }

  file
}
