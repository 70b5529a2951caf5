// Makes the files that a collar would, for the other tests.
import half { F16 }
import ./vec3 { Vec3 }

// 2027-01-07 00:00 UTC.
pub const midnight = 1_799_280_000_000

pub const upright = Vec3 { x: 0.0, y: 0.0, z: 1.0 }

pub fn record(time: Int, acceleration: Vec3) -> List<u8> {
  var bytes = List<u8>()
  bytes.put_le64(u64(time))
  for reading in [acceleration.x, acceleration.y, acceleration.z] {
    bytes.put_le16(F16.from_f64(reading).bits())
  }

  bytes
}

// A cow that stands still from midnight, at ten records a second.
pub fn standing(records: Int) -> List<u8> {
  var file = List<u8>()
  for index in 0..records { file.append(record(midnight + index * 100, upright)) }
  file
}

// A minute's recording from `start`, at four records a second, with up to 60 jolts in it.
pub fn minute(start: Int, steps: Int) -> List<u8> {
  var file = List<u8>()
  for index in 0..240 {
    is_jolt = index % 4 == 2 and index / 4 < steps
    file.append(record(start + index * 250, upright * if is_jolt { 1.5 } else { 1.0 }))
  }

  file
}

// A download that starts on the given day and hour. It has the first `minutes` of each hour, with
// that hour's entry in `paces` as the steps in each minute.
pub fn download(day: Int, hour: Int, paces: [Int], minutes: Int = 21) -> List<u8> {
  var file = List<u8>()
  for index, pace in paces {
    start = midnight + (day * 24 + hour + index) * 3_600_000
    for past in 0..minutes { file.append(minute(start + past * 60_000, pace)) }
  }

  file
}
