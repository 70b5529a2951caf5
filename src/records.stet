// The collar's file format. A file is a series of records with no header. Each is a little-endian
// 64-bit count of milliseconds since 1970 UTC, then x, y and z as little-endian 16-bit floats.
import half { F16 }
import ./vec3 { Vec3 }

pub const record_size = 14

// The start of 2020. An earlier time comes from a clock that's been reset, or from damage.
pub const start_of_time_ms = 1_577_836_800_000

// The start of the year 9999, so that every hour can be shown as a date in any time zone.
pub const end_of_time_ms = 253_370_764_800_000

// Reading a timestamp from the wrong offset moves it by decades, which no collar's pause explains.
const longest_pause_ms = 366 * 24 * 3_600_000

pub type Milliseconds = Int where start_of_time_ms <= it < end_of_time_ms
pub data Record { time: Milliseconds, acceleration: Vec3 }

// Why a file's reading ended early, and the byte offset of the first record that wasn't read.
pub data Damage { offset: Size, fault: Fault }
pub type Fault = wrong_length(Int) | impossible_time

pub Damage is Shown {
  fn text(self) -> Text {
    problem = match @fault {
      :wrong_length(length) => "the record's length is {length}, not {record_size}"
      :impossible_time if @offset == 0 => "the record's time is impossible"
      :impossible_time => "the record's time is impossible, so the one at {@offset - record_size} may have the wrong length"
    }

    "reading ended at byte offset {@offset}: {problem}"
  }
}

// The format as README.md gives it. The numbers are written out, so that a slip in one of the
// constants above fails a proof.
spec fn timestamp(file: [u8], index: Int) -> Int {
  if 0 <= index < file.size / 14 { little_endian(file[14 * index..14 * index + 8]) } else { 0 }
}

spec fn half_float(file: [u8], at: Int) -> F64 {
  F16.from_bits(if 0 <= at < file.size - 1 { u16(little_endian(file[at..at + 2])) } else { 0 })
    .to_f32()
}

// Whether the record is whole, and its time is in the years 2020 to 9998 and within 366 days of
// the last.
pub spec fn is_readable(file: [u8], index: Int) -> Bool {
  0 <= index < file.size / 14
    and 1_577_836_800_000 <= timestamp(file, index) < 253_370_764_800_000
    and (index == 0
      or (timestamp(file, index) - timestamp(file, index - 1)).abs() <= 31_622_400_000)
}

// The record at an index. Its time only means something if it's readable.
pub spec fn decoded(file: [u8], index: Int) -> Record {
  at = 14 * index
  Record {
    time: Milliseconds.of(timestamp(file, index)) else start_of_time_ms,
    acceleration: Vec3 {
      x: half_float(file, at + 8),
      y: half_float(file, at + 10),
      z: half_float(file, at + 12),
    },
  }
}

// How many records come before the first that can't be read.
pub spec fn readable_count(file: [u8]) -> Int {
  range_list(0, file.size / 14).find_where(index => not is_readable(file, index))
    else (file.size / 14)
}

fn time_at(file: [u8], index: Size) -> Milliseconds? {
  Milliseconds.of(try file.le64(index * record_size))
}

// Records have no length field, so one of the wrong length in the middle of a file only shows in
// the timestamp that's read after it.
fn has_possible_time(file: [u8], index: Size) -> Bool {
  time = time_at(file, index) else return false
  index == 0 or (time_at(file, index - 1) is some(last) and (time - last).abs() <= longest_pause_ms)
}

// Returns how many records can be read from the start of the file, and what's wrong with the next.
pub fn survey(file: [u8]) -> (Size, Damage?) {
  // Reading takes in only whole records with possible times, and stops only at one that isn't.
  claim result.0 == readable_count(file) and result.0 * 14 <= file.size
  claim every index in 0..result.0 { is_readable(file, index) }
  claim not is_readable(file, result.0)

  // No byte is left unread without a report, which has the offset where reading ended.
  claim (result.1 is none) == (result.0 * 14 == file.size)
  claim if result.1 is some(damage) { damage.offset == result.0 * 14 }
  claim if result.1 is some(damage) {
    match damage.fault {
      :wrong_length(length) => length == file.size - damage.offset and length < 14
      :impossible_time => file.size - damage.offset >= 14
    }
  }

  count = file.size / record_size
  for index in 0..count {
    if not has_possible_time(file, index) {
      return (index, Damage { offset: index * record_size, fault: :impossible_time })
    }
  }

  left_over = file.size % record_size
  if left_over == 0 { return (count, none) }
  (count, Damage { offset: count * record_size, fault: :wrong_length(left_over) })
}

// Decodes one of the records that `survey` counted.
pub fn record_at(file: [u8], index: Size) -> Record {
  proved require is_readable(file, index)

  claim never panics
  claim result.time == timestamp(file, index)
  claim identical(result, decoded(file, index))

  time = time_at(file, index) else panic("the survey checked this record's time")
  at = index * record_size
  x = reading_at(file, at + 8)
  y = reading_at(file, at + 10)
  z = reading_at(file, at + 12)
  Record { time, acceleration: Vec3 { x, y, z } }
}

fn reading_at(file: [u8], at: Int) -> F64 {
  bits = file.le16(at) else panic("the survey checked this record's length")
  F16.from_bits(bits).to_f32()
}
