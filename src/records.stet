// The collar's file format. A file is a run of records with no header. Each is a little-endian
// 64-bit count of milliseconds since 1970 UTC, then x, y and z as little-endian 16-bit floats.
import half { F16 }
import ./vec3 { Vec3 }

pub const record_size = 14

// The start of the year 9999, so that every hour can be shown as a date in any time zone.
pub const end_of_time_ms = 253_370_764_800_000

// Reading a timestamp from the wrong offset moves it by decades, which no collar's pause explains.
const longest_pause_ms = 366 * 24 * 3_600_000

pub type Milliseconds = Int where 0 <= it < end_of_time_ms
pub data Record { time: Milliseconds, acceleration: Vec3 }

// Why a file's reading ended early, and the byte offset of the first record that wasn't read.
pub data Damage { offset: Size, fault: Fault }
pub type Fault = wrong_length(Int) | impossible_time

pub Damage is Shown {
  fn text(self) -> Text {
    problem = match @fault {
      :wrong_length(length) => "the record's length is {length}, not {record_size}"
      :impossible_time if @offset == 0 => "the record's time is impossible"
      :impossible_time => "the record's time is impossible, so the one at {@offset - record_size} may have the wrong length"
    }

    "reading ended at byte offset {@offset}: {problem}"
  }
}

fn time_at(file: [u8], index: Size) -> Milliseconds? {
  Milliseconds.of(try file.le64(index * record_size))
}

// Records have no length field, so one of the wrong length in the middle of a file only shows in
// the timestamp that's read after it.
fn has_possible_time(file: [u8], index: Size) -> Bool {
  time = time_at(file, index) else return false
  index == 0 or (time_at(file, index - 1) is some(last) and (time - last).abs() <= longest_pause_ms)
}

// Returns how many records can be read from the start of the file, and what's wrong with the next.
pub fn survey(file: [u8]) -> (Size, Damage?) {
  // Reading takes in only whole records with possible times, and stops only at one that isn't.
  claim result.0 * record_size <= file.size
  claim every index in 0..result.0 { has_possible_time(file, index) }
  claim (result.0 + 1) * record_size > file.size or not has_possible_time(file, result.0)

  // No byte is left unread without a report, which has the offset where reading ended.
  claim (result.1 is none) == (result.0 * record_size == file.size)
  claim if result.1 is some(damage) { damage.offset == result.0 * record_size }

  count = file.size / record_size
  for index in 0..count {
    if not has_possible_time(file, index) {
      return (index, Damage { offset: index * record_size, fault: :impossible_time })
    }
  }

  left_over = file.size % record_size
  if left_over == 0 { return (count, none) }
  (count, Damage { offset: count * record_size, fault: :wrong_length(left_over) })
}

// Decodes one of the records that `survey` counted.
pub fn record_at(file: [u8], index: Size) -> Record {
  time = time_at(file, index) else panic("the survey checked this record's time")
  at = index * record_size
  x = reading_at(file, at + 8)
  y = reading_at(file, at + 10)
  z = reading_at(file, at + 12)
  Record { time, acceleration: Vec3 { x, y, z } }
}

fn reading_at(file: [u8], at: Int) -> F64 {
  bits = file.le16(at) else panic("the survey checked this record's length")
  F16.from_bits(bits).to_f32()
}
