// One cow's tallies from all of her downloads, which are kept from one command to the next.
import bytes { Bytes }
import crc
import ./activity { Hour, Tally }

pub type History { pub readonly cow: Text, pub readonly hours: Map<Hour, Tally> }

History is Bytes { is_saved = true }

// A saved history is this mark, a little-endian CRC-32 of the encoded History, and then that. The
// first version saved only the encoded History, which never starts with the mark.
const mark = "cow1"

pub table BadHistory | message: Str {
  unreadable         | "the history is damaged"
  another_cow        | "the history is another cow's"
}

pub fn History.new(cow: Str) -> History { History { cow, hours: Map() } }

// Returns the encoded History in a saved file, or none if it doesn't match its checksum.
fn checked_body(saved: [u8]) -> [u8]? {
  if not saved.starts_with(mark) { return saved }
  checksum = try saved.le32(mark.size)
  body = saved[mark.size + 4..]
  if crc.crc32(0, body) == checksum { body } else { none }
}

// Reads the cow's saved history, or starts one if nothing is saved.
pub fn load(cow: Str, saved: [u8]?) -> History {
  claim if succeeds { result.cow == cow }
  claim if saved is none { succeeds and result.hours.is_empty() }

  contents = saved else return History.new(cow)
  body = checked_body(contents) else fail BadHistory.unreadable
  history = bytes.try_decode<History>(body) else fail BadHistory.unreadable
  if history.cow != cow { fail BadHistory.another_cow }
  history
}

pub fn History.encode(self) -> List<u8> {
  // What's saved loads again, and is the same.
  claim load(@cow, result) == self

  body = bytes.encode(self)
  var saved = copy mark.bytes
  saved.put_le32(crc.crc32(0, body))
  saved.extend(body)
  saved
}

claim every history: History { bytes.try_decode<History>(bytes.encode(history)) == history }

// Tallies of the same hour are never summed, since they may come from the same records.
spec fn fuller(saved: Tally?, new: Tally?) -> Tally? {
  if saved is some(a) and new is some(b) and a.recorded_ms > b.recorded_ms { return saved }
  if new is none { saved } else { new }
}

// Whether `after` is `before` with the download added.
pub spec fn is_merge(after: History, before: History, download: Map<Hour, Tally>) -> Bool {
  every hour: Hour {
    after.hours.get(hour) == fuller(before.hours.get(hour), download.get(hour))
  }
}

// Where two downloads share an hour, this keeps the one that recorded more of it.
pub fn History.add(edit self, download: Map<Hour, Tally>) {
  claim @cow == old @cow
  claim is_merge(self, old self, download)

  // Recording that's been saved is never lost.
  claim every hour, saved in old @hours {
    @hours.get(hour) is some(kept) and kept.recorded_ms >= saved.recorded_ms
  }

  for hour, tally in download {
    if @hours.get(hour) is some(saved) and saved.recorded_ms > tally.recorded_ms { continue }
    @hours[hour] = tally
  }
}

// Reading a download again changes nothing, since each `add` is a merge.
pub proof fn adding_again_changes_nothing(
  before: History,
  once: History,
  twice: History,
  download: Map<Hour, Tally>,
) {
  require is_merge(once, before, download), is_merge(twice, once, download)

  claim every hour: Hour { twice.hours.get(hour) == once.hours.get(hour) }
}
