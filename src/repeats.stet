// Notices the times that a file gives again, as it does if records are copied or the clock sticks.
import ./activity { Hour, hour_ms }
import ./records { Milliseconds }

// The time just after the latest one that's been used in each hour, or 0 if none has. Nearly every
// record is in the same hour as the one before, so that hour's is kept out of the map, for speed.
pub type UsedTimes { hour: Hour, end: Size, other_ends: Map<Hour, Size> }

pub fn UsedTimes.new() -> UsedTimes { UsedTimes { hour: 0, end: 0, other_ends: Map() } }

// Whether this time, or a later one in its hour, has been used.
pub fn UsedTimes.has_reached(self, time: Milliseconds) -> Bool {
  if time / hour_ms == @hour { return time < @end }
  @other_ends.get(time / hour_ms) is some(end) and time < end
}

pub fn UsedTimes.add(edit self, time: Milliseconds) {
  proved require not @has_reached(time)

  claim every other: Milliseconds {
    @has_reached(other)
      == ((old self).has_reached(other) or (other / hour_ms == time / hour_ms and other <= time))
  }

  if time / hour_ms != @hour {
    @other_ends[@hour] = @end
    @hour = time / hour_ms
  }

  @end = time + 1
}
