// Finds the hours in which a collar kept recording, but felt no step for too long to be believed.
import ./activity { Hour, Tally }

const least_still_hours = 6

// Hours in a row that each have recorded time and no step.
pub data StillStretch { first: Hour, last: Hour }

spec fn has_no_step(hours: Map<Hour, Tally>, hour: Int) -> Bool {
  Hour.of(hour) is some(valid)
    and hours.get(valid) is some(tally)
    and tally.recorded_ms > 0
    and tally.steps == 0
}

// Whether the hour is one of six in a row that each have recorded time and no step.
pub spec fn is_in_still_stretch(hours: Map<Hour, Tally>, hour: Int) -> Bool {
  any first in hour - 5..=hour {
    every other in first..first + 6 { has_no_step(hours, other) }
  }
}

spec fn is_whole_stretch(hours: Map<Hour, Tally>, stretch: StillStretch) -> Bool {
  stretch.last - stretch.first >= 5
    and (every hour in stretch.first..=stretch.last { has_no_step(hours, hour) })
    and not has_no_step(hours, stretch.first - 1)
    and not has_no_step(hours, stretch.last + 1)
}

// The first of the hours in a row without a step that end with this one.
spec fn stretch_start(hours: Map<Hour, Tally>, hour: Hour) -> Hour {
  decreases hour

  claim result <= hour and not has_no_step(hours, result - 1)
  claim every earlier in result..hour { has_no_step(hours, earlier) }

  if has_no_step(hours, hour - 1) { stretch_start(hours, hour - 1) } else { hour }
}

fn is_still(hours: Map<Hour, Tally>, hour: Int) -> Bool {
  claim result == has_no_step(hours, hour)

  valid = Hour.of(hour) else return false
  tally = hours.get(valid) else return false
  tally.recorded_ms > 0 and tally.steps == 0
}

// Returns the still stretch that begins with this hour, if one does.
fn stretch_from(hours: Map<Hour, Tally>, first: Hour) -> StillStretch? {
  claim if result is some(stretch) { stretch.first == first and is_whole_stretch(hours, stretch) }
  claim if result is none {
    has_no_step(hours, first - 1) or any hour in first..first + 6 { not has_no_step(hours, hour) }
  }

  if not is_still(hours, first) or is_still(hours, first - 1) { return none }
  var last = first
  while is_still(hours, last + 1) { last += 1 }
  if last - first + 1 < least_still_hours { return none }
  StillStretch { first, last }
}

// Returns a download's still stretches, earliest first.
pub fn stretches_in(hours: Map<Hour, Tally>) -> List<StillStretch> {
  claim every stretch in result { is_whole_stretch(hours, stretch) }
  claim every hour: Hour {
    is_in_still_stretch(hours, hour)
      == any stretch in result { stretch.first <= hour <= stretch.last }
  }

  prove every hour: Hour {
    if is_in_still_stretch(hours, hour) {
      hours.has(stretch_start(hours, hour))
        and stretch_from(hours, stretch_start(hours, hour)) is some(stretch)
        and hour <= stretch.last
    }
  }

  hours.keys().sorted().filter_map(first => stretch_from(hours, first))
}

// Returns the hours that aren't in any of the stretches.
pub fn without(take hours: Map<Hour, Tally>, stretches: [StillStretch]) -> Map<Hour, Tally> {
  hours.retain((hour, _) => not stretches.any(stretch => stretch.first <= hour <= stretch.last))
  hours
}
