// The farmer's breeding diary, which has lines such as "2026-12-18 served 0412".
import time
import unicode
import zone { Zone }
import ./names { key_of }

// A local date, as days since 1970.
pub type Day = time.DayNumber

pub fn day_of(moment: Moment, local: Zone) -> Day { local.to_local(moment).date.day_number() }

pub table Event | word: Str {
  calved        | "calved"
  served        | "served"
  in_calf       | "in-calf"
  empty         | "empty"
}

pub data Line { day: Day, event: Event, cow: Text }

pub spec fn Line.is_about(self, cow: Text) -> Bool { key_of(@cow) == key_of(cow) }

pub table Fault | message: Str {
  bare_return   | "it has a carriage return with no line feed after it"
  not_utf8      | "it isn't UTF-8"
  bad_date      | "expected a date, such as 2026-12-18, and a space"
  bad_event     | "expected calved, served, in-calf or empty after the date"
  no_cow        | "expected a cow's name after the event"
  bad_name      | "a name can't hold #, a comma or any white space but a plain space"
  after_number  | "expected nothing after the cow's number"
  after_today   | "its date is after today"
}

pub data BadLine { number: Int, fault: Fault }

type Reading = ignored | sound(Line) | bad(Fault)

// Splits off the first word, and the spaces after it.
fn cut_word(text: Str) -> (Str, Str) {
  (word, rest) = text.cut(' ')
  after = rest else ""
  (word, after[after.skip(0, " ")..])
}

// A remark or a second cow would become part of the name, and the line would then not be hers.
fn fault_in_name(name: Str) -> Fault? {
  if name.is_empty() { return :no_cow }
  for char in name.chars {
    if char is '#' | ',' or (char.is_space() and char != ' ') { return :bad_name }
  }

  (word, rest) = name.cut(' ')
  if rest is not none and word.bytes.all(byte => byte.is_digit()) { :after_number } else { none }
}

fn read_line(raw: [u8], today: Day) -> Reading {
  decoded = raw.utf8_lossy()
  text = unicode.trim(decoded)

  // An editor may show it as a line's end, so even in a comment it could hide an event.
  if text.has('\r') { return :bad(:bare_return) }
  if text.is_empty() or text.starts_with("#") { return :ignored }
  if raw.utf8() is none { return :bad(:not_utf8) }

  (date_word, rest) = cut_word(text)
  (event_word, cow) = cut_word(rest)
  date = time.Date.parse(date_word) else return :bad(:bad_date)
  event = Event.all.first_where(event => event.word == event_word) else return :bad(:bad_event)
  if fault_in_name(cow) is some(fault) { return :bad(fault) }
  if date.day_number() > today { return :bad(:after_today) }
  :sound(Line { day: date.day_number(), event, cow })
}

fn parse_lines(raws: [[u8]], today: Day) -> List<Line> {
  claim succeeds == every raw in raws { read_line(raw, today) is not :bad(_) }

  // No event is lost, and none is made up.
  claim if succeeds {
    (every raw in raws {
      if read_line(raw, today) is :sound(line) { result.has(line) }
    })
      and every line in result {
        any raw in raws { read_line(raw, today) == :sound(line) }
      }
  }

  var lines = List<Line>()
  for index, raw in raws {
    match read_line(raw, today) {
      :ignored => {}
      :sound(line) => lines.push(line)
      :bad(fault) => fail BadLine { number: index + 1, fault }
    }
  }

  lines
}

// Returns the events in a diary's file, or fails with its first bad line.
pub fn parse(file: [u8], today: Day) -> List<Line> {
  parse_lines((file.strip_prefix("\u{feff}") else file).split('\n').list(), today)
}

// The date of a cow's latest line of each event, which is all that the rules ask of the diary.
pub data Latest {
  calved: Day? = none,
  served: Day? = none,
  in_calf: Day? = none,
  empty: Day? = none,
}

pub fn later(known: Day?, day: Day) -> Day { max(known else day, day) }

fn Latest.add(edit self, event: Event, day: Day) {
  match event {
    :calved => @calved = later(@calved, day)
    :served => @served = later(@served, day)
    :in_calf => @in_calf = later(@in_calf, day)
    :empty => @empty = later(@empty, day)
  }
}

// Whether this is the latest date of her lines of the event, or none if she has no such line.
spec fn is_latest(found: Day?, lines: [Line], cow: Text, event: Event) -> Bool {
  (if found is some(day) {
    any line in lines {
      line.is_about(cow) and line.event == event and line.day == day
    }
  })
    and every line in lines {
      if line.is_about(cow) and line.event == event { found is some(day) and line.day <= day }
    }
}

// Whether this is what the lines say of the cow, or none if they don't name her.
pub spec fn sums_up(found: Latest?, lines: [Line], cow: Text) -> Bool {
  (found is not none) == (any line in lines { line.is_about(cow) })
    and is_latest(found?.calved, lines, cow, :calved)
    and is_latest(found?.served, lines, cow, :served)
    and is_latest(found?.in_calf, lines, cow, :in_calf)
    and is_latest(found?.empty, lines, cow, :empty)
}

// Whether this is the first in order of the names that her lines give her, or none if she has none.
spec fn is_first_name(found: Text?, lines: [Line], cow: Text) -> Bool {
  (if found is some(name) {
    any line in lines { line.is_about(cow) and line.cow == name }
  })
    and every line in lines {
      if line.is_about(cow) { found is some(name) and name <= line.cow }
    }
}

// Of the ways that her lines write her name, this has the first in order of name, so that the order
// of the lines can't show.
data Cow { name: Text, latest: Latest }

pub type Diary { by_key: Map<Text, Cow> }
  claim every key, cow in @by_key { key_of(cow.name) == key }

spec fn Diary.name_of(self, cow: Text) -> Text? { @by_key.get(key_of(cow))?.name }

pub fn Diary.of(lines: [Line]) -> Diary {
  claim every cow: Text { sums_up(result.latest(cow), lines, cow) }
  claim every cow: Text { is_first_name(result.name_of(cow), lines, cow) }

  var by_key = Map<Text, Cow>()
  for index, line in lines {
    invariant every cow: Text {
      sums_up(by_key.get(key_of(cow))?.latest, lines[..index], cow)
    }

    invariant every cow: Text {
      is_first_name(by_key.get(key_of(cow))?.name, lines[..index], cow)
    }

    invariant every key, cow in by_key { key_of(cow.name) == key }

    edit known =
      by_key.get_or_insert_by(key_of(line.cow), () => Cow { name: line.cow, latest: Latest {} })
    if line.cow < known.name { known.name = line.cow }
    known.latest.add(line.event, line.day)
  }

  Diary { by_key }
}

// Returns none if she isn't in the diary.
pub fn Diary.latest(self, cow: Str) -> Latest? { @by_key.get(key_of(cow))?.latest }

// One name for each cow. They're in order of name, so that the order of the lines can't show.
pub fn Diary.cows(self) -> List<Text> {
  claim result.is_sorted()
  claim every name in result {
    @name_of(name) == name and result.count(other => other == name) == 1
  }

  claim every cow: Text {
    (any name in result { key_of(name) == key_of(cow) }) == (@latest(cow) is not none)
  }

  @by_key.values().map(cow => cow.name).sorted()
}

// Reordering or repeating a sound diary's lines leaves it sound, and changes nothing that it says
// of any cow.
pub proof fn order_and_repeats_change_nothing(a: [[u8]], b: [[u8]], today: Day, cow: Text) {
  require every raw in a { b.has(raw) }
  require every raw in b { a.has(raw) }

  claim if parse_lines(a, today) returns first {
    parse_lines(b, today) returns second
      and Diary.of(first).latest(cow) == Diary.of(second).latest(cow)
      and Diary.of(first).name_of(cow) == Diary.of(second).name_of(cow)
  }

  if parse_lines(a, today) returns first and parse_lines(b, today) returns second {
    // Both parse to the same lines, which is all that a diary depends on.
    same_lines_say_the_same(first, second, cow)
  }
}

proof fn same_lines_say_the_same(a: [Line], b: [Line], cow: Text) {
  require every line in a { b.has(line) }
  require every line in b { a.has(line) }

  claim if Diary.of(a) returns first and Diary.of(b) returns second {
    first.latest(cow) == second.latest(cow) and first.name_of(cow) == second.name_of(cow)
  }
}
