// The times of comments, which put them in order and say what was in view.
import time
import unicode
import ./digits
import ./sheet { Row }

// Times in different forms can't be compared.
pub type Form = undated | dated | zoned

// "4:07" and "26:00:00" can only count from the start of the sale. "21:04:07" may be a time of day.
pub data Time { form: Form, micros: Int, may_be_time_of_day: Bool = false }

const micros_in_second = 1_000_000
const half_day = 12 * 3600 * micros_in_second

// Reads "4:07" or "1:04:07", or a date and time such as "2027-01-08 21:04:07", with any offset.
// A date's seconds may be left out.
pub fn parse(written: Str) -> Time? {
  text = digits.western(written)
  if text.has('-') { parse_dated(text) } else { parse_undated(text) }
}

// Reads a file's "time" column. Returns an empty list if it has none.
pub fn of_rows(rows: [Row]) -> List<Time> {
  var stamps = List<Time>()
  for row in rows {
    written = row.original("time") else return []
    stamp = parse(unicode.trim(written))
      else fail row.mistake("the time should look like 4:07, 21:04:07 or 2027-01-08 21:04:07")
    if stamps.first() is some(first) and first.form != stamp.form {
      fail row.mistake("the time isn't written like the first one, so they can't be compared")
    }

    stamps.push(stamp)
  }

  stamps
}

fn parse_undated(text: Str) -> Time? {
  fields = text.split(':').list()
  if not 2 <= fields.size <= 3 { return none }

  var seconds = Int(try u16.of(try fields[0].to_u64()))
  for field in fields[1..] {
    value = try field.to_u64()
    if field.size != 2 or value >= 60 { return none }
    seconds = seconds * 60 + Int(value)
  }

  micros = seconds * micros_in_second
  Time { form: :undated, micros, may_be_time_of_day: fields.size == 3 and micros < 2 * half_day }
}

fn parse_dated(text: Str) -> Time? {
  stamp = with_seconds(text.replace(" ", "T"))
  if time.parse("{stamp}Z") is some(moment) {
    return Time { form: :dated, micros: moment.micros() }
  }

  // Facebook writes an offset with no colon, as in +0600.
  minutes = stamp.last_bytes(2)
  moment = try (time.parse(stamp) else time.parse("{stamp.trim_suffix(minutes)}:{minutes}"))
  Time { form: :zoned, micros: moment.micros() }
}

fn with_seconds(stamp: Str) -> Text {
  minute = stamp.first_bytes("2027-01-08T21:04".size)
  offset = stamp[minute.size..]
  if offset.get(0) is some(':' | '.') { stamp } else { "{minute}:00{offset}" }
}

// Returns when the clock first shows this time of day, at `start` or after it.
pub fn Time.next_from(self, start: Int) -> Int {
  if @micros < start { @micros + 2 * half_day } else { @micros }
}

pub spec fn may_cross_midnight(times: [Time]) -> Bool {
  times.all(each => each.may_be_time_of_day) and any early in times {
    any late in times { late.micros - early.micros > half_day }
  }
}

// Returns the positions of these times, with the earliest first. Equal times keep their order, or
// reverse it if the list runs backward, as an export with the newest comment first does.
pub fn order(times: [Time]) -> List<Size> {
  claim result.size == times.size and result.all_distinct(at => at)
  claim every at in result { at < times.size }
  claim if not may_cross_midnight(times) {
    every i in 1..result.size { times[result[i - 1]].micros <= times[result[i]].micros }
  }

  instants = across_midnight(times)
  var positions = List<Size>.filled_by(times.size, at => at)
  if runs_backward(instants) { positions.reverse() }
  positions.sorted_by(at => instants[at])
}

// Returns the position of the first time that steps against the list's direction. With no dates,
// that may be a time that was misread, as "00:01" is after "23:59".
pub fn first_step_back(times: [Time]) -> Size? {
  if times.any(each => each.form is not :undated) { return none }

  instants = across_midnight(times)
  direction = if runs_backward(instants) { -1 } else { 1 }
  for at in 1..instants.size {
    if (instants[at] - instants[at - 1]) * direction < 0 { return at }
  }

  none
}

// Most of the steps decide, since a pinned comment or a reply may be out of place.
fn runs_backward(instants: [Int]) -> Bool {
  var rises = 0, falls = 0
  for at in 1..instants.size {
    if instants[at] > instants[at - 1] { rises += 1 }
    if instants[at] < instants[at - 1] { falls += 1 }
  }

  falls > rises
}

// A sale doesn't pause for half a day. So in times of day, those below such a gap came after
// midnight.
pub fn across_midnight(times: [Time]) -> List<Int> {
  claim result.size == times.size
  claim if not may_cross_midnight(times) {
    every at, each in times { result[at] == each.micros }
  }

  instants = times.map(each => each.micros)
  if not times.all(each => each.may_be_time_of_day) { return instants }

  sorted = instants.sorted()
  for at in 1..sorted.size {
    if sorted[at] - sorted[at - 1] > half_day {
      return instants.map(instant => if instant < sorted[at] {
        instant + 2 * half_day
      } else {
        instant
      })
    }
  }

  instants
}
