// Which sari the seller was holding up, and when.
import ./comments { Thread }
import ./digits
import ./sheet { Row }
import ./stock { Sari, SariNumber }
import ./times { Time }

// The video reaches buyers this much late, in microseconds.
const lag = 15_000_000

// A row of shown.csv, which lasts until the next one starts. It has no sari if nothing is on show.
data Turn { start: Int, sari: SariNumber? }

pub type Showings {
  turns: List<Turn>,
  // Whether these times and the comments' are all times of day.
  by_time_of_day: Bool,
}
  claim every i in 0..@turns.size {
    every j in i + 1..@turns.size { @turns[i].start < @turns[j].start }
  }
  // No sari stays on show for those who watch the replay.
  claim if @turns.last() is some(last) { last.sari is none }

// This is for a sale with no shown.csv.
pub fn Showings.new() -> Showings { Showings { turns: [], by_time_of_day: false } }

pub fn parse(text: Str, saris: [Sari], thread: Thread) -> Showings {
  rows = sheet.rows(text, ["time", "number"])
  stamps = times.of_rows(rows)
  if rows.first() is some(row) and not thread.comments.is_empty() {
    other = thread.times.first() else fail row.mistake("comments.csv has no times to compare with")
    if other.form != stamps[0].form {
      fail row.mistake("the time isn't written like the comments', so they can't be compared")
    }
  }

  starts = times.across_midnight(stamps)
  var turns = List<Turn>()
  for at, row in rows {
    if turns.last() is some(previous) and starts[at] <= previous.start {
      fail row.mistake("the time should be later than the one before")
    }

    turns.push(Turn { start: starts[at], sari: sari_of(row, saris) })
  }

  if turns.last() is some(last) and last.sari is not none {
    fail rows[rows.size - 1].mistake(
      "the last row should have no number, or people who watch the replay would claim that sari"
    )
  }

  Showings { turns, by_time_of_day: (stamps + thread.times).all(each => each.may_be_time_of_day) }
}

fn sari_of(row: Row, saris: [Sari]) -> SariNumber? {
  written = row.cell("number")
  if written.is_empty() { return none }
  number = digits.whole_number(written)
  sari = saris.first_where(each => number == each.number)
    else fail row.mistake("\"{written}\" isn't a number in the stock")
  sari.number
}

// Whether a sari is listed, but none was in view at any of the comments' times.
pub fn Showings.misses(self, written: [Time]) -> Bool {
  @turns.any(turn => turn.sari is not none) and written.all(each => @in_view(each).is_empty())
}

// Returns the saris that a buyer could see as she wrote at that time, in order of their numbers.
pub fn Showings.in_view(self, time: Time?) -> List<SariNumber> {
  claim if time is none or @turns.is_empty() { result.is_empty() }

  written = time else return []
  first = @turns.first() else return []
  @in_view_at(if @by_time_of_day { written.next_from(first.start) } else { written.micros })
}

fn Showings.in_view_at(self, now: Int) -> List<SariNumber> {
  claim result.all_distinct(number => number)
  claim every number: SariNumber {
    result.has(number) == any next in 1..@turns.size {
      @turns[next - 1].sari == number
        and @turns[next - 1].start <= now < @turns[next].start + 15 * 1_000_000
    }
  }

  started = @turns.partition_point(turn => turn.start <= now)
  long_started = @turns.partition_point(turn => turn.start <= now - lag)
  Set.of(@turns[max(long_started - 1, 0)..started].filter_map(turn => turn.sari)).keys().sorted()
}
