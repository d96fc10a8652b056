// The comments from the sale, in the order in which they were written.
import ./buyers { Buyer, Roster }
import ./meaning { BuyerId }
import ./sheet { Row }
import ./times { Time }

// `time` and `text` are just as they're written at `line` of the file.
pub data Comment { buyer: BuyerId, time: Text, text: Text, line: Int }

pub data Thread {
  buyers: List<Buyer>,
  // The earliest is first.
  comments: List<Comment>,
  // The time of each comment. It's empty if the file has no such column.
  times: List<Time> = [],
  // The first line whose time has no date and steps against the file's direction.
  line_out_of_order: Int? = none,
}

pub fn parse(text: Str) -> Thread {
  rows = sheet.rows(text, ["name", "comment"])
  buyers.check_ids(rows)
  stamps = times.of_rows(rows)
  order = earliest_first(rows, stamps)

  var roster = Roster.new()
  comments = order.map(at => comment_in(rows[at], roster.add_author(rows[at])))
  Thread {
    buyers: roster.into_buyers(),
    comments,
    times: if stamps.is_empty() { [] } else { order.map(at => stamps[at]) },
    line_out_of_order: times.first_step_back(stamps).map(at => rows[at].line),
  }
}

// Returns the rows' positions. With no times, the first row is the earliest.
fn earliest_first(rows: [Row], stamps: [Time]) -> List<Size> {
  if stamps.is_empty() { List<Size>.filled_by(rows.size, at => at) } else { times.order(stamps) }
}

fn comment_in(row: Row, buyer: BuyerId) -> Comment {
  Comment {
    buyer,
    time: row.original("time") else "",
    text: row.original("comment") else panic("that column is required"),
    line: row.line,
  }
}
