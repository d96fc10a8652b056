// The comments from the sale, and who wrote them.
import unicode
import ./digits
import ./meaning { BuyerId }
import ./sheet { Row }
import ./times { Time }

const tag_length = 4

pub data Buyer {
  // Tells buyers apart. It's the buyer_id if the file has that column, and otherwise comes from
  // `name`.
  key: Text,
  // The name on her first comment, and any others that she has used since.
  name: Text,
  other_names: Set<Text> = Set(),
  // If she has namesakes, this tells her from them where there's no room for her id.
  tag: Text? = none,
}

pub fn Buyer.full_name(self) -> Text {
  if @tag is none { @name } else { "{@name} ({@key})" }
}

// `time` and `text` are just as they're written at `line` of the file.
pub data Comment { buyer: BuyerId, time: Text, text: Text, line: Int }

pub data Thread {
  buyers: List<Buyer>,
  // The earliest is first.
  comments: List<Comment>,
  // The time of each comment. It's empty if the file has no such column.
  times: List<Time> = [],
  // The first line whose time has no date and steps against the file's direction.
  line_out_of_order: Int? = none,
}

pub fn parse(text: Str) -> Thread {
  rows = sheet.rows(text, ["name", "comment"])
  if rows.first_where(row => is_rounded(row.original("buyer_id") else "")) is some(row) {
    fail row.mistake("a spreadsheet may have rounded the ids, so export the comments again")
  }

  stamps = times_of(rows)
  line_out_of_order = times.first_step_back(stamps).map(at => rows[at].line)
  order = if stamps.is_empty() {
    List<Size>.filled_by(rows.size, at => at)
  } else {
    times.order(stamps)
  }

  var thread = Thread { buyers: [], comments: [], line_out_of_order }, ids = Map<Text, BuyerId>()
  for at in order {
    row = rows[at]
    if not stamps.is_empty() { thread.times.push(stamps[at]) }
    author = author_of(row)
    identity = if row.original("buyer_id") is none { appearance(author.name) } else { author.key }
    buyer = ids.get_or_insert(identity, thread.buyers.size)
    if buyer == thread.buyers.size { thread.buyers.push(author) }
    edit known = thread.buyers[buyer]
    if author.name != known.name { _ = known.other_names.add(author.name) }
    thread.comments.push(Comment {
      buyer,
      time: row.original("time") else "",
      text: row.original("comment") else panic("that column is required"),
      line: row.line,
    })
  }

  tell_namesakes_apart(edit thread.buyers)
  thread
}

// A spreadsheet may save a long id as 1.00012E+14, which strangers then share.
fn is_rounded(id: Str) -> Bool {
  written = digits.western(unicode.trim(id)).lower_ascii().replace(",", ".")
  (mantissa, some(exponent)) = written.cut_text("e+") else return false
  (whole, fraction) = mantissa.cut('.')
  is_digits("{whole}{fraction else ""}") and is_digits(exponent)
}

fn is_digits(text: Str) -> Bool {
  not text.is_empty() and text.bytes.all(byte => byte.is_digit())
}

// Returns an empty list if the file has no such column.
pub fn times_of(rows: [Row]) -> List<Time> {
  var stamps = List<Time>()
  for row in rows {
    written = row.original("time") else return []
    stamp = times.parse(unicode.trim(written))
      else fail row.mistake("the time should look like 4:07, 21:04:07 or 2027-01-08 21:04:07")
    if stamps.first() is some(first) and first.form != stamp.form {
      fail row.mistake("the time isn't written like the first one, so they can't be compared")
    }

    stamps.push(stamp)
  }

  stamps
}

fn author_of(row: Row) -> Buyer {
  name = unicode.words(row.cell("name")).join(" ")
  if name.is_empty() { fail row.mistake("the name is missing") }

  id = unicode.trim(row.original("buyer_id")
    else return Buyer { key: unicode.name_key(name), name })
  if id.is_empty() { fail row.mistake("the buyer_id is missing") }
  Buyer { key: id, name }
}

// Is the same for names that differ only in case, spacing or invisible characters.
pub fn appearance(name: Str) -> Text {
  var seen = ""
  for char in name.chars {
    if not unicode.is_default_ignorable(char) { seen.push_char(char) }
  }

  unicode.name_key(unicode.words(seen).join(" "))
}

fn tell_namesakes_apart(edit buyers: List<Buyer>) {
  var by_name = Map<Text, List<BuyerId>>()
  for id, buyer in buyers { by_name.get_or_insert(appearance(buyer.name), []).push(id) }
  for _, namesakes in by_name {
    if namesakes.size > 1 {
      for at, tag in tags(namesakes.map(id => buyers[id].key)) { buyers[namesakes[at]].tag = tag }
    }
  }
}

// The ends of the ids, or if any of those look alike, "#1", "#2" and so on.
fn tags(ids: [Text]) -> List<Text> {
  ends = ids.map(id => id.char_list().last_items(tag_length).map(char => "{char}").join(""))
  if Set.of(ends.map(end => appearance(end))).size == ids.size { return ends }
  List.filled_by(ids.size, at => "#{at + 1}")
}
