// Who wrote each comment, and how namesakes are told apart.
import unicode
import ./digits
import ./meaning { BuyerId }
import ./sheet { Row }

const tag_length = 4

pub data Buyer {
  // Her saved decisions and her order's file are named by this. It's her buyer_id if the file has
  // that column. Otherwise it's `name` in lower case, and it's `appearance` that tells buyers
  // apart. Unlike that, the key keeps invisible characters, since decisions have been saved with
  // them.
  key: Text,
  // The name on her first comment, and any others that she has used since.
  name: Text,
  other_names: Set<Text> = Set(),
  // If she has namesakes, this tells her from them where there's no room for her id.
  tag: Text? = none,
}

pub fn Buyer.full_name(self) -> Text {
  if @tag is none { @name } else { "{@name} ({@key})" }
}

// The buyers so far, in the order of their first comments.
pub type Roster { buyers: List<Buyer>, by_identity: Map<Text, BuyerId> }

pub fn Roster.new() -> Roster { Roster { buyers: [], by_identity: Map() } }

// Returns who wrote the row, and adds her if she's new. Rows have to come earliest first.
pub fn Roster.add_author(edit self, row: Row) -> BuyerId {
  author = author_of(row)
  identity = if row.original("buyer_id") is none { appearance(author.name) } else { author.key }
  id = @by_identity.get_or_insert(identity, @buyers.size)
  if id == @buyers.size {
    @buyers.push(author)
  } else if author.name != @buyers[id].name {
    _ = @buyers[id].other_names.add(author.name)
  }

  id
}

// Namesakes only get their tags now, since those depend on everybody who has the name.
pub fn Roster.into_buyers(take self) -> List<Buyer> {
  var all = @buyers
  tell_namesakes_apart(edit all)
  all
}

fn author_of(row: Row) -> Buyer {
  name = unicode.words(row.cell("name")).join(" ")
  if name.is_empty() { fail row.mistake("the name is missing") }

  id = unicode.trim(row.original("buyer_id")
    else return Buyer { key: unicode.name_key(name), name })
  if id.is_empty() { fail row.mistake("the buyer_id is missing") }
  Buyer { key: id, name }
}

// Is the same for names that differ only in case, spacing or invisible characters.
pub fn appearance(name: Str) -> Text {
  var seen = ""
  for char in name.chars {
    if not unicode.is_default_ignorable(char) { seen.push_char(char) }
  }

  unicode.name_key(unicode.words(seen).join(" "))
}

fn tell_namesakes_apart(edit buyers: List<Buyer>) {
  var by_name = Map<Text, List<BuyerId>>()
  for id, buyer in buyers { by_name.get_or_insert(appearance(buyer.name), []).push(id) }
  for _, namesakes in by_name {
    if namesakes.size > 1 {
      for at, tag in tags(namesakes.map(id => buyers[id].key)) { buyers[namesakes[at]].tag = tag }
    }
  }
}

// The ends of the ids, or if any of those look alike, "#1", "#2" and so on.
fn tags(ids: [Text]) -> List<Text> {
  ends = ids.map(id => id.char_list().last_items(tag_length).map(char => "{char}").join(""))
  if Set.of(ends.map(end => appearance(end))).size == ids.size { return ends }
  List.filled_by(ids.size, at => "#{at + 1}")
}

// A spreadsheet may save a long id as 1.00012E+14, which strangers then share.
pub fn check_ids(rows: [Row]) {
  if rows.first_where(row => is_rounded(row.original("buyer_id") else "")) is some(row) {
    fail row.mistake("a spreadsheet may have rounded the ids, so export the comments again")
  }
}

fn is_rounded(id: Str) -> Bool {
  written = digits.western(unicode.trim(id)).lower_ascii().replace(",", ".")
  (mantissa, some(exponent)) = written.cut_text("e+") else return false
  (whole, fraction) = mantissa.cut('.')
  is_digits("{whole}{fraction else ""}") and is_digits(exponent)
}

fn is_digits(text: Str) -> Bool {
  not text.is_empty() and text.bytes.all(byte => byte.is_digit())
}
