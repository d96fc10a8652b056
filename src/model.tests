// A sale as a seller would keep it in a notebook, for other tests to compare with. It's written
// from SPEC.md, README.md and NOTES.md, and mustn't use the program's own rules.
import ./decisions { Decisions }
import ./meaning { Request }
import ./sale { Sale }
import ./samples { sale_from }

pub type Person = dipa | mita | rina | shila | tania

pub table Item | number: Int | written: Str | price: Int {
  cotton       | 3           | "৩"          | 950
  silk         | 12          | "12"         | 3200
  katan        | 10234       | "১০২৩৪"      | 125000
}

pub type Remark =
  | claims(Item)
  | cancels(Item)
  | asks_about(Item)
  | decided_claim(Item)
  | bare_number(Item)
  | corrects(Item, Item)
  | spaced_silk
  | vague_claim
  | vague_question
  | vague_cancel
  | unlisted_refusal
  | unlisted_number
  | chat

pub type Pieces = Int where 0 <= it <= 3

// With a rush, everybody first claims everything, so that the waiting lists are long. Remarks are
// 5 seconds apart, and the seller holds up each of `shown` for 20.
pub data Script {
  pieces: [Pieces; 3],
  has_rush: Bool,
  later: List<(Person, Remark)>,
  seller: Person?,
  shown: List<Item?>,
}

// An unclear remark, as it's noted under one sari. `ahead` has those who were in line when it was
// written, and haven't canceled since.
pub data Query {
  who: Person,
  was_sold_out: Bool,
  ahead: List<Person>,
  is_vague: Bool,
  may_cancel: Bool,
  is_withdrawn: Bool = false,
}

pub data Entry { item: Item, pieces: Pieces, line: List<Person> = [], queries: List<Query> = [] }

pub data Notebook { entries: List<Entry>, asking: Set<Person> }

fn Script.remarks(self) -> List<(Person, Remark)> {
  var all = List<(Person, Remark)>()
  if @has_rush {
    for who in Person.all.reversed() {
      for item in Item.all { all.push((who, :claims(item))) }
    }
  }

  all + @later
}

fn Remark.wording(self) -> Text {
  match self {
    :claims(item) => "apu {item.written} nibo"
    :cancels(item) => "{item.written} nibo na"
    :asks_about(item) => "{item.written} nibo?"
    :bare_number(item) => "#{item.written}"
    :corrects(wrong, item) => "{wrong.written} sorry {item.written} nibo"
    :spaced_silk => "1 2 nibo"
    :decided_claim(_) | :vague_claim => "eta nibo"
    :vague_question => "eta nibo?"
    :vague_cancel => "cancel"
    :unlisted_refusal => "chai na"
    :unlisted_number => "21"
    :chat => "khub sundor"
  }
}

fn clock(second: Int) -> Text { "{second / 60}:{(second % 60).zero_pad(2)}" }

// What the program makes of the script, from files that have the newest comment first.
pub fn Script.sale(self) -> Sale {
  var stock_file = "number,name,pieces,price\n", rows = List<Text>()
  for item in Item.all.reversed() {
    stock_file.add("{item.number},{item.name},{@pieces[Int(item)]},{item.price}\n")
  }

  for at, (who, remark) in @remarks() {
    rows.push("{clock(5 * at)},{who.name},{remark.wording()}\n")
  }

  var shown_file = "time,number\n"
  for at, item in @shown { shown_file.add("{clock(20 * at)},{item?.written else ""}\n") }
  shown_file.add("{clock(20 * @shown.size)},")

  sellers = if @seller is some(who) { "seller: {who.name}" } else { "" }
  comments_file = "time,name,comment\n" + rows.reversed().join("")
  current = sale_from(stock_file, comments_file, "this: eta\n{sellers}", shown_file)
  sources = decisions.sources(current.thread)
  var saved = Decisions {}
  for at, (_, remark) in @remarks() {
    if remark is :decided_claim(item) { saved.set(sources[at], Request { claims: [item.number] }) }
  }

  current.with_decisions(saved)
}

fn Script.seen_at(self, second: Int) -> List<Item> {
  var seen = List<Item>()
  for at, held in @shown {
    if held is some(item) and 20 * at <= second < 20 * (at + 1) + 15 { seen.push_unique(item) }
  }

  seen
}

fn Remark.seeing(self, seen: [Item]) -> Remark {
  match self {
    :vague_claim if seen.size == 1 => :claims(seen[0])
    :bare_number(item) if seen.has(item) => :claims(item)
    else => self
  }
}

pub fn Script.notebook(self) -> Notebook {
  var entries = Item.all.map(item => Entry { item, pieces: @pieces[Int(item)] })
  var asking = Set<Person>()
  for at, (who, written) in @remarks() {
    seen = @seen_at(5 * at)
    remark = written.seeing(seen)
    if @seller == who and remark is not :decided_claim(_) { continue }
    if remark is not :chat { asking.add(who) }

    for edit entry in entries {
      match remark {
        :claims(item) | :decided_claim(item) => if item == entry.item {
          entry.line.push_unique(who)
        }
        :cancels(item) => if item == entry.item { entry.cancel(who) }
        :asks_about(item) | :bare_number(item) => if item == entry.item { entry.query(who) }
        :corrects(wrong, item) => if wrong == entry.item or item == entry.item { entry.query(who) }
        // Neither 1 nor 2 is in the stock, so it may also be a slip for any sari.
        :spaced_silk => {
          is_named = entry.item is :silk
          entry.query(who, is_vague: not is_named, may_cancel: is_named)
        }
        :vague_claim | :vague_question => if seen.is_empty() or seen.has(entry.item) {
          entry.query(who, is_vague: seen.is_empty(), may_cancel: not seen.is_empty())
        }
        :unlisted_number => entry.query(who, is_vague: true, may_cancel: false)
        :vague_cancel => if entry.line.has(who) { entry.query(who) }
        :unlisted_refusal => if seen.is_empty() or seen.has(entry.item) or entry.line.has(who) {
          entry.query(who, is_vague: seen.is_empty())
        }
        :chat => {}
      }
    }
  }

  Notebook { entries, asking }
}

fn Entry.cancel(edit self, who: Person) {
  @line.retain(other => other != who)
  for edit query in @queries {
    query.ahead.retain(other => other != who)
    if query.who == who { query.is_withdrawn = true }
  }
}

// A vague remark may be a claim on any sari.
fn Entry.query(edit self, who: Person, is_vague: Bool = false, may_cancel: Bool = true) {
  was_sold_out = @line.size >= @pieces
  @queries.push(Query { who, was_sold_out, ahead: @line, is_vague, may_cancel })
}

fn Entry.is_late(self, query: Query) -> Bool {
  if not query.was_sold_out { return false }
  if query.is_withdrawn { return true }
  if @served().has(query.who) {
    return not query.may_cancel or not query.ahead.has(query.who)
  }

  query.ahead.size >= @pieces
}

pub fn Entry.is_flagged(self) -> Bool { not @queries.is_empty() }

pub fn Entry.mark(self) -> Text {
  if not @is_flagged() { return "" }
  in_time = @queries.filter(query => not @is_late(query))
  if in_time.is_empty() { "+" } else if in_time.all(query => query.is_vague) { "?" } else { "!" }
}

pub fn Entry.served(self) -> [Person] { @line.first_items(@pieces) }

pub fn Entry.unserved(self) -> [Person] { @line[@served().size..] }

pub fn Notebook.bought(self, who: Person) -> List<Item> {
  @entries.filter(entry => entry.served().has(who)).map(entry => entry.item)
}

pub fn Notebook.is_final(self, who: Person) -> Bool {
  @entries
    .filter(entry => entry.line.has(who) or entry.queries.any(query => query.who == who))
    .all(entry => entry.mark() is "" | "+")
}
