// A sale as a seller would keep it in a notebook, for other tests to compare with. It's written
// from SPEC.md and NOTES.md, and mustn't use the program's own rules.
import ./decisions { Decisions }
import ./meaning { Request }
import ./sale { Sale }
import ./samples { sale_from }

pub type Person = dipa | mita | rina | shila | tania

pub table Item | number: Int | written: Str | price: Int {
  cotton       | 3           | "৩"          | 950
  silk         | 12          | "12"         | 3200
  katan        | 10234       | "১০২৩৪"      | 125000
}

pub type Remark =
  | claims(Item)
  | cancels(Item)
  | asks_about(Item)
  | decided_claim(Item)
  | vague_claim
  | vague_cancel
  | unlisted_number
  | chat

pub type Pieces = Int where 0 <= it <= 3

// With a rush, everybody first claims everything, so that the waiting lists are long.
pub data Script {
  pieces: [Pieces; 3],
  has_rush: Bool,
  later: List<(Person, Remark)>,
  seller: Person?,
}

pub data Entry { item: Item, pieces: Pieces, line: List<Person> = [], is_flagged: Bool = false }

pub data Notebook { entries: List<Entry>, asking: Set<Person>, unclear: Set<Person> }

fn Script.remarks(self) -> List<(Person, Remark)> {
  var all = List<(Person, Remark)>()
  if @has_rush {
    for who in Person.all.reversed() {
      for item in Item.all { all.push((who, :claims(item))) }
    }
  }

  all + @later
}

fn Remark.wording(self) -> Text {
  match self {
    :claims(item) => "apu {item.written} nibo"
    :cancels(item) => "{item.written} nibo na"
    :asks_about(item) => "{item.written} nibo?"
    :decided_claim(_) | :vague_claim => "eta nibo"
    :vague_cancel => "cancel"
    :unlisted_number => "21"
    :chat => "khub sundor"
  }
}

// What the program makes of the script, from files that have the newest comment first.
pub fn Script.sale(self) -> Sale {
  var stock_file = "number,name,pieces,price\n", rows = List<Text>()
  for item in Item.all.reversed() {
    stock_file.add("{item.number},{item.name},{@pieces[Int(item)]},{item.price}\n")
  }

  for at, (who, remark) in @remarks() {
    rows.push("{at / 60}:{(at % 60).zero_pad(2)},{who.name},{remark.wording()}\n")
  }

  sellers = if @seller is some(who) { "seller: {who.name}" } else { "" }
  current = sale_from(stock_file, "time,name,comment\n" + rows.reversed().join(""), sellers)
  sources = decisions.sources(current.thread)
  var saved = Decisions {}
  for at, (_, remark) in @remarks() {
    if remark is :decided_claim(item) { saved.set(sources[at], Request { claims: [item.number] }) }
  }

  current.with_decisions(saved)
}

pub fn Script.notebook(self) -> Notebook {
  var entries = Item.all.map(item => Entry { item, pieces: @pieces[Int(item)] })
  var asking = Set<Person>(), unclear = Set<Person>()
  for (who, remark) in @remarks() {
    if @seller == who and remark is not :decided_claim(_) { continue }
    if remark is not :chat { asking.add(who) }
    if remark is :asks_about(_) | :vague_claim | :vague_cancel | :unlisted_number {
      unclear.add(who)
    }

    for edit entry in entries {
      match remark {
        :claims(item) | :decided_claim(item) => if item == entry.item {
          entry.line.push_unique(who)
        }
        :cancels(item) => if item == entry.item { entry.line.retain(other => other != who) }
        :asks_about(item) => if item == entry.item { entry.is_flagged = true }
        :vague_claim | :unlisted_number => entry.is_flagged = true
        :vague_cancel => if entry.line.has(who) { entry.is_flagged = true }
        :chat => {}
      }
    }
  }

  Notebook { entries, asking, unclear }
}

pub fn Entry.served(self) -> [Person] { @line.first_items(@pieces) }

pub fn Entry.unserved(self) -> [Person] { @line[@served().size..] }

pub fn Notebook.bought(self, who: Person) -> List<Item> {
  @entries.filter(entry => entry.served().has(who)).map(entry => entry.item)
}

pub fn Notebook.is_final(self, who: Person) -> Bool {
  not @unclear.has(who) and not @entries.any(entry => entry.is_flagged and entry.line.has(who))
}
