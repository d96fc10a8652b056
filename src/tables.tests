import ./model { Person, Script }
import ./samples { sale_of }

fn cells(current: Sale, page: Page) -> List<List<Text>> {
  page.items(current).map(item => row(current, page, item, room: 80).cells)
}

fn count_text(count: Int) -> Text {
  if count == 0 { "" } else { "{count}" }
}

fn first_of(people: [Person]) -> Text {
  if people.first() is some(who) { "{who.name}" } else { "" }
}

fn status_at(place: Int, pieces: Int) -> Text {
  if place < pieces { "gets a piece" } else if place == pieces { "next in line" } else { "waiting" }
}

test "the saris and their queues agree with a notebook" (script: Script) {
  current = script.sale()
  entries = script.notebook().entries
  taken = entries.sum(entry => entry.served().size)
  expect title(current, :saris, room: 80) == "3 saris · {taken.with_noun("piece", "pieces")} taken"
  expect (warning(current, :saris) is not none) == entries.any(entry => entry.is_flagged())

  rows = cells(current, :saris)
  expect rows.size == entries.size
  for id, entry in entries {
    expect rows[id][0] == "{entry.item.number}" and rows[id][1] == entry.mark()
    expect rows[id][2..] == [
      "{entry.served().size} of {entry.pieces}",
      count_text(entry.unserved().size),
      "{entry.item.name}",
      first_of(entry.served()),
      first_of(entry.unserved()),
    ]

    pieces = entry.pieces.with_noun("piece", "pieces")
    expect title(current, :queue(id), room: 80)
      == "Sari {entry.item.number} · {pieces} at {entry.item.price.with_commas()} · {entry.item.name}"

    count = entry.queries.size.with_noun("unclear comment", "unclear comments")
    expect warning(current, :queue(id)) == match entry.mark() {
      "" => none
      "+" => "Flagged: {count} might change the waiting list."
      else => "Flagged: {count} might change this queue."
    }

    queue = cells(current, :queue(id))
    for place, who in entry.line {
      expect queue[place][..3] == ["{place + 1}", status_at(place, entry.pieces), "{who.name}"]
    }

    for other in queue[entry.line.size..] {
      expect other[0] == "" and other[1] is "repeat" | "was canceled" | "cancels" | "unclear"
    }
  }
}

test "the buyers and their bundles agree with a notebook" (script: Script) {
  current = script.sale()
  notebook = script.notebook()
  people = Person.all.filter(who => notebook.asking.has(who))
  rows = cells(current, :buyers)
  expect rows.size == people.size

  for at, who in people {
    served = notebook.entries.filter(entry => entry.served().has(who))
    unserved = notebook.entries.filter(entry => entry.unserved().has(who))
    expect rows[at] == [
      "{served.size}",
      count_text(unserved.size),
      served.sum(entry => entry.item.price).with_commas(),
      "{who.name}",
      served.map(entry => "{entry.item.number}").join(", "),
    ]

    bundle = Page.buyers.items(current)[at].page()
    expect (warning(current, bundle) is none) == notebook.is_final(who)

    placed = cells(current, bundle).filter(each => not each[1].is_empty())
    expect placed.size == served.size + unserved.size
    for index, entry in served + unserved {
      place = entry.line.find(who) else panic("she's in line")
      expect placed[index][..4] == [
        "{entry.item.number}",
        "{place + 1}",
        status_at(place, entry.pieces),
        entry.item.price.with_commas(),
      ]
    }
  }
}

fn first_marks(lines: [Str]) -> Text {
  cells(sale_of(lines), :saris)[..3].map(each => each[1].pad_end(1, '-')).join("")
}

// The marks beside saris 1, 2 and 3
test first_marks {
  ["Rina,1 nibo"]                       => "---"
  ["Rina,21"]                           => "???"
  ["Rina,2 ta nibo"]                    => "?!?"
  ["Rina,1 nibo", "Rina,cancel"]        => "!--"
  ["Rina,1 nibo", "Mita,1?"]            => "+--"
  ["Rina,1 nibo", "Mita,21"]            => "+??"
  ["Mita,21", "Rina,1 nibo", "Mita,1?"] => "???"
  ["Mita,1?", "Rina,1 nibo", "Mita,21"] => "!??"
}

test "a repeat is labeled as one" {
  expect cells(sale_of(["Rina,1 nibo", "Rina,book 1"]), :queue(0))[1]
    == ["", "repeat", "Rina", "book 1"]
}
