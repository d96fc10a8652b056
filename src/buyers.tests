import ./comments { parse }
import ./sheet { Mistake }

test "a name's case and spacing don't make another buyer" {
  expect parse("name,comment\nRina Das,a\n RINA  das ,b\n").buyers
    == [Buyer { key: "rina das", name: "Rina Das", other_names: Set.of(["RINA das"]) }]
}

test "a buyer_id tells namesakes apart, and follows a change of name" {
  thread = parse("buyer_id,name,comment\n7,Rina,a\n8,rina,b\n9,Mita,c\n7,Rina Das,d\n")
  expect thread.buyers.map(buyer => buyer.full_name()) == ["Rina (7)", "rina (8)", "Mita"]
  expect thread.comments.map(each => each.buyer) == [0, 1, 2, 0]
}

test "a buyer_id is compared exactly, apart from the spaces around it" {
  thread = parse("time,buyer_id,name,comment\n 0:01 ,aB,Rina,a\n0:02,Ab,Rina,b\n0:03, aB ,Rina,c\n")
  expect thread.comments.map(each => each.buyer) == [0, 1, 0]
}

test "names that look the same are one buyer, or are shown with their ids" {
  unseen = each("\u{200b}", "\u{200c}", "\u{200d}", "\u{200f}", "\u{202c}", "\u{2069}", "\u{feff}")
  name = each("Rina Das", "মিতা রায়")
  var letters = name.char_list().map(char => "{char}")
  letters.insert(each(0..=letters.size), unseen)
  alike = each(letters.join(""), "{unseen} {name}", name.replace(" ", " {unseen} "))

  expect parse("name,comment\n{name},a\n{alike},b\n").buyers.size == 1
  expect parse("buyer_id,name,comment\n7,{name},a\n8,{alike},b\n").buyers[0].full_name()
    == "{name} (7)"
}

// Saved decisions are filed under this key, so it keeps the name's invisible characters.
expect parse("name,comment\nRi\u{200c}na,a\n").buyers[0].key == "ri\u{200c}na"

test "a name is shown with its id just when somebody else has it, however many do" (
  names: List<u8>,
) {
  written = names.map(name => "N{name % 3}")
  rows = List.filled_by(written.size, id => "{id},{written[id]},hi\n")
  for id, buyer in parse("buyer_id,name,comment\n" + rows.join("")).buyers {
    is_shared = written[..id].has(written[id]) or written[id + 1..].has(written[id])
    expect buyer.full_name() == if is_shared { "{written[id]} ({id})" } else { written[id] }
  }
}

test "an id that only looks a little like a rounded one is accepted" {
  id = each(
    "12e34",
    "E+14",
    ".E+14",
    "1E+",
    "1E-14",
    "1.5",
    "a1E+14",
    "1E+14a",
    "1.2.3E+4",
    "1E+1.4",
  )
  expect parse("buyer_id,name,comment\n{id},Rina,hi\n").buyers[0].key == id
}

type Decimals = Int where 0 <= it <= 10

// Everybody has a long id of her own. A spreadsheet has cut some of them down to a few digits.
test "strangers never become one buyer when a spreadsheet rounds their ids" (
  are_rounded: List<Bool>,
  decimals: Decimals,
) {
  (point, exponent) = (each(".", ","), each("E+14", "e+014", "E+১৪"))
  is_newest_first = each(false, true)
  var file = "time,buyer_id,name,comment\n"
  for at, is_rounded in are_rounded {
    id = "{100012345670000 + at}"
    fraction = if decimals == 0 { "" } else { "{point}{id[1..1 + decimals]}" }
    written = if is_rounded { " {id[..1]}{fraction}{exponent}" } else { id }
    minute = if is_newest_first { are_rounded.size - at } else { at }
    file.add("{minute}:00,\"{written}\",Buyer {at},12 nibo\n")
  }

  if are_rounded.find(true) is some(first) {
    expect parse(file) fails Mistake { line, .. } and line == first + 2
  } else {
    expect parse(file).buyers.size == are_rounded.size
  }
}
