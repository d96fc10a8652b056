fn first_phrase(list: Str, text: Str) -> (Role, Size)? {
  parse(list).phrase_at(tokens.split(text), has_number: false)
}

test "the longest phrase wins, whatever its case" {
  list = "\u{feff}# Mine\nClaim: Nibo, ✅,\n\ncancel: nibo na\nclaim: নিব\n"
  expect first_phrase(list, "NIBO 12") == (:claiming, 1)
  expect first_phrase(list, "nibo  na 12") == (:canceling, 2)
  expect first_phrase(list, "✅") == (:claiming, 1) and first_phrase(list, "নিব") == (:claiming, 1)
  expect first_phrase(list, "nibona") is none and first_phrase(list, "12 nibo") is none
}

test "the seller's lists come before the usual fillers" {
  expect first_phrase("claim: nibo", "sorry") == (:filler, 1)
  expect first_phrase("claim: nibo\ncancel: sorry", "sorry") == (:canceling, 1)
}

test "a word can't both claim and cancel" {
  expect parse("claim: done\ncancel: bad, DONE") fails Mistake {
    line: 2,
    message: "\"DONE\" is already listed under claim",
  }
}

test "a word for this one is polite, unless the comment has a number" {
  vocabulary = parse("claim: nibo\nThis: eta, ei ta, sari")
  (text, length) = each(("ETA nibo", 1), ("ei ta", 2), ("sari", 1))
  expect vocabulary.phrase_at(tokens.split(text), has_number: false) == (:filler, length)
  expect vocabulary.phrase_at(tokens.split(text), has_number: true) is none
}

expect parse("claim: nibo\nignore: eta\nthis: eta") fails Mistake { line: 3, .. }
expect parse("claim: nibo\nbook, sold") fails Mistake { line: 2, .. }
expect parse("claim: nibo\nbuy: sold") fails Mistake { line: 2, .. }
expect parse("claim: +1") fails Mistake { line: 1, .. }
expect parse("cancel: bad") fails Mistake { line: 1, .. }
expect parse("claim: nibo\ncancel: cancel").spelled_size("canceled", :canceling) == 6
expect parse("claim: nibo\ncancel: cancel").spelled_size("canceled", :claiming) == 0

table Gap   | text: Str  | ends_line: Bool {
  lf        | "\n"       | true
  cr_lf     | "\r\n"     | true
  cr        | "\r"       | true
  separator | "\u{2028}" | true
  comma     | ","        | false
  space     | " "        | false
  semicolon | ";\t"      | false
  paragraph | "\u{2029}" | false
}

// Each list has a word of its own.
test "a word only ever has the role that it was written under, however the lists are parted" (
  lists: List<(Gap, Heading)>,
) {
  colon = each(":", " : ")
  is_upper = each(false, true)
  var text = "# claim: and cancel: are lists{each("\n", "\r", "\u{2028}")}claim: nibo"
  var line = 2, first_shared: Int? = none
  for at, (gap, heading) in lists.first_items(6) {
    label = heading.label
    text.add(
      "{gap.text}{if is_upper { label.upper_ascii() } else { Text(label) }}{colon}z{"z".repeat(at)}"
    )
    if gap.ends_line { line += 1 } else { first_shared = first_shared else line }
  }

  if first_shared is some(shared) {
    expect parse(text) fails Mistake { line: found, .. } and found == shared
    return
  }

  vocabulary = parse(text)
  for at, (_, heading) in lists.first_items(6) {
    word = "z{"z".repeat(at)}"
    expect vocabulary.roles.get(tokens.split(word)) == heading.role
    expect vocabulary.sellers.has(word) == (heading.label == "seller")
  }
}

test "a colon may follow any other word" {
  name = each("Sari Ghor: Dhaka", "Bestseller: Dhaka", "Seller of saris: Moni")
  expect parse("claim: nibo\nseller: {name}").sellers == [name]
}
