import ./sheet { Mistake }

test "comments are put in order of time, and keep their own text and line" {
  thread = parse("time,name,comment\n0:20,Rina,\" ১২ নিব,\nআপু \"\n0:05,Mita,hello\n0:30,Rina,\n")
  expect thread.buyers.map(buyer => buyer.name) == ["Mita", "Rina"]
  expect thread.comments == [
    Comment { buyer: 0, time: "0:05", text: "hello", line: 4 },
    Comment { buyer: 1, time: "0:20", text: " ১২ নিব,\nআপু ", line: 2 },
    Comment { buyer: 1, time: "0:30", text: "", line: 5 },
  ]
}

test "with no times, the file's order counts" {
  expect parse("name,comment\nB,first\nA,second\n").comments.map(each => each.text)
    == ["first", "second"]
}

test "a time with an offset can't be compared with one that has none" {
  expect parse(
    "time,name,comment\n2027-01-08 21:04:07,A,hi\n2027-01-08T15:04:08Z,B,hi\n"
  ) fails Mistake { line: 3, .. }
}

test "every comment is kept, just as it was written" (written: List<(Bool, Text)>) {
  rows = written.map(((is_rina, text)) => {
    "{if is_rina { "Rina" } else { "Mita" }},\"{text.replace("\"", "\"\"")}\"\n"
  })

  thread = parse("name,comment\n" + rows.join(""))
  expect thread.comments.map(each => (thread.buyers[each.buyer].name == "Rina", each.text))
    == written
}

test "a comment with no author or no usable time is refused with its line" {
  row = each("0:09,2,,hi", "0:09,,Mita,hi", ",2,Mita,hi", "2027-01-08 21:04:07,2,Mita,hi")
  expect parse("time,buyer_id,name,comment\n0:05,1,Rina,hi\n{row}\n") fails Mistake { line: 3, .. }
}

expect parse("time,name,comment\n") == Thread { buyers: [], comments: [] }

test "a pinned comment doesn't change who was first in a newest-first export" {
  rows = "0:01,Shop,Welcome\n0:09,Dipa,hi\n0:05,Mita,1 nibo\n0:05,Rina,1 nibo\n0:02,Tania,hi\n"
  expect parse("time,name,comment\n{rows}").buyers.map(buyer => buyer.name)
    == ["Shop", "Tania", "Rina", "Mita", "Dipa"]
}

expect parse("name,comment\nMita,\"\t\n\ta\"\nMita,\"\t\n\ta\"\n").comments.size == 2
