// What each page shows, and how the seller gets from one to another.
import ./sale { Sale }
import ./samples { sale_from, sale_of, sample_sale }
import ./screens {
  Screen, disk_with_folder, down, end, enter, escape, lines_after, right, sample_after, squeezed,
}

with Fs, Disk, FileInfo, FileControl = disk_with_folder()

test "the first page says who was first for each sari, and who is next" {
  lines = sample_after([])
  expect lines.has("4 2 of 2 1 Black half silk Tania Islam Rina Das")
  expect lines.has("5 0 of 1 Yellow Monipuri")
}

// Each of 25 buyers takes a piece of both wide saris, which come after `narrow` others.
fn wide_sale(narrow: Size) -> Sale {
  var saris = "number,name,pieces,price\n", claims = "name,comment\n"
  for number in 1..=narrow { saris.add("{number},Cotton,1,900\n") }
  saris.add("10234,Katan,25,1234567.50\n10235,Silk,1200,98765432\n")
  for buyer in 10..35 { claims.add("B{buyer},10234 10235 nibo\n") }
  sale_from(saris, claims)
}

test "wide numbers are shown whole" {
  expect lines_after(wide_sale(0), [])[3..5]
    == ["10234 25 of 25 Katan B10", "10235 25 of 1200 Silk B10"]
  expect lines_after(wide_sale(0), [right])[3] == "2 99,999,999.50 B10 10234, 10235"
  expect lines_after(wide_sale(0), [right, enter])[3..5] == [
    "10234 1 gets a piece 1,234,567.50 Katan 10234 10235 nibo",
    "10235 1 gets a piece 98,765,432 Silk 10234 10235 nibo",
  ]
}

test "wide numbers are whole in the first frame that scrolls to them" {
  var screen = Screen.new(wide_sale(50))
  _ = screen.render()
  screen.session.send_keys(end)
  lines = screen.lines()
  expect lines.has("10234 25 of 25 Katan B10") and lines.has("10235 25 of 1200 Silk B10")
}

test "a long name can't push a bundle's total off the screen" {
  lines = lines_after(sale_of(["{"Nusrat ".repeat(12)},1 12 nibo"]), [right, enter])
  expect lines[1].contains("2 pieces · total 11,000 · Nusrat")
}

test "a queue shows its line, and then what no longer counts" {
  expect sample_after([enter])[3..8] == [
    "1 gets a piece মিতা রায় আপু ১ নম্বরটা নিবো",
    "2 next in line Rina Das sold 1",
    "was canceled Nusrat Jahan 1 nibo",
    "was canceled Nusrat Jahan 1 nibo apu please",
    "cancels Nusrat Jahan sorry apu 1 nibo na",
  ]
}

test "a claim leads to its original comment" {
  lines = sample_after([enter, down, enter])
  expect lines[1].contains("Line 6 of comments.csv")
  expect lines[2..7] == ["1:09 Rina Das", "sold 1", "", "How it counts", "Sari 1: next in line"]
}

test "a long comment is shown whole, with its own line breaks" {
  long = "apu ".repeat(30)
  expect lines_after(sale_of(["Rina,\"{long}\n১২ নিব\""]), ["12", enter, enter])[2..6]
    == ["Rina", "apu ".repeat(19).trim(), "apu ".repeat(11).trim(), "১২ নিব"]
}

test "a comment leads to its own buyer, and is shown among its neighbors" {
  keys: List<Str> = [right, right, down, enter]
  lines = sample_after(keys)
  at = lines.find("› 15:40 Lamia Khan: 15 chai na") else panic("it's pointed at")
  expect lines[at - 1] == "15:12 Dipa Sen: 15 booked"
    and lines[at + 1] == "16:05 Shila Akter: cancel 2"
  expect sample_after(keys + ["b"])[1].contains("total 0 · Lamia Khan")
}

test "buyers are listed by name, without those who only chatted" {
  lines = lines_after(sale_of(["rina,1 ar 2 nibo", "Dipa,hello", "Mita,1 nibo"]), [right])
  expect lines[3..6] == ["0 1 0 Mita", "2 5,750 rina 1, 2", ""]
}

test "a queue leads to a buyer's bundle, and that leads to comments and other queues" {
  lines = sample_after([enter, down, "b"])
  expect lines[1].contains("1 piece · total 1,250 · Rina Das")
  expect lines[3..5] == [
    "2 1 gets a piece 1,250 Blue Tangail cotton ২ নিব",
    "1 2 next in line 4,500 Red Dhakai jamdani sold 1",
  ]
  expect sample_after([enter, down, "b", enter])[2..4] == ["3:22 Rina Das", "২ নিব"]
  expect sample_after([enter, down, "b", "s"])[1].contains("Sari 2 ·")
}

test "a bundle still shows what was canceled" {
  lines = lines_after(sale_of(["Rina,5 nibo", "Rina,5 cancel"]), [right, enter])
  expect lines[3..5]
    == ["5 was canceled 2,100 Yellow Monipuri 5 nibo", "5 cancels 2,100 Yellow Monipuri 5 cancel"]
}

test "every comment is listed with how it was read" {
  lines =
    lines_after(sale_of(["Rina,hello", "Mita,2 1 nibo", "Mita,2 cancel"]), [right, right, right])
  expect lines[3..6] == ["chat Rina hello", "claims 1, 2 Mita 2 1 nibo", "cancels 2 Mita 2 cancel"]
}

test "Esc goes back to the row that was open" {
  var screen = Screen.new(sample_sale())
  screen.press([down, down, down, enter, enter, escape, escape, escape])
  expect squeezed(ui.highlighted_text(screen.render())).starts_with("Saris 4 2 of 2")
}

test "each page of an empty sale says that it's empty" {
  (page, text) = each(
    (0, "The stock list is empty."),
    (1, "Nobody has asked for a sari."),
    (2, "Nothing is set aside."),
    (3, "There are no comments."),
  )

  empty = sale_from("number,name,pieces,price\n", "time,name,comment\n")
  expect lines_after(empty, [right.repeat(page)])[2] == text
}

test "a comment can't send codes to the terminal" {
  lines = lines_after(sale_of(["Ri\x1b[2Jna,1 \x07nibo"]), [enter, enter])
  expect lines[2..4] == ["Ri?[2Jna", "1 ?nibo"]
}

test "no keys or clicks break a screen of any size" (columns: u8, rows: u8, choices: List<u8>) {
  var screen = Screen.new(sample_sale(), size: (Int(columns), Int(rows % 40)))
  _ = screen.render()
  for choice in choices.first_items(30) {
    events = screen.session.active_events()
    screen.session.send_event(events[choice % events.size])
    _ = screen.render()
    expect screen.state.here.items.value.is_empty() or screen.state.selected_item() is not none
  }
}
