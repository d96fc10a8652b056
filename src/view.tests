// What each page shows, and how the seller gets from one to another.
import io
import ./order
import ./sale { Sale }
import ./samples { sale_from, sale_of, sample_sale, timed_sale, with_comments }
import ./screens {
  Screen, disk_with_folder, down, end, enter, escape, home, left, lines_after, page_down, page_up,
  right, sale_after, sample_after, squeezed, up,
}

with Fs, Disk, FileInfo, FileControl = disk_with_folder()

test "the first page says who was first for each sari, and who is next" {
  lines = sample_after([])
  expect lines.has("4 2 of 2 1 Black half silk Tania Islam Rina Das")
  expect lines.has("5 0 of 1 Yellow Monipuri")
}

// Each of 25 buyers takes a piece of both wide saris, which come after `narrow` others.
fn wide_sale(narrow: Size) -> Sale {
  var saris = "number,name,pieces,price\n", claims = "name,comment\n"
  for number in 1..=narrow { saris.add("{number},Cotton,1,900\n") }
  saris.add("10234,Katan,25,1234567.50\n10235,Silk,1200,98765432\n")
  for buyer in 10..35 { claims.add("B{buyer},10234 10235 nibo\n") }
  sale_from(saris, claims)
}

test "wide numbers are shown whole" {
  expect lines_after(wide_sale(0), [])[3..5]
    == ["10234 25 of 25 Katan B10", "10235 25 of 1200 Silk B10"]
  expect lines_after(wide_sale(0), [right])[3] == "2 99,999,999.50 B10 10234, 10235"
  expect lines_after(wide_sale(0), [right, enter])[3..5] == [
    "10234 1 gets a piece 1,234,567.50 Katan 10234 10235 nibo",
    "10235 1 gets a piece 98,765,432 Silk 10234 10235 nibo",
  ]
}

test "wide numbers are whole in the first frame that scrolls to them" {
  var screen = Screen.new(wide_sale(50))
  _ = screen.render()
  screen.session.send_keys(end)
  lines = screen.lines()
  expect lines.has("10234 25 of 25 Katan B10") and lines.has("10235 25 of 1200 Silk B10")
}

test "a long name can't push a bundle's total off the screen" {
  lines = lines_after(sale_of(["{"Nusrat ".repeat(12)},1 12 nibo"]), [right, enter])
  expect lines[1].contains("2 pieces · total 11,000 · Nusrat")
}

test "a queue shows its line, and then what no longer counts" {
  expect sample_after([enter])[3..8] == [
    "1 gets a piece মিতা রায় আপু ১ নম্বরটা নিবো",
    "2 next in line Rina Das sold 1",
    "was canceled Nusrat Jahan 1 nibo",
    "was canceled Nusrat Jahan 1 nibo apu please",
    "cancels Nusrat Jahan sorry apu 1 nibo na",
  ]
}

test "a claim leads to its original comment" {
  lines = sample_after([enter, down, enter])
  expect lines[1].contains("Line 6 of comments.csv")
  expect lines[2..7] == ["1:09 Rina Das", "sold 1", "", "How it counts", "Sari 1: next in line"]
}

test "a long comment is shown whole, with its own line breaks" {
  long = "apu ".repeat(30)
  expect lines_after(sale_of(["Rina,\"{long}\n১২ নিব\""]), ["12", enter, enter])[2..6]
    == ["Rina", "apu ".repeat(19).trim(), "apu ".repeat(11).trim(), "১২ নিব"]
}

test "a comment leads to its own buyer, and is shown among its neighbors" {
  keys: List<Str> = [right, right, down, enter]
  lines = sample_after(keys)
  at = lines.find("› 15:40 Lamia Khan: 15 chai na") else panic("it's pointed at")
  expect lines[at - 1] == "15:12 Dipa Sen: 15 booked"
    and lines[at + 1] == "16:05 Shila Akter: cancel 2"
  expect sample_after(keys + ["b"])[1].contains("total 0 · Lamia Khan")
}

test "buyers are listed by name, without those who only chatted" {
  lines = lines_after(sale_of(["rina,1 ar 2 nibo", "Dipa,hello", "Mita,1 nibo"]), [right])
  expect lines[3..6] == ["0 1 0 Mita", "2 5,750 rina 1, 2", ""]
}

test "a queue leads to a buyer's bundle, and that leads to comments and other queues" {
  lines = sample_after([enter, down, "b"])
  expect lines[1].contains("1 piece · total 1,250 · Rina Das")
  expect lines[3..5] == [
    "2 1 gets a piece 1,250 Blue Tangail cotton ২ নিব",
    "1 2 next in line 4,500 Red Dhakai jamdani sold 1",
  ]
  expect sample_after([enter, down, "b", enter])[2..4] == ["3:22 Rina Das", "২ নিব"]
  expect sample_after([enter, down, "b", "s"])[1].contains("Sari 2 ·")
}

test "a bundle still shows what was canceled" {
  lines = lines_after(sale_of(["Rina,5 nibo", "Rina,5 cancel"]), [right, enter])
  expect lines[3..5]
    == ["5 was canceled 2,100 Yellow Monipuri 5 nibo", "5 cancels 2,100 Yellow Monipuri 5 cancel"]
}

test "every comment is listed with how it was read" {
  lines =
    lines_after(sale_of(["Rina,hello", "Mita,2 1 nibo", "Mita,2 cancel"]), [right, right, right])
  expect lines[3..6] == ["chat Rina hello", "claims 1, 2 Mita 2 1 nibo", "cancels 2 Mita 2 cancel"]
}

fn unsure_sale() -> Sale { sale_of(["Rina,1 nibo?", "Mita,1 nibo", "Mita,cancel"]) }

test "deciding on a claim puts it in its own place, and undoing takes it out" {
  claimed: List<Str> = [enter, down, "c", enter]
  expect lines_after(unsure_sale(), claimed)[3..5]
    == ["1 gets a piece Rina 1 nibo?", "2 next in line Mita 1 nibo"]
  expect lines_after(unsure_sale(), claimed + [up, "u"])[3..5]
    == ["1 gets a piece Mita 1 nibo", "unclear Rina 1 nibo?"]
}

test "when every unclear comment is decided, the flags go" {
  keys: List<Str> = [right, right, "n", enter, "x", "১", enter]
  expect lines_after(unsure_sale(), keys).has("Nothing is set aside.")
  expect lines_after(unsure_sale(), keys + [right])[3..6]
    == ["you: chat Rina 1 nibo?", "claims 1 Mita 1 nibo", "you: cancels 1 Mita cancel"]
  expect lines_after(unsure_sale(), keys + [left, left])[3] == "1 0 of 1 Red Dhakai jamdani"
}

test "a page that's behind a decision is up to date when it comes back" {
  expect lines_after(unsure_sale(), [enter, enter, "n", enter, escape])[3..5]
    == ["unclear Rina 1 nibo?", ""]
}

test "a decision that can't be saved changes nothing" {
  Fs.free_bytes = 0
  keys: List<Str> = [enter, down, "c", enter]
  expect lines_after(unsure_sale(), keys).any(line => line.contains("Not saved: "))
  expect lines_after(unsure_sale(), keys + [escape]) == lines_after(unsure_sale(), [enter, down])
}

test "a long comment doesn't hide that its decision wasn't saved" {
  Fs.free_bytes = 0
  lines = lines_after(sale_of(["Rina,{"hmm ".repeat(400)}1 nibo"]), [right, right, "c", enter])
  expect lines.any(line => line.contains("Not saved: "))
}

test "a decision's fields, error and keys are in sight beside any comment" (length: u8) {
  current = sale_of(["Rina,1 nibo{" hmm".repeat(4 * Int(length))}?"])
  screen = lines_after(current, [right, right, each("c", "x"), "9", enter]).join("\n")
  for text in ["Claims:", "Cancels:", "isn't a number in the stock", "escape close"] {
    expect screen.contains(text)
  }
}

test "an undo that can't be saved changes nothing, and says so" {
  var state = App.new("sale", unsure_sale())
  state.begin_draft(0, :claiming)
  state.save_draft()

  Fs.free_bytes = 0
  state.undo_decision(0)
  expect state.notice is some(notice)
    and notice.is_error
    and notice.text.starts_with("Not undone: Rina's comment")
  expect state.sale.decided.has(0)
}

test "a decision that's refused says why, and saves nothing" {
  lines = lines_after(unsure_sale(), [enter, down, "c", "9", enter])
  expect lines.any(line => line.contains("\"19\" isn't a number in the stock."))
  expect not io.exists("sale/decisions.json")
}

test "a comment can be decided to cancel one sari and claim another" {
  keys: List<Str> = [right, right, "n", "2", "\t", "1", enter]
  current = sale_of(["Rina,1 nibo", "Rina,1 cancel 2 nibo"])
  expect lines_after(current, keys + [right])[4].starts_with("you: claims 2 and cancels 1 Rina")
  expect lines_after(current, keys + [left])[3] == "1 1,250 Rina 2"
}

test "a sari's number and Enter opens its queue, in either script" {
  expect sample_after([each("12", "১২", "012", "17\x7f2"), enter])[1].contains("Sari 12 ·")
  expect sample_after(["1", enter])[1].contains("Sari 1 ·")
  expect sample_after(["1", enter, escape, "4", enter])[1].contains("Sari 4 ·")
}

test "letters go into a search until an arrow ends it, and Esc clears it" {
  expect sample_after([right, "/DIPA"])[3..5] == ["3 4,050 Dipa Sen 2, 4, 15", ""]
  expect sample_after([right, "/মিতা", down, "p"]).has("Order for মিতা রায়")
  expect sample_after([right, "/qq"]).has("Nothing matches.")
  expect sample_after([right, "/qq", escape]) == sample_after([right])
  expect sample_after([enter, "/rina", down, escape]) == sample_after([enter])
}

test "a number in keycaps can be found" {
  expect sample_after([right, right, right, "12"]).any(line => line.contains("Shila Akter"))
}

test "Esc goes back to the row that was open" {
  var screen = Screen.new(sample_sale())
  screen.press([down, down, down, enter, enter, escape, escape, escape])
  expect squeezed(ui.highlighted_text(screen.render())).starts_with("Saris 4 2 of 2")
}

test "a comment can't send codes to the terminal" {
  lines = lines_after(sale_of(["Ri\x1b[2Jna,1 \x07nibo"]), [enter, enter])
  expect lines[2..4] == ["Ri?[2Jna", "1 ?nibo"]
}

test "no keys or clicks break a screen of any size" (columns: u8, rows: u8, choices: List<u8>) {
  var screen = Screen.new(sample_sale(), size: (Int(columns), Int(rows % 40)))
  _ = screen.render()
  for choice in choices.first_items(30) {
    events = screen.session.active_events()
    screen.session.send_event(events[choice % events.size])
    _ = screen.render()
    expect screen.state.here.items.value.is_empty() or screen.state.selected_item() is not none
  }
}

test "the seller's comment only counts while she has decided that it does" {
  current =
    with_comments("buyer_id,name,comment\n900,Mita,15 booked\n7,Mita,15 nibo", "seller: 900")
  expect lines_after(current, []).has("15 1 of 4 Indigo batik cotton Mita (7)")
  expect lines_after(current, [right, right, right])[3] == "seller Mita (900) 15 booked"

  decided: List<Str> = [right, right, right, "c", "15", enter]
  expect lines_after(current, decided + [left, left, left])
    .has("15 2 of 4 Indigo batik cotton Mita (900)")
  expect lines_after(current, decided + ["u", left, left, left])
    .has("15 1 of 4 Indigo batik cotton Mita (7)")
}

test "the decision box doesn't guess among an unclear comment's saris" {
  current = sale_of([each("Rina,12 cancel 15 nibo", "Rina,12 nibo 2 ta")])
  lines = lines_after(current, [right, right, each("c", "x"), enter])
  for text in ["Claims: nothing", "Cancels: nothing", "Type the sari's number."] {
    expect lines.has(text)
  }

  expect not io.exists("sale/decisions.json")
}

test "the decision box suggests an unclear comment's only sari, and all of a clear one's" {
  expect lines_after(sale_of(["Rina,12 nibo?"]), [right, right, "c"]).has("Claims: 12")
  expect lines_after(sale_of(["Rina,\"4, 7 book\""]), [right, right, right, "x"])
    .has("Cancels: 4, 7")
}

// The comments that have a decision after these keys, and any notice of an undo.
fn decided_after(lines: [Str], keys: [Str]) -> (List<Text>, Text) {
  io.remove("sale/decisions.json")
  current = sale_after(sale_of(lines), keys)
  decided = current.decided.keys().sorted().map(comment => current.comment(comment).text)

  io.remove("sale/decisions.json")
  notice = lines_after(sale_of(lines), keys).first_where(line => line.contains("by its words"))
  (decided, notice else "")
}

fn undone_for(name: Str) -> Text { "{name}'s comment is read by its words again." }

const two_questions: List<Str> = ["Rina,12?", "Dipa,12 nibo?"]
const claim_and_go_down: List<Str> = ["12", enter, "c", enter, down]

test "u takes back the last decision, though another buyer's row is now highlighted" {
  neither: List<Str> = each(
    ["n", enter],
    ["n", enter, left],  // There's no page to the left, so this moves nothing.
    [enter, "n", enter, escape],
    [enter, "n", enter, escape, escape],
  )

  keys = claim_and_go_down + neither
  expect decided_after(two_questions, keys + ["u"]) == (["12?"], undone_for("Dipa"))
  expect decided_after(two_questions, keys + ["u", "u"]) == (["12?"], "")
}

test "u is about the highlighted row again after a key that moves, finds or opens" {
  pick: List<Str> = each(
    [home],
    [up],
    [page_up],
    ["/rina", down],
    ["/", escape],
    [enter],
    [enter, escape],
    ["b"],
    [right, right, right],
  )
  expect decided_after(two_questions, claim_and_go_down + ["n", enter] + pick + ["u"])
    == (["12 nibo?"], undone_for("Rina"))
}

test "u does nothing to a row that only a decision has put under the highlight" {
  away: List<Str> = each(["b", escape, escape], [down, escape])
  expect decided_after(two_questions, claim_and_go_down + [enter, "n", enter] + away + ["u"])
    == (["12?", "12 nibo?"], "")
}

test "u takes back the last decision in a bundle, and in a list that's now empty" {
  lines: List<Str> = ["Rina,12?", "Rina,4 nibo?"]
  keys: List<Str> = each(
    [right, enter, "c", enter, down, "n", enter, "u"],
    [right, right, "c", enter, down, "n", enter, "u"],
  )

  undone = sale_after(sale_of(lines), keys)
  expect undone.unclear_comments() == [1]
  expect order.summary(undone, 0).contains("No. 12  6,500")
  expect decided_after(lines, keys) == (["12?"], undone_for("Rina"))
}

table Step  | keys: List<Str> {
  go_up     | [up]
  go_down   | [down]
  go_to_end | [end]
  next_tab  | [right]
  search    | ["/dipa", page_down]
  open      | [enter]
  buyer     | ["b"]
  back      | [escape]
  claims    | ["n", "12", enter]
  neither   | ["n", enter]
  hesitate  | ["n", "12", home, escape]
  undo      | ["u"]
}

test "u only undoes the decision on a comment that was picked or just decided" (steps: List<Step>) {
  set_time_limit(120s)
  current = sale_of(["Rina,12?", "Dipa,12 nibo?", "Rina,4 nibo?", "Dipa,12 nibo", "Mita,nibo"])
  var screen = Screen.new(current, size: (80, 12))
  screen.press(claim_and_go_down)

  // `opened_from` has the comment that she picked on each page that Esc leads back to.
  var meant = screen.state.selected_comment(), opened_from: List<CommentId?> = [none]
  var is_just_decided = false, has_gone_back = false
  for step in steps.first_items(20) + [Step.undo] {
    before = copy screen.state
    highlighted = before.selected_comment()
    if step is :claims | :neither | :hesitate and highlighted is none { continue }
    if step is :search and not before.can_search() { continue }
    screen.press(step.keys)
    state = screen.state

    match step {
      :claims | :neither => (meant, is_just_decided) = (highlighted, true)
      :hesitate => {}
      :open | :buyer if state.trail.size == before.trail.size => {}
      :go_up | :go_down | :go_to_end | :next_tab | :search | :open | :buyer => {
        if step is :open | :buyer { opened_from.push(highlighted) }
        (meant, is_just_decided, has_gone_back) = (state.selected_comment(), false, false)
      }
      :back if state.trail.size < before.trail.size => {
        earlier = opened_from.pop() else panic("she opened this page")
        if not is_just_decided { (meant, has_gone_back) = (earlier, true) }
      }
      // Clearing a search goes to the first row, as opening a page does.
      :back => if not is_just_decided and not before.here.search.is_empty() {
        meant = state.selected_comment()
      }
      :undo => {
        undone = before.sale.decided.keys().filter(comment => not state.sale.decided.has(comment))
        expect undone.all(comment => meant == comment)
        if meant is some(comment) and (is_just_decided or not has_gone_back) {
          expect not state.sale.decided.has(comment)
        }

        if undone is [comment] {
          expect state.notice is some(notice) and notice.text.contains(current.author(comment))
          is_just_decided = true
        }
      }
    }
  }
}

test "a click on another row picks it for u" {
  keys: List<Str> = [right, right, right, "c", enter, down, "n", enter]
  click_on_first_row = "\x1b[<0;10;4M\x1b[<0;10;4m"
  expect decided_after(two_questions, keys + [click_on_first_row, "u"])
    == (["12 nibo?"], undone_for("Rina"))
}

test "printing an order and scrolling it leave u on the last decision" {
  lines: List<Str> = ["Rina,12?", "Rina,4 nibo?"]
  keys: List<Str> = [right, enter, "c", enter, down, "n", enter, "p", down, escape, "u"]
  undone = sale_after(timed_sale(lines), keys)
  expect order.summary(undone, 0).contains("No. 12  6,500") and undone.unclear_comments() == [1]
}

test "the pages of chat and of the seller's comment say that they count for nothing" {
  current = timed_sale(["Moni,12 sold", "Rina,hello"], "seller: Moni")
  rinas: List<Str> = [right, right, right, down, enter]
  expect lines_after(current, rinas).has("It neither claims nor cancels.")
  expect lines_after(current, rinas + ["b"]).has("This buyer has no claims.")

  monis: List<Str> = [right, right, right, enter]
  as_seller: List<Text> = ["How it counts", "It's the seller's, so it neither claims nor cancels."]
  expect lines_after(current, monis)[5..7] == as_seller

  decided = lines_after(current, monis + ["c", "12", enter])
  expect decided[5..7] == ["How it counts, as you decided", "Sari 12: gets a piece"]
  expect decided.has("Saved. You can undo that from the Comments page.")
  expect lines_after(current, monis + ["c", "12", enter, "u"])[5..7] == as_seller
}

test "each page of an empty sale says that it's empty" {
  (page, text) = each(
    (0, "The stock list is empty."),
    (1, "Nobody has asked for a sari."),
    (2, "Nothing is set aside."),
    (3, "There are no comments."),
  )

  empty = sale_from("number,name,pieces,price\n", "time,name,comment\n")
  expect lines_after(empty, [right.repeat(page)])[2] == text
}

test "a sari can be found by its name, typed or pasted" {
  expect lines_after(timed_sale([]), ["/COTTON"])[3..6]
    == ["2 0 of 3 Blue Tangail cotton", "15 0 of 4 Indigo batik cotton", ""]

  pasted: List<Str> = ["/", "\x1b[200~ katan \x1b[201~"]
  expect lines_after(timed_sale([]), pasted)[3..5] == ["12 0 of 1 Maroon Mirpur katan", ""]

  queue = lines_after(timed_sale([]), pasted + [enter])
  expect queue[1].contains("Sari 12 ·") and queue[2] == "Nobody has claimed this sari."
}
