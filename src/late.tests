// Which comments are late, and which orders are final.
import ./order
import ./sale { Sale }
import ./samples { on_show, sale_from, sale_of, sample_stock, with_comments }
import ./screens {
  disk_with_folder, enter, every_sari, final_orders, lines_after, marks, right, sale_after,
}

with Fs, Disk, FileInfo, FileControl = disk_with_folder()

// The comments that flag the sari, and are late for it.
fn late_for(number: Int, lines: [Str]) -> List<CommentId> {
  current = sale_of(lines)
  queue = current.queues.first_where(each => each.sari.number == number) else panic("it's listed")
  queue.doubts.filter(comment => not queue.not_late.has(comment))
}

// Sari 12 has one piece, and sari 4 has two.
test late_for {
  12, ["Dipa,12?", "Rina,12 nibo", "Mita,12?"]                       => [2]
  4, ["Rina,4 nibo", "Dipa,4?", "Mita,4 nibo", "Dipa,4?"]            => [3]
  12, ["Rina,4 12 nibo", "Dipa,21 nibo"]                             => [1]
  4, ["Rina,4 12 nibo", "Dipa,21 nibo"]                              => []
  12, ["Rina,12 nibo", "Rina,12 cancel", "Dipa,12?", "Mita,12 nibo"] => []
  12, ["Rina,12 nibo", "Mita,12 nibo", "Mita,cancel"]                => [2]
  12, ["Rina,12 nibo", "Rina,21 nibo"]                               => [1]
}

test "a comment isn't late if it might claim a piece that a cancel has freed" {
  start: List<Str> = ["Rina,12 nibo", "Dipa,12 nibo?", "Rina,12 cancel"]
  expect late_for(12, start).is_empty() and late_for(12, start + ["Mita,12 nibo"]).is_empty()
  expect late_for(12, ["Rina,12 nibo", "Dipa,12?", "Mita,12 nibo", "Rina,12 cancel"]).is_empty()

  // Here the piece goes to somebody who was already waiting, or to Dipa in any case.
  expect late_for(12, ["Rina,12 nibo", "Mita,12 nibo", "Dipa,12?", "Rina,12 cancel"]) == [2]
  expect late_for(12, start + ["Dipa,12 nibo"]) == [1]
}

test "a comment isn't late if it might give back its author's piece" {
  doubtful = each("Rina,cancel", "Rina,12 cancel?", "Rina,12 chai na")
  expect late_for(12, ["Rina,12 nibo", "Mita,12 nibo", doubtful]).is_empty()
  expect late_for(12, ["Mita,12 nibo", "Rina,12 nibo", doubtful, "Mita,12 cancel"]).is_empty()
}

test "a comment is late again once its author has plainly canceled" {
  expect late_for(12, ["Rina,12 nibo", "Rina,cancel", "Rina,12 cancel", "Mita,12 nibo"]) == [1]
  expect late_for(12, ["Rina,12 nibo", "Dipa,12?", "Dipa,12 cancel", "Rina,12 cancel"]) == [1]
  expect late_for(12, ["Rina,12 nibo", "Dipa,12 cancel", "Dipa,12?", "Rina,12 cancel"]).is_empty()
}

test "a latecomer holds up no order, and can still join the waiting list" {
  current = sale_of(["Rina,12 nibo", "Mita,\"12, 15 nibo\"", "Dipa,12 nibo?", "Dipa,15 nibo"])
  expect marks(current) == "12+"
  expect final_orders(current) == ["Dipa 950", "Mita 950", "Rina 6,500"]
  expect order.summary(current, 1).ends_with("No. 12  Maroon Mirpur katan: next in line\n")

  queue = lines_after(current, ["12", enter])
  expect queue[0].contains("Set aside (1)") and queue[5] == "unclear Dipa 12 nibo?"
  expect queue.has("Flagged: 1 unclear comment might change the waiting list.")

  decided = sale_after(current, [right, right, "c", enter])
  expect marks(decided) == ""
  expect order.summary(decided, 2).ends_with("Maroon Mirpur katan: number 2 on the waiting list\n")
}

test "what's late follows each decision and undo" {
  current = with_comments("time,name,comment\n1:00,Dipa,12 nibo?\n1:00,Rina,12 nibo\n1:02,Mita,12?")
  expect marks(current) == "12!" and final_orders(current).is_empty()
  expect lines_after(current, ["12", enter])
    .has("Flagged: 2 unclear comments might change this queue.")

  comments: List<Str> = [right, right, right]
  neither = sale_after(current, comments + ["n", enter])
  expect marks(neither) == "12+" and final_orders(neither) == ["Mita 0", "Rina 6,500"]

  undone = sale_after(neither, comments + ["u"])
  expect marks(undone) == "12!" and final_orders(undone).is_empty()

  claimed = sale_after(undone, comments + ["c", enter])
  expect marks(claimed) == "12+" and final_orders(claimed) == ["Dipa 6,500", "Mita 0", "Rina 0"]
}

fn marks_and_orders(lines: [Str]) -> (Text, List<Text>) {
  current = sale_of(lines)
  (marks(current), final_orders(current))
}

test marks_and_orders {
  ["Rina,4 nibo", "Dipa,4?", "Mita,4 nibo"]                           => ("4!", [])
  ["Rina,4 nibo", "Mita,4 nibo", "Dipa,4?"]                           => ("4+", ["Dipa 0", "Mita 1,850", "Rina 1,850"])
  ["Rina,12 nibo", "Mita,15 nibo", "Dipa,21 nibo"]                    => ("1? 2? 3? 4? 5? 7? 12+ 15?", ["Rina 6,500"])
  ["Dipa,21 nibo", "Rina,12 nibo", "Mita,12?"]                        => (every_sari, [])
  ["Rina,12 nibo", "Dipa,12 nibo?", "Rina,12 cancel", "Mita,12 nibo"] => ("12!", ["Rina 0"])
  ["Rina,12 nibo", "Mita,12 nibo", "Rina,12 cancel?"]                 => ("12!", [])
}

test "a comment may be late for one of the saris in view, and not for the other" {
  current = on_show(["1:05,Rina,sold", "2:05,Dipa,sold"], "time,number\n1:00,12\n2:00,15\n3:00,")
  expect marks(current) == "12+ 15!" and final_orders(current) == ["Rina 6,500"]
}

test "a comment about a sari with no pieces, or about none, holds up no order" {
  current = sale_from(
    sample_stock.utf8_lossy() + "9,Green muslin,0,5000\n",
    "name,comment\nMita,lagbena\nMita,15 nibo\nRina,15 nibo\nRina,9?",
  )

  expect marks(current) == "9+" and lines_after(current, [])[0].contains("Set aside (2)")
  expect final_orders(current) == ["Mita 950", "Rina 950"]
}

const refusals: List<Str> = ["chai na", "চাইনা", "do not want", "21 chai na", "ager ta chai na"]

// Rina and Mita claim the only sari, and then somebody writes the refusal.
fn sale_refused_by(name: Str, refusal: Str) -> Sale {
  sale_from(
    "number,name,pieces,price\n12,Katan,1,6500",
    "name,comment\nRina,12 nibo\nMita,12 nibo\n{name},{refusal}",
  )
}

test "a refusal that isn't listed holds up its author's order until it's decided" {
  current = sale_refused_by("Rina", each(refusals))
  expect marks(current) == "12?" and final_orders(current).is_empty()

  decided = sale_after(current, [right, right, "x", "12", enter])
  expect marks(decided) == "" and final_orders(decided) == ["Mita 6,500", "Rina 0"]
}

test "a refusal by somebody who has no piece holds up nobody" {
  current = sale_refused_by("Dipa", each(refusals))
  expect marks(current) == "12+" and final_orders(current) == ["Dipa 0", "Mita 0", "Rina 6,500"]
}

// Rina has sari 12, and writes this while 5 is on show.
fn with_5_on_show(text: Str) -> (Text, List<Text>) {
  current = on_show(
    ["1:05,Rina,12 nibo", "1:06,Mita,12 nibo", "2:20,Dipa,5 nibo", "2:30,Rina,\"{text}\""],
    "time,number\n1:00,12\n2:00,5\n3:00,",
  )

  (marks(current), final_orders(current))
}

test with_5_on_show {
  "chai na"                 => ("5+ 12!", ["Dipa 2,100"])
  "5 ta nibo"               => ("5+", ["Dipa 2,100", "Mita 0", "Rina 6,500"])
  "5 chai na"               => ("5+", ["Dipa 2,100", "Mita 0", "Rina 6,500"])
  "ager ta chai na, 5 nibo" => ("1? 2? 3? 4? 5+ 7? 12? 15?", ["Dipa 2,100"])
}
