// Saying what a comment meant, in the box that `c`, `x` and `n` open.
import io
import ./app { App }
import ./sale { Sale }
import ./samples { sale_of, timed_sale, with_comments }
import ./screens { disk_with_folder, down, enter, escape, left, lines_after, right, up }

with Fs, Disk, FileInfo, FileControl = disk_with_folder()

fn unsure_sale() -> Sale { sale_of(["Rina,1 nibo?", "Mita,1 nibo", "Mita,cancel"]) }

test "deciding on a claim puts it in its own place, and undoing takes it out" {
  claimed: List<Str> = [enter, down, "c", enter]
  expect lines_after(unsure_sale(), claimed)[3..5]
    == ["1 gets a piece Rina 1 nibo?", "2 next in line Mita 1 nibo"]
  expect lines_after(unsure_sale(), claimed + [up, "u"])[3..5]
    == ["1 gets a piece Mita 1 nibo", "unclear Rina 1 nibo?"]
}

test "when every unclear comment is decided, the flags go" {
  keys: List<Str> = [right, right, "n", enter, "x", "১", enter]
  expect lines_after(unsure_sale(), keys).has("Nothing is set aside.")
  expect lines_after(unsure_sale(), keys + [right])[3..6]
    == ["you: chat Rina 1 nibo?", "claims 1 Mita 1 nibo", "you: cancels 1 Mita cancel"]
  expect lines_after(unsure_sale(), keys + [left, left])[3] == "1 0 of 1 Red Dhakai jamdani"
}

test "a comment can be decided to cancel one sari and claim another" {
  keys: List<Str> = [right, right, "n", "2", "\t", "1", enter]
  current = sale_of(["Rina,1 nibo", "Rina,1 cancel 2 nibo"])
  expect lines_after(current, keys + [right])[4].starts_with("you: claims 2 and cancels 1 Rina")
  expect lines_after(current, keys + [left])[3] == "1 1,250 Rina 2"
}

test "a page that's behind a decision is up to date when it comes back" {
  expect lines_after(unsure_sale(), [enter, enter, "n", enter, escape])[3..5]
    == ["unclear Rina 1 nibo?", ""]
}

test "the seller's comment only counts while she has decided that it does" {
  current =
    with_comments("buyer_id,name,comment\n900,Mita,15 booked\n7,Mita,15 nibo", "seller: 900")
  expect lines_after(current, []).has("15 1 of 4 Indigo batik cotton Mita (7)")
  expect lines_after(current, [right, right, right])[3] == "seller Mita (900) 15 booked"

  decided: List<Str> = [right, right, right, "c", "15", enter]
  expect lines_after(current, decided + [left, left, left])
    .has("15 2 of 4 Indigo batik cotton Mita (900)")
  expect lines_after(current, decided + ["u", left, left, left])
    .has("15 1 of 4 Indigo batik cotton Mita (7)")
}

test "the pages of chat and of the seller's comment say that they count for nothing" {
  current = timed_sale(["Moni,12 sold", "Rina,hello"], "seller: Moni")
  rinas: List<Str> = [right, right, right, down, enter]
  expect lines_after(current, rinas).has("It neither claims nor cancels.")
  expect lines_after(current, rinas + ["b"]).has("This buyer has no claims.")

  monis: List<Str> = [right, right, right, enter]
  as_seller: List<Text> = ["How it counts", "It's the seller's, so it neither claims nor cancels."]
  expect lines_after(current, monis)[5..7] == as_seller

  decided = lines_after(current, monis + ["c", "12", enter])
  expect decided[5..7] == ["How it counts, as you decided", "Sari 12: gets a piece"]
  expect decided.has("Saved. You can undo that from the Comments page.")
  expect lines_after(current, monis + ["c", "12", enter, "u"])[5..7] == as_seller
}

test "the decision box suggests an unclear comment's only sari, and all of a clear one's" {
  expect lines_after(sale_of(["Rina,12 nibo?"]), [right, right, "c"]).has("Claims: 12")
  expect lines_after(sale_of(["Rina,\"4, 7 book\""]), [right, right, right, "x"])
    .has("Cancels: 4, 7")
}

test "the decision box doesn't guess among an unclear comment's saris" {
  current = sale_of([each("Rina,12 cancel 15 nibo", "Rina,12 nibo 2 ta")])
  lines = lines_after(current, [right, right, each("c", "x"), enter])
  for text in ["Claims: nothing", "Cancels: nothing", "Type the sari's number."] {
    expect lines.has(text)
  }

  expect not io.exists("sale/decisions.json")
}

test "a decision that's refused says why, and saves nothing" {
  lines = lines_after(unsure_sale(), [enter, down, "c", "9", enter])
  expect lines.any(line => line.contains("\"19\" isn't a number in the stock."))
  expect not io.exists("sale/decisions.json")
}

test "a decision that can't be saved changes nothing" {
  Fs.free_bytes = 0
  keys: List<Str> = [enter, down, "c", enter]
  expect lines_after(unsure_sale(), keys).any(line => line.contains("Not saved: "))
  expect lines_after(unsure_sale(), keys + [escape]) == lines_after(unsure_sale(), [enter, down])
}

test "an undo that can't be saved changes nothing, and says so" {
  var state = App.new("sale", unsure_sale())
  state.begin_draft(0, :claiming)
  state.save_draft()

  Fs.free_bytes = 0
  state.undo_decision(0)
  expect state.notice is some(notice)
    and notice.is_error
    and notice.text.starts_with("Not undone: Rina's comment")
  expect state.sale.decided.has(0)
}

test "a long comment doesn't hide that its decision wasn't saved" {
  Fs.free_bytes = 0
  lines = lines_after(sale_of(["Rina,{"hmm ".repeat(400)}1 nibo"]), [right, right, "c", enter])
  expect lines.any(line => line.contains("Not saved: "))
}

test "a decision's fields, error and keys are in sight beside any comment" (length: u8) {
  current = sale_of(["Rina,1 nibo{" hmm".repeat(4 * Int(length))}?"])
  screen = lines_after(current, [right, right, each("c", "x"), "9", enter]).join("\n")
  for text in ["Claims:", "Cancels:", "isn't a number in the stock", "escape close"] {
    expect screen.contains(text)
  }
}
