// Finding rows.
import ./samples { sale_from, timed_sale }
import ./screens { disk_with_folder, down, enter, escape, lines_after, right, sample_after }

with Fs, Disk, FileInfo, FileControl = disk_with_folder()

test "however a number is written, it claims its sari and a search finds it" {
  number = each(1..=12)
  characters = "{number}".char_list()
  keycaps = characters.map(digit => "{digit}\u{fe0f}\u{20e3}").join("")
  written = each(
    keycaps,
    keycaps.replace("1️⃣0️⃣", "🔟"),
    characters.map(digit => "{digit}\u{200c}").join(""),
    characters.map(digit => "{"০১২৩৪৫৬৭৮৯".char_list()[Int(digit) - 48]}").join(""),
  )

  current =
    sale_from("number,name,pieces,price\n{number},Silk,1,900", "name,comment\nRina,{written} nibo")
  expect current.queues[0].holders().size == 1
  expect each(Page.comments, Page.queue(0)).find(current, "{number} nibo").size == 1
}

test "a sari's number and Enter opens its queue, in either script" {
  expect sample_after([each("12", "১২", "012", "17\x7f2"), enter])[1].contains("Sari 12 ·")
  expect sample_after(["1", enter])[1].contains("Sari 1 ·")
  expect sample_after(["1", enter, escape, "4", enter])[1].contains("Sari 4 ·")
}

test "a sari can be found by its name, typed or pasted" {
  expect lines_after(timed_sale([]), ["/COTTON"])[3..6]
    == ["2 0 of 3 Blue Tangail cotton", "15 0 of 4 Indigo batik cotton", ""]

  pasted: List<Str> = ["/", "\x1b[200~ katan \x1b[201~"]
  expect lines_after(timed_sale([]), pasted)[3..5] == ["12 0 of 1 Maroon Mirpur katan", ""]

  queue = lines_after(timed_sale([]), pasted + [enter])
  expect queue[1].contains("Sari 12 ·") and queue[2] == "Nobody has claimed this sari."
}

test "letters go into a search until an arrow ends it, and Esc clears it" {
  expect sample_after([right, "/DIPA"])[3..5] == ["3 4,050 Dipa Sen 2, 4, 15", ""]
  expect sample_after([right, "/মিতা", down, "p"]).has("Order for মিতা রায়")
  expect sample_after([right, "/qq"]).has("Nothing matches.")
  expect sample_after([right, "/qq", escape]) == sample_after([right])
  expect sample_after([enter, "/rina", down, escape]) == sample_after([enter])
}

test "a number in keycaps can be found" {
  expect sample_after([right, right, right, "12"]).any(line => line.contains("Shila Akter"))
}
