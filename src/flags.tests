// Which saris the screen flags, and how it explains that.
import ./samples { sale_of, timed_sale, with_comments }
import ./screens {
  disk_with_folder, down, enter, final_orders, lines_after, marks, right, sale_after, sample_after,
}

with Fs, Disk, FileInfo, FileControl = disk_with_folder()

test "a queue is flagged, more weakly by a comment that might be about any sari" {
  lines = lines_after(sale_of(["Rina,1 nibo", "Mita,5 nibo?"]), [])
  expect lines[3].starts_with("1 1 of 1") and lines[7] == "5 ! 0 of 1 Yellow Monipuri"

  vague = lines_after(sale_of(["Rina,nibo", "Mita,5 nibo?"]), [])
  expect vague[3].starts_with("1 ? 0 of 1") and vague[7].starts_with("5 ! 0 of 1")
}

test "a flagged queue lists the unclear comment, and its bundles aren't final" {
  current = sale_of(["Rina,1 nibo?", "Mita,1 nibo"])
  lines = lines_after(current, [enter])
  expect lines[3..5] == ["1 gets a piece Mita 1 nibo", "unclear Rina 1 nibo?"]
  expect lines.has("Flagged: 1 unclear comment might change this queue.")
  expect lines_after(current, [enter, "b"])
    .has("Not final: an unclear comment might change this bundle.")
  expect lines_after(current, [enter, down, "b"])[3] == "unclear may be a question 1 nibo?"
}

test "the legend explains all three marks at 80 columns" {
  expect lines_after(sale_of(["Rina,12 nibo", "Mita,15 nibo", "Dipa,21 nibo"]), [])
    .has("Unclear: ! about this sari ? might be about any sari + waiting list only")
}

test "unclear comments are set aside, with the reason and what they might affect" {
  lines = sample_after([right, right])
  expect lines[0].contains("Set aside (3)")
  expect lines[3..7] == [
    "may be a question Shila Akter 3 nibo?",
    "unsure of \"na\" Lamia Khan 15 chai na",
    "no sari number Farzana Haque ager ta cancel",
    "",
  ]
  expect sample_after([right, right, down, down, enter]).has("Might affect: 12")
  expect lines_after(sale_of(["Rina,21"]), [right, right, enter]).has("Might affect: any sari")
  expect lines_after(sale_of(["Rina,cancel"]), [right, right, enter]).has("Might affect: no sari")
}

// Returns why Rina's only comment is set aside, and the flags that it raises.
fn reason_and_marks(text: Str) -> (Text, Text) {
  current = timed_sale(["Rina,\"{text}\""])
  page = lines_after(current, [right, right, enter])
  reason = page.first_where(line => line.starts_with("Set aside: ")) else panic("it's set aside")
  (reason.trim_prefix("Set aside: "), marks(current))
}

test reason_and_marks {
  "1 2 1 5 nibo"      => ("may mean 12", "1! 2! 5! 12! 15!")
  "1 2 sorry 15 nibo" => ("unsure of \"sorry\"", "1! 2! 12! 15!")
  "1 2 nibo?"         => ("may be a question", "1! 2! 12!")
  "1 2 nibo"          => ("may mean 12", "1! 2! 12!")
  "1\n2 nibo"         => ("may mean 12", "1! 2! 12!")
  "+1 2 nibo"         => ("unsure of \"+1\"", "1! 2! 3? 4? 5? 7? 12! 15?")
  ":3 4% nibo"        => ("unsure of \"4%\"", "1? 2? 3! 4! 5? 7? 12? 15?")
}

test "a number with a space in it flags its halves and the whole" {
  current = sale_of([each("Rina,1 2 nibo", "Rina,1️⃣ 2️⃣ ✅")])
  expect marks(current) == "1! 2! 12!" and current.unclear_comments == [0]
}

test "a mobile number keeps two numbers from being joined" {
  current = timed_sale(["Rina,1 01712345678 2 nibo"])
  expect lines_after(current, [right])[3] == "2 5,750 Rina 1, 2"
  expect marks(current) == "" and final_orders(current) == ["Rina 5,750"]
}

test "a buyer who corrects her number gets neither sari until it's decided" {
  correction = each("12 sorry 15 nibo", "12, sorry, 15 nibo", "১২ সরি ১৫ নিব")
  current = with_comments(
    "name,comment\nRina,\"{correction}\"\nMita,12 nibo",
    each("", "ignore: sorry, সরি"),
  )

  expect marks(current) == "12! 15!" and final_orders(current).is_empty()
  expect lines_after(current, []).has("12 ! 1 of 1 Maroon Mirpur katan Mita")

  decided = sale_after(current, [right, right, "c", "15", enter])
  expect final_orders(decided) == ["Mita 6,500", "Rina 950"]
}
