import io
import ./samples { on_show, usual_shown }
import ./screens { disk_with_folder, down, enter, every_sari, lines_after, marks, right }
import ./sheet { Mistake }

const stock_file = "number,name,pieces,price\n4,Silk,1,900\n12,Katan,1,6500\n15,Batik,4,950"

// The comments are written at these times, with commas between them.
fn thread_at(written: Str) -> Thread {
  comments.parse("time,name,comment\n" + written.split(',').map(at => "{at},Rina,hi\n").join(""))
}

fn parse_for(file: Str, thread: Thread) -> Showings { parse(file, stock.parse(stock_file), thread) }

// Returns what was in view for each comment, with the earliest first.
fn views(file: Str, written: Str) -> List<List<Int>> {
  thread = thread_at(written)
  showings = parse_for(file, thread)
  thread.times.map(at => showings.in_view(at))
}

fn usual_view(written: Str) -> List<Int> { views(usual_shown, written)[0] }

test usual_view {
  "0:59"    => []
  "1:00"    => [12]
  "1:59"    => [12]
  "2:00"    => [12, 15]
  "2:14"    => [12, 15]
  "2:15"    => [15]
  "3:14"    => [15]
  "3:15"    => []
  "5:00"    => [12]
  "0:06:14" => [12]
  "6:15"    => []
}

type Gap = Int where 1 <= it <= 20

test "a sari is in view from its row until 15 seconds after the next, however times are written" (
  steps: List<(Gap, u8)>,
) {
  // Each of these but the first passes midnight at second 30.
  style = each(0..4)
  var file = "time,number\n", second = 5, expected = List.filled(150, Set<Int>())
  for (gap, pick) in steps.first_items(6) {
    number: Int? = [none, 4, 12, 15][pick % 4]
    file.add("{written_as(style, second)},{if number is some(sari) { "{sari}" } else { "" }}\n")
    if number is some(sari) {
      for seen in second..second + gap + 15 { _ = expected[seen].add(sari) }
    }

    second += gap
  }

  file.add("{written_as(style, second)},\n")
  every_second = List.filled_by(expected.size, at => written_as(style, at)).join(",")
  expect views(file, every_second) == expected.map(saris => saris.keys().sorted())
}

fn written_as(style: Int, second: Int) -> Text {
  clock = (second + 86_370) % 86_400
  time_of_day = [clock / 3600, clock / 60 % 60, clock % 60].map(part => part.zero_pad(2)).join(":")
  date = if second < 30 { "2027-01-08" } else { "2027-01-09" }
  match style {
    0 => "{second / 60}:{(second % 60).zero_pad(2)}"
    1 => time_of_day
    2 => "{date} {time_of_day}"
    else => "{date}T{time_of_day}+06:00"
  }
}

test "either file may cross midnight while the other doesn't" {
  across = "time,number\n23:59:00,12\n0:01:00,15\n0:03:00,"
  expect views(across, "0:02:00") == [[15]] and views(across, "23:59:30") == [[12]]
  expect views("time,number\n0:01:00,15\n0:03:00,", "23:59:30,0:02:00") == [[], [15]]
  expect views("time,number\n23:59:00,12\n23:59:55,", "0:00:09,0:00:10") == [[12], []]

  // A comment from the next day's replay changes nothing for the others.
  expect views(across, "0:02:00,12:00:00,23:59:30") == [[15], [], [12]]
}

test "times that count from the start of the sale don't cross midnight" {
  expect views("time,number\n23:59:00,12\n0:03:00,", "0:30,0:02:00") == [[], []]
  expect views("time,number\n0:01:00,12\n26:00:00,", "0:00:30") == [[]]
}

expect views("time,number\n2027-01-08 21:00+06:00,4\n2027-01-08 21:01+06:00,", "2027-01-08 15:00Z")
  == [[4]]

fn mistake_in(file: Str, thread: Thread) -> Text {
  _ = parse_for(file, thread) catch mistake { return "{mistake.line}: {mistake.message}" }
  ""
}

fn mistake_with(row: Str, replacement: Str) -> Text {
  mistake_in(usual_shown.replace(row, replacement), thread_at("1:30"))
}

test mistake_with {
  "2:00,১৫", " ২:০০ , 015 " => ""
  "2:00,১৫", "2:00,99"      => "3: \"99\" isn't a number in the stock"
  "2:00,১৫", "2:00,12 15"   => "3: \"12 15\" isn't a number in the stock"
  "2:00,১৫", "1:00,15"      => "3: the time should be later than the one before"
  "3:00,", "1:59,"          => "4: the time should be later than the one before"
  "number", "sari"          => "1: the first row needs a column called \"number\""
}

test "a time that can't be read or compared is refused with its line" {
  row = each(",15", "2 min,15", "2027-01-08 21:04:07,15")
  expect parse_for(usual_shown.replace("2:00,১৫", row), thread_at("1:30")) fails Mistake {
    line: 3,
    ..,
  }
}

expect mistake_with("6:00,", "6:00,15\n,\n").starts_with("6: the last row should have no number")

test "the times have to be written as the comments' are" {
  forms: List<Str> = ["21:04:07", "2027-01-08 21:04:07", "2027-01-08 21:04:07+06:00"]
  (own, other) = (forms[each(0..3)], forms[each(0..3)])
  mistake = mistake_in("time,number\n{own},", thread_at(other))
  expect if own == other { mistake.is_empty() } else { mistake.starts_with("2: the time isn't") }
}

test "comments with no times are refused, unless there's nothing to compare" {
  untimed = comments.parse("name,comment\nRina,sold")
  expect mistake_in(usual_shown, untimed) == "2: comments.csv has no times to compare with"
  expect mistake_in("time,number\n", untimed) == ""
  expect mistake_in(usual_shown, comments.parse("time,name,comment\n")) == ""
}

// The rest are about what shown.csv changes on the screen.
with Fs, Disk, FileInfo, FileControl = disk_with_folder()

test "every comment's page names the saris that were in view" {
  comment = each("Rina,hello", "Rina,4 nibo", "Rina,nibo?", "Moni,sold")
  (time, expected) = each(
    ("0:59", "How it counts"),
    ("1:30", "Sari 12 was in view."),
    ("2:10", "Saris 12, 15 were in view."),
  )

  expect lines_after(on_show(["{time},{comment}"]), [right, right, right, enter])[5] == expected
}

const four_claims: List<Str> = [
  "1:05,Rina,eta nibo", "1:06,Mita,12 nibo", "1:07,Dipa,আপু ১২ নং", "5:10,Rina,sold",
]

test "claims on the sari on show take their places, and say what they rest on" {
  current = on_show(four_claims)
  expect lines_after(current, ["12", enter])[3..7] == [
    "1 gets a piece Rina eta nibo",
    "2 next in line Mita 12 nibo",
    "3 waiting Dipa আপু ১২ নং",
    "repeat Rina sold",
  ]

  comments: List<Str> = [right, right, right]
  lines = lines_after(current, comments)
  expect lines[0].contains("Set aside (0)")
  expect lines[3..5] == ["claims 12 (on show) Rina eta nibo", "claims 12 Mita 12 nibo"]
  expect lines_after(current, comments + [each("", down), enter]).has("Sari 12 was in view.")
  expect lines_after(current, comments + ["x"]).has("Cancels: 12")

  _ = lines_after(current, [right, "P"])
  expect io.read_text("sale/orders/all.txt")
    == "Order for Rina\n\nNo. 12  6,500  Maroon Mirpur katan\nTotal   6,500  1 piece\n"
}

test "a claim on the sari on show can be canceled, and doesn't count without shown.csv" {
  canceled = on_show(four_claims + ["5:20,Rina,12 cancel"])
  expect lines_after(canceled, []).has("12 1 of 1 1 Maroon Mirpur katan Mita Dipa")

  lines = lines_after(on_show(four_claims, "time,number"), [])
  expect lines.has("12 ? 1 of 1 Maroon Mirpur katan Mita") and lines[0].contains("Set aside (3)")
}

// Returns the saris' flags after Rina's comment, and what `c` suggests for it.
fn flags_and_suggestion(time: Str, text: Str) -> (Text, Text) {
  current = on_show(["{time},Rina,{text}"])
  box = lines_after(current, [right, right, right, "c"])
  suggestion = box.first_where(line => line.starts_with("Claims:")) else panic("the box is open")
  (marks(current), suggestion.trim_prefix("Claims: "))
}

test flags_and_suggestion {
  "0:59", "sold"           => (every_sari, "nothing")
  "1:00", "sold"           => ("", "12")
  "1:59", "sold"           => ("", "12")
  "2:00", "sold"           => ("12! 15!", "nothing")
  "2:14", "sold"           => ("12! 15!", "nothing")
  "2:15", "sold"           => ("", "15")
  "3:14", "sold"           => ("", "15")
  "3:15", "sold"           => (every_sari, "nothing")
  "5:00", "sold"           => ("", "12")
  "6:15", "sold"           => (every_sari, "nothing")
  "2:10", "12"             => ("", "12")
  "2:10", "#15"            => ("", "15")
  "2:10", "15 01712345678" => ("", "15")
  "2:30", "12"             => ("12!", "12")
  "1:30", "nibo?"          => ("12!", "12")
  "1:30", "2500 taka?"     => ("12!", "12")
  "1:30", "2 ta nibo"      => ("2! 12!", "nothing")
  "1:30", "21 nibo"        => (every_sari, "nothing")
}
