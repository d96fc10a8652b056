import ./samples { on_show, usual_shown, with_comments }

fn warnings(current: Sale) -> Text { about(current, 0).join("\n") }

// Rina, Mita and Dipa claim sari 12 at these times, on lines 2 to 4. Returns its line, and any
// warning.
fn line_at(written: Str) -> (Text, Text) {
  [rina, mita, dipa] = written.split(',').list() else panic("there are three times")
  current = with_comments(
    "time,name,comment\n{rina},Rina,12 nibo\n{mita},Mita,12 nibo\n{dipa},Dipa,12 nibo"
  )
  line = current.queues[6].line.map(place => current.author(place.comment)).join(" ")
  (line, warnings(current))
}

fn out_of_order(line: Int) -> Text {
  "comments.csv, line {line}: the time is out of order. Give dates, to be sure who was first."
}

test line_at {
  "23:58,23:59,00:01"                                     => ("Dipa Rina Mita", out_of_order(4))
  "12:58:00,12:59:00,1:01:00"                             => ("Dipa Rina Mita", out_of_order(4))
  "21:04:07,21:04:30,21:05"                               => ("Dipa Rina Mita", out_of_order(4))
  "23:59:50,23:59:55,0:00:10"                             => ("Rina Mita Dipa", "")
  "3:00,2:00,2:00"                                        => ("Dipa Mita Rina", "")
  "2027-01-08 23:58,2027-01-08 23:59:30,2027-01-09 00:01" => ("Rina Mita Dipa", "")
}

// Each row takes two lines, so the one at position `at` starts on line 2 * at + 2.
fn warnings_for(times: [Text]) -> Text {
  rows = times.map(written => "{written},Rina,\"12\nnibo\"\n")
  warnings(with_comments("time,name,comment\n" + rows.join("")))
}

test "the first step back is named, whichever way a file runs, unless it has dates" (
  steps: List<(u8, Bool)>,
) {
  // Most steps go the file's way, and any may follow a run of equal times.
  var minutes: List<Int> = [30], direction = each(1, -1), first_back: Int? = none
  for (ties, goes_back) in steps.first_items(8) {
    now = minutes[minutes.size - 1]
    minutes.grow_by(ties % 3, now)
    if goes_back {
      first_back = first_back else minutes.size
      minutes.push(now - 3 * direction)
    }

    minutes += [now + direction, now + 2 * direction]
  }

  expected = if first_back is some(at) { out_of_order(2 * at + 2) } else { "" }
  expect warnings_for(minutes.map(minute => "{minute}:00")) == expected

  // These times of day are on both sides of midnight.
  clock = minutes.map(minute => {
    if minute < 32 { "23:{minute + 28}:00" } else { "0:{(minute - 32).zero_pad(2)}:00" }
  })

  expect warnings_for(clock) == expected
  offset = each("", "+06:00")
  expect warnings_for(minutes.map(minute => "2027-01-08 21:{minute}:00{offset}")) == ""
}

fn seller_warning(entries: Str) -> Text {
  warnings(with_comments("time,buyer_id,name,comment\n0:01,900,Moni,hi", "seller: {entries}"))
}

test seller_warning {
  ""                => ""
  "900, moni,"      => ""
  "Mony, 900, Mony" => "In words.txt, seller \"Mony\" matches nobody."
  "৯০০, Moni, Shop" => "In words.txt, seller \"৯০০\", \"Shop\" match nobody."
}

test "it warns just when shown.csv lists a sari, and no comment had one in view" {
  expect warnings(on_show(["0:59,Rina,sold", "21:01:30,Rina,sold"])).contains("counted differently")
  expect warnings(on_show(["0:59,Rina,sold", "1:00,Rina,hello"])) == ""
  expect warnings(on_show(["0:59,Rina,sold"], each("time,number", "time,number\n0:30,"))) == ""
}
