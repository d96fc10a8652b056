import ./samples { with_comments }

fn warnings(take current: Sale) -> Text {
  var state = App.new("sale", current)
  state.warn_about_files(0)
  state.notice?.text else ""
}

// Rina, Mita and Dipa claim sari 12 at these times, on lines 2 to 4. Returns its line, and any
// warning.
fn line_at(written: Str) -> (Text, Text) {
  [rina, mita, dipa] = written.split(',').list() else panic("there are three times")
  current = with_comments(
    "time,name,comment\n{rina},Rina,12 nibo\n{mita},Mita,12 nibo\n{dipa},Dipa,12 nibo"
  )
  line = current.queues[6].line.map(place => current.author(place.comment)).join(" ")
  (line, warnings(current))
}

fn out_of_order(line: Int) -> Text {
  "comments.csv, line {line}: the time is out of order. Give dates, to be sure who was first."
}

test line_at {
  "23:58,23:59,00:01"                                     => ("Dipa Rina Mita", out_of_order(4))
  "12:58:00,12:59:00,1:01:00"                             => ("Dipa Rina Mita", out_of_order(4))
  "21:04:07,21:04:30,21:05"                               => ("Dipa Rina Mita", out_of_order(4))
  "23:59:50,23:59:55,0:00:10"                             => ("Rina Mita Dipa", "")
  "3:00,2:00,2:00"                                        => ("Dipa Mita Rina", "")
  "2027-01-08 23:58,2027-01-08 23:59:30,2027-01-09 00:01" => ("Rina Mita Dipa", "")
}
