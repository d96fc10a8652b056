fn order_of(list: Str) -> List<Size> {
  order(list.split(',').map(text => parse(text) else panic("{text} isn't a time")))
}

test order_of {
  "9:59,10:00,1:00:00,০:০৫"    => [3, 0, 1, 2]
  "0:05,0:05,0:05"             => [0, 1, 2]
  "0:07,0:05,0:05,0:09"        => [1, 2, 0, 3]
  "0:09,0:05,0:05,0:01"        => [3, 2, 1, 0]
  "23:59:50,00:00:10,22:00:00" => [2, 0, 1]
  "1:00,0:59,1:00:00,59:59"    => [1, 0, 3, 2]
  "20:00:00,08:00:00,08:00:01" => [1, 2, 0]
  "20:00:00,08:00:00"          => [1, 0]
  "20:00:01,08:00:00"          => [0, 1]
  "00:00:10,00:00:10,23:59:50" => [2, 1, 0]
  "2027-01-09 23:00:00,2027-01-08T09:00:00,2027-01-09 00:00:01" => [1, 2, 0]
  "2027-01-08T16:00:00Z,2027-01-08T21:00:00+0600,2027-01-08T21:00:00+05:30" => [1, 2, 0]
}

expect parse("1:02:03")
  == Time { form: :undated, micros: 3723 * micros_in_second, may_be_time_of_day: true }

test "what isn't a time is refused" {
  text = each("", "5", "1:5", "1:60", "1:00:00:00", "9:15 PM", "2027-02-30 10:00:00", "-", "1/8/27")
  expect parse(text) is none
}

test "each position comes once, and no time comes before an earlier one" (seconds: List<u8>) {
  positions = order(seconds.map(each => Time { form: :undated, micros: each * micros_in_second }))
  expect positions.sorted() == List<Size>.filled_by(seconds.size, at => at)
  expect positions.map(at => seconds[at]).is_sorted()
}

test "ties keep their true order, whichever way a file runs and wherever one row strays" (
  crowds: [u8; 5],
  stray_second: u8,
  stray_row: u8,
) {
  // Each row is a comment's true position and its second.
  var rows = List<(Int?, Int)>()
  for second, crowd in crowds {
    for _ in 0..=crowd % 3 { rows.push((rows.size, second)) }
  }

  truth = rows.filter_map(row => row.0)
  if each(false, true) { rows.reverse() }
  rows.insert(stray_row % (rows.size + 1), (none, stray_second % 6))

  positions = order_of(rows.map(row => "0:0{row.1}").join(","))
  expect positions.filter_map(at => rows[at].0) == truth
}

// These count from the start of the video, and the last came from a replay on the next day.
expect order_of("0:05,0:09,14:00:00") == [0, 1, 2]

test "times from the start of a sale never wrap around" (hours: List<u8>) {
  written = hours.map(hour => "{hour % 48}:00:00") + [each("4:07", "24:00:00")]
  stamps = written.filter_map(text => parse(text))
  expect stamps.size == written.size and order(stamps).map(at => stamps[at].micros).is_sorted()
}

test "a date with no seconds is read as second 0" {
  minute = each("2027-01-08 23:58", "2027-01-08T00:00", "২০২৭-০১-০৮ ২৩:৫৮")
  offset = each("", "Z", "+06:00", "+0600", "-05:00")
  expect parse("{minute}{offset}") is some(found) and parse("{minute}:00{offset}") == found
}

test "a date still needs its hour and its minute" {
  expect parse(
    "2027-01-08{each("", " 23", " 23+06:00", " 23:5", " 23:58:", " 23:58.5", " 23:580")}"
  ) is none
}
