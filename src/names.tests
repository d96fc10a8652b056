// How namesakes are told apart on the screen and in their orders.
import io
import ./sale { Sale }
import ./samples { sale_from, with_comments }
import ./screens { disk_with_folder, down, enter, lines_after, right, squeezed }

with Fs, Disk, FileInfo, FileControl = disk_with_folder()

const nusrats: List<Text> = ["100012345678901", "100012345678902", "100012345678903"]

fn sale_to_nusrats() -> Sale {
  with_comments(
    "buyer_id,name,comment\n" + nusrats.map(id => "{id},Nusrat Jahan,15 nibo\n").join("")
  )
}

test "each of three namesakes has an order that's headed with her whole id" {
  expect lines_after(sale_to_nusrats(), [right, "P"]).has("Printed to orders/all.txt")
  orders = io.read_text("sale/orders/all.txt").lines()
  expect orders.filter(line => line.starts_with("Order for ")).map(line => Text(line))
    == nusrats.map(id => "Order for Nusrat Jahan ({id})")
  expect orders.count(line => squeezed(line) == "Total 950 1 piece") == 3
}

// Whether the rows differ in more than their first word, which may be a place or a sari's number.
fn look_different(rows: [Text]) -> Bool {
  Set.of(rows.map(row => Text(row.cut(' ').1 else ""))).size == rows.size
}

test "namesakes with long ids look different" {
  keys: List<Str> = each(["15", enter], [right], [right, right, right])
  rows = lines_after(sale_to_nusrats(), keys)[3..6]
  expect look_different(rows) and rows.all(row => row.contains("Nusrat Jahan"))
}

test "a namesake has the end of her id where it doesn't fit, or a number if the ends are alike" {
  (other, tag) = each(("100012345678902", "8901"), ("200012345678901", "#1"))
  current =
    with_comments("buyer_id,name,comment\n100012345678901,Mita Roy,1 nibo\n{other},Mita Roy,hi")
  expect lines_after(current, [])[3] == "1 1 of 1 Red Dhakai jamdani Mita Roy…{tag}"
  expect lines_after(current, [right])[3] == "1 4,500 Mita Roy (100012345678901) 1"
}

test "an id that's too long for a bundle's title doesn't push out the name" {
  id = "pfbid".repeat(14)
  current = with_comments("buyer_id,name,comment\n{id}1,Mita,1 nibo\n{id}2,Mita,hi")
  expect lines_after(current, [right, enter])[1].contains("total 4,500 · Mita (pfbid")
}

type IdLength = Int where 1 <= it <= 24
type NameLength = Int where 1 <= it <= 12

test "namesakes look different in every list, wherever their ids differ" (
  id_length: IdLength,
  changed_at: (u8, u8),
  name_length: NameLength,
  script: u8,
) {
  set_time_limit(120s)
  name = ["Nusrat ", "মিতা ", "🌸Mim ", "Ri\x07na "][script % 4].repeat(name_length)
  first = "1".repeat(id_length)
  (second, third) = (changed_at.0 % id_length, changed_at.1 % id_length)
  ids: List<Text> = [
    first,
    "{first[..second]}2{first[second + 1..]}",
    "{first[..third]}3{first[third..]}",
  ]

  // Each gets a sari of her own and waits for another. They all claim sari 7, and ask about it.
  var saris = "number,name,pieces,price\n", rows = "buyer_id,name,comment\n"
  for number in 1..=7 {
    saris.add("{number},Silk,{[1, 0, 3][(number - 1) / 3]},900\n")
  }

  for id in ids { rows.add("{id},{name},7 nibo\n") }
  for id in ids { rows.add("{id},{name},7 nibo?\n") }
  for at, id in ids { rows.add("{id},{name},{at + 1} {at + 4} nibo\n") }
  current = sale_from(saris, rows)

  first_page = lines_after(current, [])
  expect look_different(first_page[3..6]) and look_different(first_page[6..9])
  lists: List<List<Str>> = [["7", enter], [right, right], [right, right, right]]
  for keys in lists { expect look_different(lines_after(current, keys)[3..6]) }

  buyers = lines_after(current, [right])[3..6]
  expect look_different(buyers.map(row => Text(row[..row.size - "1, 7".size])))

  around = lines_after(current, [right, right, right, enter])
  at = around.find("Around it") else panic("it's on the screen")
  expect look_different(around[at + 1..at + 4].map(row => "- {row.trim_prefix("› ")}"))

  for place, id in ids {
    expect lines_after(current, ["7", enter, down.repeat(place), "b"])[1].contains("({id})")
  }
}
