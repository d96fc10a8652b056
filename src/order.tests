import ./model { Notebook, Person, Script }
import ./samples { on_show, sale_from, sale_of }

test "a summary has her pieces, their total and what she's waiting for" {
  current = sale_of(["Rina,1 12 nibo", "Dipa,12 nibo", "Mita,15 12 7 2 1 nibo", "Mita,2 cancel"])
  expect summary(current, 2) == """
    Order for Mita

    No. 7   3,800  White and red garad
    No. 15    950  Indigo batik cotton
    Total   4,750  2 pieces

    Waiting, and not in the total:
    No. 1  Red Dhakai jamdani: next in line
    No. 12  Maroon Mirpur katan: number 2 on the waiting list

    """
}

test "a turn on the waiting list counts from the last piece, however many there are" {
  current = sale_of(["A,2 nibo", "B,2 nibo", "C,2 nibo", "D,2 nibo", "E,2 nibo", "F,2 nibo"])
  expect summary(current, 2).ends_with("1 piece\n")
  expect summary(current, 3).ends_with("No. 2  Blue Tangail cotton: next in line\n")
  expect summary(current, 4).ends_with("No. 2  Blue Tangail cotton: number 2 on the waiting list\n")
  expect summary(current, 5).ends_with("No. 2  Blue Tangail cotton: number 3 on the waiting list\n")
}

test "a summary says when it might change" {
  expect summary(sale_of(["Rina,5 nibo", "Rina,cancel"]), 0)
    .ends_with("1 piece\n\nNot final: an unclear comment might change this order.\n")
}

// Nobody can list every refusal, so some of these words are made up.
test "no order is final after a claim word that an unknown word may reverse" (
  letters: List<u8>,
  place: u8,
  second: u8,
) {
  set_time_limit(120s)
  var made_up = "z"
  for letter in letters.first_items(6) { made_up.push('a' + letter % 26) }

  var said = each("chai", "21 nibo", "5 ta nibo", "✅ 2500 tk").words().list()
  said.insert(place % (said.size + 1), each(made_up[..], "না"))

  // She may write it with no sari in view, with her own, with another, or with both.
  time = "{second / 60}:{(second % 60).zero_pad(2)}"
  current = on_show(["0:00,Rina,12 nibo", "0:00,Mita,12 nibo", "{time},Rina,{said.join(" ")}"])
  expect current.queues.any(queue => queue.sari.number == 12 and not queue.are_pieces_final())
  expect summary(current, 0).contains("Not final")
}

test "a name can't add lines or terminal codes to a summary" {
  expect summary(sale_of(["\"Ri\x1bna\nTotal 0\",5 nibo"]), 0)
    .starts_with("Order for Ri\u{fffd}na Total 0\n\n")
}

test "only buyers with a piece have an order" {
  current = sale_of(["Rina,1 nibo", "Dipa,1 nibo", "Mita,2 nibo"])
  expect all_summaries(current) == [summary(current, 2), summary(current, 0)]
}

fn order_in(notebook: Notebook, who: Person) -> List<Text> {
  bought = notebook.bought(who)
  var lines: List<Text> = ["Order for {who.name}", ""]
  for item in bought {
    lines.push("No. {item.number} {item.price.with_commas()} {item.name}")
  }

  total = bought.sum(item => item.price).with_commas()
  lines.push("Total {total} {bought.size.with_noun("piece", "pieces")}")

  waited_for = notebook.entries.filter(entry => entry.unserved().has(who))
  if not waited_for.is_empty() { lines += ["", "Waiting, and not in the total:"] }
  for entry in waited_for {
    ahead = entry.unserved().find(who) else panic("she's waiting")
    turn = if ahead == 0 { "next in line" } else { "number {ahead + 1} on the waiting list" }
    lines.push("No. {entry.item.number} {entry.item.name}: {turn}")
  }

  if not notebook.is_final(who) {
    lines += ["", "Not final: an unclear comment might change this order."]
  }

  lines
}

fn unpadded(text: Str) -> List<Text> { text.lines().map(line => line.words().list().join(" ")) }

test "every line of every order agrees with a notebook" (script: Script) {
  current = script.sale()
  notebook = script.notebook()
  for id, buyer in current.thread.buyers {
    who = Person.from_name(buyer.name) else panic("she's in the script")
    expect unpadded(summary(current, id)) == order_in(notebook, who)
  }

  orders = Person.all
    .filter(who => not notebook.bought(who).is_empty())
    .map(who => order_in(notebook, who))
  divider: List<Text> = ["", "-".repeat(40), ""]
  expect unpadded(all_in_one(current)) == orders.join(divider)
}

test "a sari's name can't add lines to a summary" {
  pieces = each(0, 1)
  current =
    sale_from("number,name,pieces,price\n1,\"Silk\nTotal 0\",{pieces},10", "name,comment\nA,1 nibo")
  expect summary(current, 0).contains("Silk Total 0")
}

fn file_for(name: Str) -> Text { file_name(Buyer { key: name, name }) }

expect file_for("মিতা Roy").starts_with("মিতা-roy-")
expect file_for("Rina.") != file_for("Rina")
expect file_name(Buyer { key: "7", name: "Rina" }) != file_name(Buyer { key: "8", name: "Rina" })
expect file_for("../..").starts_with("buyer-")
expect file_for("মিতা".repeat(99)).size < 255

test "any buyer's file has a plain name" (name: Text) {
  expect not file_for(name).has('/')
    and not file_for(name).has(0)
    and not file_for(name).starts_with(".")
}
