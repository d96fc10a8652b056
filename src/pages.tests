import ./samples { sale_from }

test "however a number is written, it claims its sari and a search finds it" {
  number = each(1..=12)
  characters = "{number}".char_list()
  keycaps = characters.map(digit => "{digit}\u{fe0f}\u{20e3}").join("")
  written = each(
    keycaps,
    keycaps.replace("1️⃣0️⃣", "🔟"),
    characters.map(digit => "{digit}\u{200c}").join(""),
    characters.map(digit => "{"০১২৩৪৫৬৭৮৯".char_list()[Int(digit) - 48]}").join(""),
  )

  current =
    sale_from("number,name,pieces,price\n{number},Silk,1,900", "name,comment\nRina,{written} nibo")
  expect current.queues[0].holders().size == 1
  expect each(Page.comments, Page.queue(0)).find(current, "{number} nibo").size == 1
}
