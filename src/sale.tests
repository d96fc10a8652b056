import ./samples { on_show, sale_of, sample_sale, with_comments }

fn holders(current: Sale, number: Int) -> List<Text> {
  queue = current.queues.first_where(each => each.sari.number == number) else panic("it's listed")
  queue.holders().map(place => current.author(place.comment))
}

test "the sample's pieces go to the earliest standing claims" {
  sample = sample_sale()
  expect holders(sample, 1) == ["মিতা রায়"]
  expect holders(sample, 2) == ["Rina Das", "Tania Islam", "Dipa Sen"]
  expect holders(sample, 4) == ["Tania Islam", "Dipa Sen"]
  expect holders(sample, 5).is_empty()
  expect holders(sample, 12) == ["Farzana Haque"]
}

test "a sari's history starts with its line, and says what became of each comment" {
  current = sale_of([
    "Rina,1 nibo",
    "Mita,১ নিব",
    "Rina,1 cancel",
    "Dipa,2 nibo",
    "Dipa,1 nibo",
    "Mita,book 1",
    "Rina,1 nibo",
  ])
  expect current.history(0) == [1, 4, 6, 0, 2, 5]
  expect current.history(0).filter_map(comment => current.outcome(0, comment))
    == [:holds(0), :next(1), :waits(2), :was_canceled, :cancels, :repeats]
  expect current.outcome(0, 3) is none
}

fn flags(current: Sale) -> List<Int> {
  current.queues.filter(queue => queue.is_flagged()).map(queue => queue.sari.number)
}

fn flagged(lines: [Str]) -> List<Int> { flags(sale_of(lines)) }

test flagged {
  ["Rina,1 nibo", "Mita,hello"]                     => []
  ["Rina,1 nibo", "Mita,12 nibo?"]                  => [12]
  ["Rina,21"]                                       => [1, 2, 3, 4, 5, 7, 12, 15]
  ["Rina,nibo"]                                     => [1, 2, 3, 4, 5, 7, 12, 15]
  ["Mita,1 ar 2 nibo", "Rina,1 3 nibo", "Rina,cancel", "Rina,4 nibo"] => [1, 3]
  ["Rina,1 3 nibo", "Rina,1 cancel", "Rina,cancel"] => [3]
}

expect sample_sale().unclear_comments == [12, 22, 24]

fn after_deciding(current: Sale, comment: CommentId, meant: Request) -> Sale {
  var saved = Decisions {}
  saved.set(decisions.sources(current.thread)[comment], meant)
  current.with_decisions(saved)
}

test "a decided comment takes the place that its time gives it, and its flags go" {
  unsure = sale_of(["Rina,eta nibo", "Mita,1 nibo"])
  decided = after_deciding(unsure, 0, Request { claims: [1] })
  expect holders(decided, 1) == ["Rina"] and not decided.queues.any(queue => queue.is_flagged())
  expect holders(after_deciding(unsure, 0, Request {}), 1) == ["Mita"]
  expect decided.with_decisions(Decisions {}).messages == unsure.messages
}

test "a decision about a sari that has left the stock is set aside" {
  current = after_deciding(sale_of(["Rina,1 nibo"]), 0, Request { claims: [1, 99] })
  expect holders(current, 1).is_empty() and current.unclear_comments == [0]
}

fn flagged_after_deciding(meant: Request) -> List<Int> {
  flags(after_deciding(sale_of(["Mita,2 nibo", "Rina,1 3 nibo", "Rina,hmm"]), 2, meant))
}

// Sari 99 has left the stock, so it may now be any of the others.
test flagged_after_deciding {
  Request { cancels: [99] }             => [1, 3]
  Request { cancels: [5, 99] }          => [1, 3, 5]
  Request { claims: [99] }              => [1, 2, 3, 4, 5, 7, 12, 15]
  Request { claims: [5], cancels: [1] } => []
}

test "an invisible mark in a name doesn't get a buyer a second piece, or lose her cancel" {
  expect holders(sale_of(["Rina,2 nibo", "\u{200e}Rina,2 nibo"]), 2) == ["Rina"]
  expect holders(sale_of(["Rina,1 nibo", "Mita,1 nibo", "\u{200e}Rina,1 cancel"]), 1) == ["Mita"]
}

// Everybody claims sari 15, which has a piece for each of them.
fn buyers_despite(sellers: Str) -> List<Text> {
  file = """
    buyer_id,name,comment
    900,Mita,15 nibo
    7,Mita,15 nibo
    aB,Sari Ghor 24,15 nibo
    8,Moni,15 nibo
    8,মনি আপু,15 nibo
    """
  holders(with_comments(file, "seller: {sellers}"), 15)
}

// An entry matches a whole name that the account has used, or its exact id.
test buyers_despite {
  ""                           => ["Mita (900)", "Mita (7)", "Sari Ghor 24", "Moni"]
  "90, Ab, Sari, 24, Mita (7)" => ["Mita (900)", "Mita (7)", "Sari Ghor 24", "Moni"]
  "900,, aB\u{a0}"             => ["Mita (7)", "Moni"]
  "MITA"                       => ["Sari Ghor 24", "Moni"]
  "sari  \u{200e}ghor 24"      => ["Mita (900)", "Mita (7)", "Moni"]
  "মনি আপু"                     => ["Mita (900)", "Mita (7)", "Sari Ghor 24"]
  "7\nSeller: moni"            => ["Mita (900)", "Sari Ghor 24"]
}

test "a seller's name isn't a word in other people's comments" {
  current =
    with_comments("name,comment\nRina,12 nibo Moni\nBook,5 nibo\nMita,5 book", "seller: Moni, Book")
  expect current.unclear_comments == [0] and holders(current, 5) == ["Mita"]
}

test "a cancel needs its number, and the seller doesn't claim what she shows" {
  current = on_show(["0:30,Rina,15 nibo", "1:30,Rina,eta cancel", "1:40,Moni,sold"])
  expect holders(current, 15) == ["Rina"] and holders(current, 12).is_empty()
  expect current.unclear_comments == [1] and flags(current) == [15]
}

test "a sale on show may cross midnight" {
  file = "time,number\n23:59:00,12\n0:01:00,15\n0:03:00,"
  all = on_show(["23:59:30,Rina,sold", "0:00:30,Mita,sold", "0:02:00,Dipa,sold"], file)
  expect holders(all, 12) == ["Rina"] and all.outcome(6, 1) == :next(1)
  for current in [all, on_show(["0:02:00,Dipa,sold"], file)] {
    expect holders(current, 15) == ["Dipa"]
    expect not current.showings.misses(current.thread.times)
      and current.thread.line_out_of_order is none
  }
}
