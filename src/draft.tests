import ./decisions { Decisions }
import ./samples { sale_of }

fn typed(claims: Str, cancels: Str) -> Request {
  Draft { comment: 0, choice: :claiming, claims, cancels }.request(sale_of(["Rina,hmm"]))
}

expect typed("১২, 3 12", " 07") == Request { claims: [12, 3], cancels: [7] }
expect typed("99", "") fails Refusal { message: "\"99\" isn't a number in the stock." }
expect typed("1-3", "") fails Refusal { message: "\"-\" isn't a number in the stock." }
expect typed("1", "১") fails Refusal { message: "Sari 1 can't be both claimed and canceled." }
expect typed("", "") fails Refusal { message: "Type the sari's number." }

test "a draft starts with the saris that the comment names" {
  current = sale_of(["Rina,12 3 nibo"])
  expect Draft.new(current, 0, :claiming).request(current) == Request { claims: [3, 12] }
  expect Draft.new(current, 0, :canceling).request(current) == Request { cancels: [3, 12] }
  expect Draft.new(current, 0, :neither).request(current) == Request {}
}

test "a draft for a plain request starts with its saris too" {
  current = sale_of([each("Rina,12 nibo", "Rina,12 cancel")])
  expect Draft.new(current, 0, :claiming).request(current) == Request { claims: [12] }
}

test "an unclear comment's sari is suggested only if it names no other" (said: List<u8>) {
  choices: List<Text> = ["12", "১৫", "2 ta", "3-4", "nibo", "cancel", "eta"]
  named: List<List<Int>> = [[12], [15], [2], [3, 4], [], [], []]
  picks = said.first_items(4).map(pick => pick % choices.size)
  current = sale_of(["Rina,nibo {picks.map(pick => choices[pick]).join(" ")}?"])
  saris = Set.of(picks.flat_map(pick => named[pick])).keys()
  only = if saris is [sari] { "{sari}" } else { "" }

  (claiming, canceling) = (Draft.new(current, 0, :claiming), Draft.new(current, 0, :canceling))
  expect claiming.claims == only and claiming.cancels == ""
  expect canceling.claims == "" and canceling.cancels == only
}

test "nothing is suggested for a comment that was decided to claim one sari and cancel another" {
  current = sale_of(["Rina,12 cancel 15 nibo"])
  var saved = Decisions {}
  saved.set(decisions.sources(current.thread)[0], Request { claims: [15], cancels: [12] })
  again = Draft.new(current.with_decisions(saved), 0, each(:claiming, :canceling))
  expect again.claims == "" and again.cancels == ""
}
