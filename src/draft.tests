import ./samples { sale_of }

fn typed(claims: Str, cancels: Str) -> Request {
  Draft { comment: 0, choice: :claiming, claims, cancels }.request(sale_of(["Rina,hmm"]))
}

expect typed("১২, 3 12", " 07") == Request { claims: [12, 3], cancels: [7] }
expect typed("99", "") fails Refusal { message: "\"99\" isn't a number in the stock." }
expect typed("1-3", "") fails Refusal { message: "\"-\" isn't a number in the stock." }
expect typed("1", "১") fails Refusal { message: "Sari 1 can't be both claimed and canceled." }
expect typed("", "") fails Refusal { message: "Type the sari's number." }

test "a draft starts with the saris that the comment names" {
  current = sale_of(["Rina,12 3 nibo"])
  expect Draft.new(current, 0, :claiming).request(current) == Request { claims: [3, 12] }
  expect Draft.new(current, 0, :canceling).request(current) == Request { cancels: [3, 12] }
  expect Draft.new(current, 0, :neither).request(current) == Request {}
}

test "a draft for a plain request starts with its saris too" {
  current = sale_of([each("Rina,12 nibo", "Rina,12 cancel")])
  expect Draft.new(current, 0, :claiming).request(current) == Request { claims: [12] }
}
