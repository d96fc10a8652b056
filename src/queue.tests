import ./meaning { Request }

type Person = rina | mita | shila | dipa
type Step = claim_it(Person) | cancel_it(Person) | claim_another(Person) | chat(Person)

fn message(step: Step) -> Message {
  match step {
    :claim_it(who) => Message { buyer: Int(who), meaning: :request(Request { claims: [12] }) }
    :cancel_it(who) => Message { buyer: Int(who), meaning: :request(Request { cancels: [12] }) }
    :claim_another(who) => Message { buyer: Int(who), meaning: :request(Request { claims: [7] }) }
    :chat(who) => Message { buyer: Int(who), meaning: :chat }
  }
}

fn queue_after(pieces: Size, steps: [Step]) -> Queue {
  Queue.new(Sari { number: 12, name: "Katan", pieces, price: 6500 }, steps.map(message))
}

fn people(claims: [Claim]) -> List<Person> { claims.map(place => Person.all[place.buyer]) }

test "the earliest claims get the pieces, and the rest wait" {
  queue = queue_after(2, [:claim_it(:shila), :chat(:dipa), :claim_it(:rina), :claim_it(:mita)])
  expect people(queue.holders()) == [:shila, :rina] and people(queue.waiting()) == [:mita]
  expect queue.line.map(place => place.comment) == [0, 2, 3]
}

test "a repeated claim adds nothing, and the first one keeps its place" {
  queue = queue_after(3, [:claim_it(:rina), :claim_it(:mita), :claim_it(:rina)])
  expect queue.holders() == [Claim { buyer: 0, comment: 0 }, Claim { buyer: 1, comment: 1 }]
}

test "one cancel passes the piece on, however often it was claimed" {
  queue = queue_after(1, [:claim_it(:rina), :claim_it(:rina), :claim_it(:mita), :cancel_it(:rina)])
  expect people(queue.holders()) == [:mita] and queue.waiting().is_empty()
}

test "a buyer who cancels and claims again goes to the back" {
  queue = queue_after(1, [:claim_it(:rina), :claim_it(:mita), :cancel_it(:rina), :claim_it(:rina)])
  expect people(queue.line) == [:mita, :rina]
}

test "a cancel doesn't undo a later claim" {
  expect people(queue_after(1, [:cancel_it(:rina), :claim_it(:rina)]).holders()) == [:rina]
}

test "with no pieces, everyone waits" {
  queue = queue_after(0, [:claim_it(:rina)])
  expect queue.holders().is_empty() and people(queue.waiting()) == [:rina]
}

// The model hands pieces over one at a time, as a seller would at her counter.
test "a queue agrees with a counter and a waiting list" (pieces: u8, steps: List<Step>) {
  var on_shelf = Int(pieces % 4), served = List<Person>(), waiting = List<Person>()
  for step in steps {
    match step {
      :claim_it(who) => if not served.has(who) and not waiting.has(who) { waiting.push(who) }
      :cancel_it(who) => {
        if served.has(who) { on_shelf += 1 }
        served.retain(other => other != who)
        waiting.retain(other => other != who)
      }
      :claim_another(_) | :chat(_) => {}
    }

    if on_shelf > 0 and not waiting.is_empty() {
      served.push(waiting.remove(0))
      on_shelf -= 1
    }
  }

  queue = queue_after(pieces % 4, steps)
  expect people(queue.holders()) == served and people(queue.waiting()) == waiting
}

// Rina writes something unclear, which may turn out to mean `intent`.
test "a queue that isn't flagged is the same whatever an unclear comment meant" (
  before: List<Step>,
  after: List<Step>,
) {
  (doubt, intent) = each(
    (Doubt { reason: :question, named: [12] }, Step.claim_it(:rina)),
    (Doubt { reason: :question, named: [12] }, Step.cancel_it(:rina)),
    (Doubt { reason: :question, named: [7] }, Step.claim_another(:rina)),
    (Doubt { reason: :no_number, may_claim_any: true }, Step.claim_it(:rina)),
    (Doubt { reason: :no_number, may_cancel_any: true }, Step.cancel_it(:rina)),
  )
  ignored = queue_after(2, before + [:chat(:rina)] + after)
  unclear = Message { buyer: 0, meaning: :unclear(doubt) }
  queue = Queue.new(ignored.sari, before.map(message) + [unclear] + after.map(message))

  expect queue.line == ignored.line
  expect queue.is_flagged() or queue.line == queue_after(2, before + [intent] + after).line
}
