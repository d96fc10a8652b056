// What one buyer gets, and what she's waiting for.
import ./meaning { BuyerId }
import ./queue { Queue, is_urgent, might_affect, stands }
import ./sale { QueueId, Sale }
import ./stock { Money }

// She gets one piece from each queue in `pieces`.
pub data Bundle { pieces: List<QueueId>, waiting: List<QueueId> }

pub spec fn gets_piece(queue: Queue, buyer: BuyerId) -> Bool {
  queue.holders().any(place => place.buyer == buyer)
}

pub spec fn waits(queue: Queue, buyer: BuyerId) -> Bool {
  queue.waiting().any(place => place.buyer == buyer)
}

// The prices of the pieces that the queues give her, in hundredths.
pub spec fn amount_owed(queues: [Queue], buyer: BuyerId) -> Int {
  queues.filter(queue => gets_piece(queue, buyer)).sum(queue => queue.sari.price.units)
}

pub fn Bundle.new(queues: [Queue], buyer: BuyerId) -> Bundle {
  claim every id in result.pieces { id < queues.size }
  claim every id, queue in queues {
    result.pieces.count(each => each == id)
      == if queue.holders().any(place => place.buyer == buyer) { 1 } else { 0 }
  }

  claim every id in result.waiting { id < queues.size }
  claim result.pieces.map(id => queues[id]) == queues.filter(queue => gets_piece(queue, buyer))
  claim result.waiting.map(id => queues[id]) == queues.filter(queue => waits(queue, buyer))
  claim result.pieces.sum(id => queues[id].sari.price.units) == amount_owed(queues, buyer)

  var pieces = List<QueueId>(), waiting = List<QueueId>()
  for id, queue in queues {
    place = queue.place_of(buyer) else continue
    if place < queue.sari.pieces { pieces.push(id) } else { waiting.push(id) }
  }

  Bundle { pieces, waiting }
}

pub fn Bundle.total(self, queues: [Queue]) -> Money {
  claim result.units == @pieces.sum(id => queues[id].sari.price.units)

  @pieces.sum(id => queues[id].sari.price)
}

// Whether an unclear comment might change what the buyer gets. It does if a sari has one that isn't
// late, and she has a standing claim on that sari or a comment that flags it.
pub spec fn is_in_doubt(current: Sale, buyer: BuyerId) -> Bool {
  messages = current.messages
  any queue in current.queues {
    (any at in 0..messages.size { is_urgent(queue.line, messages, queue.sari, at) })
      and any at, message in messages {
        message.buyer == buyer
          and (stands(messages, queue.sari.number, at, messages.size)
            or might_affect(messages, queue.sari.number, at))
      }
  }
}

pub fn is_provisional(current: Sale, buyer: BuyerId) -> Bool {
  claim result == is_in_doubt(current, buyer)

  // Her order is never final while a set-aside comment might cancel one of her pieces.
  claim every queue in current.queues {
    every place in queue.holders() {
      every at, message in current.messages {
        if place.buyer == buyer
            and message.buyer == buyer
            and at > place.comment
            and message.meaning is :unclear(doubt)
            and (doubt.may_cancel_any or doubt.named.has(queue.sari.number)) {
          result
        }
      }
    }
  }

  // She's never held up unless she has an unclear comment, or is in a flagged queue.
  claim if result {
    (any message in current.messages { message.buyer == buyer and message.meaning is :unclear(_) })
      or any queue in current.queues { queue.is_flagged() and queue.place_of(buyer) is not none }
  }

  if current.queues.any(queue => queue.holds_up_orders() and queue.place_of(buyer) is not none) {
    return true
  }

  for at, message in current.messages {
    if message.buyer != buyer or message.meaning is not :unclear(_) { continue }
    if current.queues.any(queue => queue.holds_up_orders() and queue.is_flagged_by(at)) {
      return true
    }
  }

  false
}
