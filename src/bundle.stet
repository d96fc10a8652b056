// What one buyer gets, and what she's waiting for.
import ./late { is_late }
import ./meaning { BuyerId }
import ./queue { Queue, might_affect, stands }
import ./sale { QueueId, Sale }
import ./stock { Money }

// She gets one piece from each queue in `pieces`.
pub data Bundle { pieces: List<QueueId>, waiting: List<QueueId> }

pub spec fn gets_piece(queue: Queue, buyer: BuyerId) -> Bool {
  queue.holders().any(place => place.buyer == buyer)
}

pub spec fn waits(queue: Queue, buyer: BuyerId) -> Bool {
  queue.waiting().any(place => place.buyer == buyer)
}

// The prices of the pieces that the queues give her, in hundredths.
pub spec fn amount_owed(queues: [Queue], buyer: BuyerId) -> Int {
  queues.filter(queue => gets_piece(queue, buyer)).sum(queue => queue.sari.price.units)
}

pub fn Bundle.new(queues: [Queue], buyer: BuyerId) -> Bundle {
  claim every id in result.pieces { id < queues.size }
  claim every id, queue in queues {
    result.pieces.count(each => each == id)
      == if queue.holders().any(place => place.buyer == buyer) { 1 } else { 0 }
  }

  claim every id in result.waiting { id < queues.size }
  claim result.pieces.map(id => queues[id]) == queues.filter(queue => gets_piece(queue, buyer))
  claim result.waiting.map(id => queues[id]) == queues.filter(queue => waits(queue, buyer))
  claim result.pieces.sum(id => queues[id].sari.price.units) == amount_owed(queues, buyer)

  var pieces = List<QueueId>(), waiting = List<QueueId>()
  for id, queue in queues {
    place = queue.place_of(buyer) else continue
    if place < queue.sari.pieces { pieces.push(id) } else { waiting.push(id) }
  }

  Bundle { pieces, waiting }
}

pub fn Bundle.total(self, queues: [Queue]) -> Money {
  claim result.units == @pieces.sum(id => queues[id].sari.price.units)

  @pieces.sum(id => queues[id].sari.price)
}

// The rule for a final order. If she has a standing claim on a sari, or a comment that flags it,
// then every comment that flags it has to be late.
pub spec fn should_be_final(current: Sale, buyer: BuyerId) -> Bool {
  messages = current.messages
  not any queue in current.queues {
    (any at in 0..messages.size {
      might_affect(messages, queue.sari.number, at)
        and not is_late(queue.line, messages, queue.sari, at)
    })
      and any at, message in messages {
        message.buyer == buyer
          and (stands(messages, queue.sari.number, at, messages.size)
            or might_affect(messages, queue.sari.number, at))
      }
  }
}

// Whether no unclear comment can change which pieces she gets.
pub fn is_final(current: Sale, buyer: BuyerId) -> Bool {
  claim result == should_be_final(current, buyer)

  // Her order is never final while a set-aside comment might cancel one of her pieces.
  claim every queue in current.queues {
    every place in queue.holders() {
      every at, message in current.messages {
        if place.buyer == buyer
            and message.buyer == buyer
            and at > place.comment
            and message.meaning is :unclear(doubt)
            and (doubt.may_cancel_any or doubt.named.has(queue.sari.number)) {
          not result
        }
      }
    }
  }

  // She's never held up unless she has an unclear comment, or is in a flagged queue.
  claim if not result {
    (any message in current.messages { message.buyer == buyer and message.meaning is :unclear(_) })
      or any queue in current.queues { queue.is_flagged() and queue.place_of(buyer) is not none }
  }

  if current.queues.any(
    queue => not queue.are_pieces_final() and queue.place_of(buyer) is not none
  ) {
    return false
  }

  for at, message in current.messages {
    if message.buyer != buyer or message.meaning is not :unclear(_) { continue }
    if current.queues.any(queue => not queue.are_pieces_final() and queue.is_flagged_by(at)) {
      return false
    }
  }

  true
}
