// What one buyer gets, and what she's waiting for.
import ./meaning { BuyerId }
import ./queue { Queue }
import ./sale { QueueId, Sale }
import ./stock { Money }

// She gets one piece from each queue in `pieces`.
pub data Bundle { pieces: List<QueueId>, waiting: List<QueueId> }

pub fn Bundle.new(queues: [Queue], buyer: BuyerId) -> Bundle {
  claim every id in result.pieces { id < queues.size }
  claim every id, queue in queues {
    result.pieces.count(each => each == id)
      == if queue.holders().any(place => place.buyer == buyer) { 1 } else { 0 }
  }

  var pieces = List<QueueId>(), waiting = List<QueueId>()
  for id, queue in queues {
    place = queue.place_of(buyer) else continue
    if place < queue.sari.pieces { pieces.push(id) } else { waiting.push(id) }
  }

  Bundle { pieces, waiting }
}

pub fn Bundle.total(self, queues: [Queue]) -> Money { @pieces.sum(id => queues[id].sari.price) }

// Whether an unclear comment might change what the buyer gets. It may be her own, or one that
// flags a queue which she's in.
pub fn is_provisional(current: Sale, buyer: BuyerId) -> Bool {
  current.messages.any(message => message.buyer == buyer and message.meaning is :unclear(_))
    or current.queues.any(queue => queue.is_flagged() and queue.place_of(buyer) is not none)
}
