// What one buyer gets, and what she's waiting for.
import ./meaning { BuyerId }
import ./queue { Queue }
import ./sale { QueueId }
import ./stock { Money }

// She gets one piece from each queue in `pieces`.
pub data Bundle { pieces: List<QueueId>, waiting: List<QueueId> }

pub fn Bundle.new(queues: [Queue], buyer: BuyerId) -> Bundle {
  claim every id in result.pieces { id < queues.size }
  claim every id, queue in queues {
    result.pieces.count(each => each == id)
      == if queue.holders().any(place => place.buyer == buyer) { 1 } else { 0 }
  }

  var pieces = List<QueueId>(), waiting = List<QueueId>()
  for id, queue in queues {
    place = queue.place_of(buyer) else continue
    if place < queue.sari.pieces { pieces.push(id) } else { waiting.push(id) }
  }

  Bundle { pieces, waiting }
}

pub fn Bundle.total(self, queues: [Queue]) -> Money { @pieces.sum(id => queues[id].sari.price) }
