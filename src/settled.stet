// Proves that the seller can send a final order before she has read the late comments. In each
// lemma, `meant` is what the messages turn out to mean, and `after` is the queue that this gives.
import ./bundle { gets_piece, should_be_final }
import ./late { has_right_lateness }
import ./meaning { BuyerId, Message }
import ./queue { Queue, could_mean, is_canceled, is_line_for, might_affect, stands }
import ./sale { QueueId, Sale }
import ./stock { SariNumber }

// A buyer whose order is final neither loses a piece nor gains one.
pub proof fn final_order_keeps_its_pieces(
  current: Sale,
  meant: [Message],
  id: QueueId,
  after: Queue,
  buyer: BuyerId,
) {
  require id < current.queues.size
  require is_outcome(current.queues[id], current.messages, after, meant)
  require should_be_final(current, buyer)
  claim gets_piece(after, buyer) == gets_piece(current.queues[id], buyer)

  queue = current.queues[id]
  if queue.are_pieces_final() {
    late_comments_move_no_piece(queue, current.messages, after, meant, buyer)
  } else {
    no_stranger_joins(queue, current.messages, after, meant)
  }
}

spec fn is_outcome(queue: Queue, messages: [Message], after: Queue, meant: [Message]) -> Bool {
  after.sari == queue.sari
    and meant.size == messages.size
    and (every at, message in messages { could_mean(message, meant[at], queue.sari.number) })
    and is_line_for(after.line, meant, queue.sari.number, meant.size)
}

// The same buyers get the pieces of a sari that shows `+`.
pub proof fn late_comments_move_no_piece(
  queue: Queue,
  messages: [Message],
  after: Queue,
  meant: [Message],
  buyer: BuyerId,
) {
  require is_line_for(queue.line, messages, queue.sari.number, messages.size)
  require has_right_lateness(queue, messages) and queue.are_pieces_final()
  require is_outcome(queue, messages, after, meant)
  claim gets_piece(after, buyer) == gets_piece(queue, buyer)

  sari = queue.sari
  holders = queue.holders()

  // Each buyer with a piece is still in line, by a claim that's no later.
  prove every i in 0..holders.size {
    any place in after.line {
      place.buyer == holders[i].buyer and place.comment <= holders[i].comment
    }
  } by {
    has_a_standing_claim(meant, sari.number, holders[i].comment)
  }

  // Anybody else in line comes after a claim for every piece.
  prove every j in 0..after.line.size {
    if not gets_piece(queue, after.line[j].buyer) {
      holders.size == sari.pieces
        and every place in holders { place.comment < after.line[j].comment }
    }
  } by {
    at = after.line[j].comment
    if messages[at].meaning.claims(sari.number) { has_a_standing_claim(messages, sari.number, at) }
  }

  if after.place_of(buyer) is some(j) {
    if gets_piece(queue, buyer) {
      pigeonhole(after.line[..j + 1], place => place.buyer, holders.map(place => place.buyer))
    } else {
      pigeonhole(holders, place => place.buyer, after.line[..j].map(place => place.buyer))
    }
  }
}

// A buyer can only end up in line if she has a standing claim, or a comment that flags the sari.
proof fn no_stranger_joins(queue: Queue, messages: [Message], after: Queue, meant: [Message]) {
  require is_outcome(queue, messages, after, meant)
  claim every place in after.line {
    any at, message in messages {
      message.buyer == place.buyer
        and (stands(messages, queue.sari.number, at, messages.size)
          or might_affect(messages, queue.sari.number, at))
    }
  } by {
    if messages[place.comment].meaning.claims(queue.sari.number) {
      has_a_standing_claim(messages, queue.sari.number, place.comment)
    }
  }
}

// A claim that's never canceled either stands, or repeats one that does.
proof fn has_a_standing_claim(messages: [Message], sari: SariNumber, at: Int) {
  require 0 <= at < messages.size and messages[at].meaning.claims(sari)
  require not is_canceled(messages, sari, at, messages.size)
  claim any first in 0..=at {
    messages[first].buyer == messages[at].buyer and stands(messages, sari, first, messages.size)
  }

  prove every earlier in 0..at {
    if messages[earlier].buyer == messages[at].buyer
        and messages[earlier].meaning.claims(sari)
        and not is_canceled(messages, sari, earlier, at) {
      any first in 0..=earlier {
        messages[first].buyer == messages[at].buyer and stands(messages, sari, first, messages.size)
      }
    }
  } by {
    has_a_standing_claim(messages, sari, earlier)
  }
}
