// Which unclear comments are late for a sari. A late one came after it had sold out, and can only
// change the waiting list, so it holds up no order.
import ./meaning { BuyerId, CommentId, Message }
import ./queue { Claim, Queue, is_canceled, might_affect, place_in, stands }
import ./stock { Sari, SariNumber }

// Whether there was a standing claim for every piece when `messages[at]` was written.
pub spec fn was_sold_out(messages: [Message], sari: Sari, at: Int) -> Bool {
  range_list(0, at).count(earlier => stands(messages, sari.number, earlier, at)) >= sari.pieces
}

// Whether `messages[at]` might give back a piece that its author gets, or win her one that she
// doesn't. `line` has the claims that stand in the end.
pub spec fn is_piece_at_stake(line: [Claim], messages: [Message], sari: Sari, at: Int) -> Bool {
  holders = line[..min(sari.pieces, line.size)]
  0 <= at < messages.size
    and messages[at].meaning is :unclear(doubt)
    and not is_canceled(messages, sari.number, at, messages.size)
    and if any place in holders { place.buyer == messages[at].buyer } {
      (doubt.may_cancel_any or doubt.named.has(sari.number))
        and any place in holders { place.buyer == messages[at].buyer and place.comment < at }
    } else {
      holders.size < sari.pieces or any place in holders { place.comment > at }
    }
}

// Whether `messages[at]` can only change the waiting list, if it flags the sari at all.
pub spec fn is_late(line: [Claim], messages: [Message], sari: Sari, at: Int) -> Bool {
  was_sold_out(messages, sari, at) and not is_piece_at_stake(line, messages, sari, at)
}

// Whether `not_late` has just the comments that flag the queue's sari, and aren't late for it.
pub spec fn has_right_lateness(queue: Queue, messages: [Message]) -> Bool {
  Queue { sari, line, not_late, .. } = queue
  (every at in not_late {
    might_affect(messages, sari.number, at) and not is_late(line, messages, sari, at)
  })
    and every at in 0..messages.size {
      if might_affect(messages, sari.number, at) and not is_late(line, messages, sari, at) {
        not_late.has(at)
      }
    }
}

// A line has one place for each claim before `limit` that stands at `end`.
pub proof fn line_counts_claims(
  line: [Claim],
  messages: [Message],
  sari: SariNumber,
  limit: Int,
  end: Int,
) {
  require limit >= 0
  require every i in 0..line.size {
    every j in i + 1..line.size { line[i].comment < line[j].comment }
  }

  require every place in line {
    place.comment < limit and stands(messages, sari, place.comment, end)
  }

  require every at in 0..limit {
    if stands(messages, sari, at, end) {
      any place in line { place.comment == at }
    }
  }

  claim line.size == range_list(0, limit).count(at => stands(messages, sari, at, end))

  if limit == 0 { return }
  if stands(messages, sari, limit - 1, end) {
    line_counts_claims(line[..line.size - 1], messages, sari, limit - 1, end)
  } else {
    line_counts_claims(line, messages, sari, limit - 1, end)
  }
}

// What a queue notes as it reads the comments. A later cancel can put a piece back in question, so
// it only learns at the end which of its doubts are late.
pub type Lateness {
  before_sold_out: List<CommentId>,
  after_sold_out: List<CommentId>,
  last_cancels: Map<BuyerId, CommentId>,
}

// Whether it has noted just these doubts, each on its own side of the sari's selling out.
pub spec fn Lateness.has_doubts(
  self,
  doubts: [CommentId],
  messages: [Message],
  sari: Sari,
) -> Bool {
  every at: CommentId {
    @before_sold_out.has(at) == (doubts.has(at) and not was_sold_out(messages, sari, at))
      and @after_sold_out.has(at) == (doubts.has(at) and was_sold_out(messages, sari, at))
  }
}

// Whether it has noted each buyer's last cancel before `end`.
pub spec fn Lateness.has_cancels(self, messages: [Message], sari: SariNumber, end: Int) -> Bool {
  end <= messages.size
    and (every buyer, cancel in @last_cancels {
      cancel < end and messages[cancel].buyer == buyer and messages[cancel].meaning.cancels(sari)
    })
    and every at in 0..end {
      if messages[at].meaning.cancels(sari) {
        @last_cancels.get(messages[at].buyer) is some(cancel) and cancel >= at
      }
    }
}

pub fn Lateness.new() -> Lateness {
  Lateness { before_sold_out: [], after_sold_out: [], last_cancels: Map() }
}

pub fn Lateness.note_doubt(edit self, at: CommentId, is_sold_out: Bool) {
  if is_sold_out { @after_sold_out.push(at) } else { @before_sold_out.push(at) }
}

pub fn Lateness.note_cancel(edit self, at: CommentId, buyer: BuyerId) { @last_cancels[buyer] = at }

// Returns the doubts that aren't late. `line` is the line after all the comments.
pub fn Lateness.not_late(self, sari: Sari, line: [Claim], messages: [Message]) -> List<CommentId> {
  still_open = @after_sold_out.filter(at => {
    is_withdrawn = @last_cancels.get(messages[at].buyer) is some(cancel) and cancel > at
    not is_withdrawn and might_move_a_piece(sari, line, at, messages[at])
  })

  @before_sold_out + still_open
}

// Even after a sari has sold out, an unclear comment may give back its author's piece, or claim one
// that a later cancel has freed.
fn might_move_a_piece(sari: Sari, line: [Claim], at: CommentId, message: Message) -> Bool {
  holders = line.first_items(sari.pieces)
  if place_in(holders, message.buyer) is some(place) {
    holders[place].comment < at
      and message.meaning is :unclear(doubt)
      and (doubt.may_cancel_any or doubt.named.has(sari.number))
  } else {
    holders.size < sari.pieces or holders.any(place => place.comment > at)
  }
}
