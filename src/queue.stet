// Who is in line for one sari, and who gets its pieces.
import ./late { Lateness, has_right_lateness, line_counts_claims }
import ./meaning { BuyerId, CommentId, Doubt, Message }
import ./stock { Sari, SariNumber }

pub data Claim { buyer: BuyerId, comment: CommentId }

pub type Queue {
  pub readonly sari: Sari,
  pub readonly line: List<Claim>,
  // The unclear comments that might change the line.
  pub readonly doubts: List<CommentId>,
  // Those of them that aren't late. A late one can only change the waiting list.
  pub readonly not_late: List<CommentId>,
}
  // The earliest claim is first, and nobody has two places.
  claim every i in 0..@line.size {
    every j in i + 1..@line.size {
      @line[i].comment < @line[j].comment and @line[i].buyer != @line[j].buyer
    }
  }
  claim @doubts.is_sorted()

// Whether the author of `messages[at]` cancels the sari after it, and before `end`.
pub spec fn is_canceled(messages: [Message], sari: SariNumber, at: Int, end: Int) -> Bool {
  0 <= at and end <= messages.size and any later in at + 1..end {
    messages[later].buyer == messages[at].buyer and messages[later].meaning.cancels(sari)
  }
}

// Whether `messages[at]` is a claim that stands when the messages before `end` have been read. It
// does unless it has been canceled, or it repeats a claim that stood when it was written.
pub spec fn stands(messages: [Message], sari: SariNumber, at: Int, end: Int) -> Bool {
  0 <= at < end <= messages.size
    and messages[at].meaning.claims(sari)
    and not is_canceled(messages, sari, at, end)
    and every earlier in 0..at {
      if messages[earlier].buyer == messages[at].buyer and messages[earlier].meaning.claims(sari) {
        is_canceled(messages, sari, earlier, at)
      }
    }
}

// Whether the line has just the claims that stand, each with the buyer who made it.
pub spec fn is_line_for(line: [Claim], messages: [Message], sari: SariNumber, end: Int) -> Bool {
  (every place in line {
    stands(messages, sari, place.comment, end) and place.buyer == messages[place.comment].buyer
  })
    and every at in 0..end {
      if stands(messages, sari, at, end) {
        any place in line { place.comment == at }
      }
    }
}

// Whether `messages[at]` is an unclear comment that might claim the sari, or cancel a claim on it.
pub spec fn might_affect(messages: [Message], sari: SariNumber, at: Int) -> Bool {
  0 <= at < messages.size
    and messages[at].meaning is :unclear(doubt)
    and (doubt.named.has(sari)
      or doubt.may_claim_any
      or (doubt.may_cancel_any and any earlier in 0..at {
        messages[earlier].buyer == messages[at].buyer and stands(messages, sari, earlier, at)
      }))
}

pub spec fn are_doubts_for(
  doubts: [CommentId],
  messages: [Message],
  sari: SariNumber,
  end: Int,
) -> Bool {
  (every at in doubts { at < end and might_affect(messages, sari, at) }) and every at in 0..end {
    if might_affect(messages, sari, at) { doubts.has(at) }
  }
}

// Whether `meant` is the message itself, or something that its doubt allows it to mean for the
// sari.
pub spec fn could_mean(message: Message, meant: Message, sari: SariNumber) -> Bool {
  meant == message
    or (meant.buyer == message.buyer
      and message.meaning is :unclear(doubt)
      and (doubt.named.has(sari)
        or ((doubt.may_claim_any or not meant.meaning.claims(sari))
          and (doubt.may_cancel_any or not meant.meaning.cancels(sari)))))
}

// The seller can rely on a queue that has no flag: the same claims stand in it, whatever all of the
// unclear comments turn out to mean.
pub proof fn unflagged_queue_is_settled(
  messages: [Message],
  meant: [Message],
  sari: SariNumber,
  end: Int,
) {
  require meant.size == messages.size and 0 <= end <= messages.size
  require every at, message in messages {
    could_mean(message, meant[at], sari) and not might_affect(messages, sari, at)
  }

  claim every at in 0..end {
    stands(meant, sari, at, end) == stands(messages, sari, at, end)
  }

  if end > 0 { unflagged_queue_is_settled(messages, meant, sari, end - 1) }
}

pub fn Queue.new(sari: Sari, messages: [Message]) -> Queue {
  claim result.sari == sari
  claim is_line_for(result.line, messages, sari.number, messages.size)
  claim are_doubts_for(result.doubts, messages, sari.number, messages.size)
  claim has_right_lateness(result, messages)

  // Nobody is put in line by chat, by an unclear comment or by somebody else's claim.
  claim every place in result.line {
    messages[place.comment].buyer == place.buyer and match messages[place.comment].meaning {
      :request(request) => request.claims.has(sari.number)
      :claims_on_show(number) => number == sari.number
      :chat | :seller | :unclear(_) => false
    }
  }

  // Every sari's queue reads every comment, so this keeps to one pass, and does as little as it can
  // for a comment about another sari.
  var line = List<Claim>(), doubts = List<CommentId>(), lateness = Lateness.new()
  for at, message in messages {
    invariant is_line_for(line, messages, sari.number, at)
    invariant every i in 0..line.size {
      every j in i + 1..line.size {
        line[i].comment < line[j].comment and line[i].buyer != line[j].buyer
      }
    }

    invariant every earlier in 0..at {
      if messages[earlier].meaning.claims(sari.number)
          and not is_canceled(messages, sari.number, earlier, at) {
        any place in line { place.buyer == messages[earlier].buyer }
      }
    }

    invariant are_doubts_for(doubts, messages, sari.number, at) and doubts.is_sorted()
    invariant lateness.has_doubts(doubts, messages, sari)
    invariant lateness.has_cancels(messages, sari.number, at)

    proof line_counts_claims(line, messages, sari.number, at, at)
    if message.meaning is :unclear(doubt) {
      if might_change(line, sari.number, message.buyer, doubt) {
        doubts.push(at)
        lateness.note_doubt(at, is_sold_out: line.size >= sari.pieces)
      }
    } else if message.meaning.cancels(sari.number) {
      lateness.note_cancel(at, message.buyer)
      update(edit line, sari.number, at, message)
    } else if message.meaning.claims(sari.number) {
      update(edit line, sari.number, at, message)
    }
  }

  not_late = lateness.not_late(sari, line, messages)
  Queue { sari, line, doubts, not_late }
}

// Whether the buyer's unclear comment might change the line as it was when she wrote.
fn might_change(line: [Claim], sari: SariNumber, buyer: BuyerId, doubt: Doubt) -> Bool {
  doubt.may_claim_any
    or doubt.named.has(sari)
    or (doubt.may_cancel_any and place_in(line, buyer) is not none)
}

fn update(edit line: List<Claim>, sari: SariNumber, at: CommentId, message: Message) {
  // Only a buyer's own cancel can cost her her place. No other comment even moves her back.
  claim every i, place in old line {
    (place.buyer == message.buyer and message.meaning.cancels(sari))
      or (i < line.size and line[i] == place)
      or (i > 0 and line[i - 1] == place)
  }

  if message.meaning.cancels(sari) {
    if place_in(line, message.buyer) is some(place) { _ = line.remove(place) }
  } else if message.meaning.claims(sari) and place_in(line, message.buyer) is none {
    line.push(Claim { buyer: message.buyer, comment: at })
  }
}

pub fn place_in(line: [Claim], buyer: BuyerId) -> Size? {
  line.find_where(place => place.buyer == buyer)
}

// Counts from 0, which is the buyer who was first.
pub fn Queue.place_of(self, buyer: BuyerId) -> Size? { place_in(@line, buyer) }

pub fn Queue.is_flagged(self) -> Bool { not @doubts.is_empty() }

pub fn Queue.is_flagged_by(self, comment: CommentId) -> Bool {
  claim result == @doubts.has(comment)

  @doubts.get(@doubts.partition_point(at => at < comment)) == comment
}

// Whether the same buyers get the pieces, whatever the unclear comments meant. They do if all of
// those are late.
pub fn Queue.are_pieces_final(self) -> Bool { @not_late.is_empty() }

// The claims that get a piece each.
pub fn Queue.holders(self) -> [Claim] {
  claim result.size <= @sari.pieces
  claim result.size == @sari.pieces or result.size == @line.size
  claim result.size <= @line.size and result == @line[..result.size]

  @line.first_items(@sari.pieces)
}

pub fn Queue.waiting(self) -> [Claim] {
  claim @holders() + result == @line

  @line[@holders().size..]
}
