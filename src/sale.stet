// A whole sale: what each comment means, and the queue for each sari.
import unicode
import ./buyers { Buyer }
import ./comments { Comment, Thread }
import ./decisions { Decisions }
import ./late { has_right_lateness }
import ./meaning { BuyerId, CommentId, Doubt, Meaning, Message, Request }
import ./queue { Queue, are_doubts_for, is_line_for }
import ./reading
import ./sellers { Sellers }
import ./shown { Showings }
import ./stock { Sari, SariNumber }
import ./words { Words }

// A position in the sale's list of queues.
pub type QueueId = Size

pub type Sale {
  pub readonly thread: Thread,
  pub readonly sellers: Sellers,
  pub readonly showings: Showings,
  // How each comment is read. A decision of the seller's overrides that.
  readings: List<Meaning>,
  pub readonly decided: Map<CommentId, Request>,
  pub readonly messages: List<Message>,
  // Those that are set aside for the seller to read. They're kept, since every frame counts them.
  pub readonly unclear_comments: List<CommentId>,
  pub readonly queues: List<Queue>,
}
  claim @messages.size == @thread.comments.size
  claim every at, message in @messages { message.buyer == @thread.comments[at].buyer }
  claim every at, message in @messages {
    @unclear_comments.has(at) == (message.meaning is :unclear(_))
  }
  claim @readings.size == @messages.size
  claim every at, comment in @thread.comments {
    (@readings[at] is :seller) == @sellers.accounts.has(comment.buyer)
  }
  // A decided comment is only set aside again if one of its saris has no queue.
  claim every at, meant in @decided {
    if at < @messages.size and @messages[at].meaning is :unclear(_) {
      any number in meant.claims + meant.cancels {
        every queue in @queues { queue.sari.number != number }
      }
    }
  }
  claim every at, message in @messages {
    if @decided.get(at) is some(meant) {
      follows_decision(message.meaning, meant)
    } else {
      message.meaning == @readings[at]
    }
  }
  // The seller's own comments never take a place or flag a queue, unless she has decided them.
  claim every queue in @queues {
    every at, comment in @thread.comments {
      if @sellers.accounts.has(comment.buyer) and not @decided.has(at) {
        not queue.doubts.has(at) and not queue.line.any(place => place.comment == at)
      }
    }
  }
  // With two queues for one number, a claim would get a piece from each.
  claim @queues.all_distinct(queue => queue.sari.number)
  claim every queue in @queues {
    is_line_for(queue.line, @messages, queue.sari.number, @messages.size)
      and are_doubts_for(queue.doubts, @messages, queue.sari.number, @messages.size)
      and has_right_lateness(queue, @messages)
  }

// A decided comment asks for just what the seller said. If it can't, it's set aside, with a doubt
// that covers any other number that its saris may have been given.
spec fn follows_decision(meaning: Meaning, meant: Request) -> Bool {
  match meaning {
    :chat => meant.claims.is_empty() and meant.cancels.is_empty()
    :seller | :claims_on_show(_) => false
    :request(request) => request == meant
    :unclear(doubt) => doubt.named == meant.claims + meant.cancels
      and doubt.may_claim_any == (meant.claims.size > 0)
      and doubt.may_cancel_any == (meant.cancels.size > 0)
  }
}

// What became of a comment in one sari's queue. A place counts from 0.
pub type Outcome =
  | holds(Size)
  | next(Size)
  | waits(Size)
  | repeats
  | was_canceled
  | cancels
  | unclear

// Returns none unless the comment is a standing claim.
pub fn Outcome.place(self) -> Size? {
  if self is :holds(place) | :next(place) | :waits(place) { place } else { none }
}

pub fn Sale.new(
  saris: [Sari],
  take thread: Thread,
  vocabulary: Words,
  take showings: Showings,
  saved: Decisions,
) -> Sale {
  proved require saris.all_distinct(sari => sari.number)
  claim identical(result.thread, thread) and identical(result.showings, showings)
  claim result.sellers == Sellers.new(vocabulary.sellers, thread.buyers)
  claim result.decided == saved.by_comment(thread)
  claim result.queues.map(queue => queue.sari) == saris
  claim every at, comment in thread.comments {
    if not result.sellers.accounts.has(comment.buyer) {
      result.readings[at]
        == reading.read_in_view(comment.text, vocabulary, numbers_of(saris), result.in_view(at))
    }
  }

  claim every at, message in result.messages {
    if result.decided.get(at) is some(meant) {
      message.meaning == as_decided(meant, numbers_of(saris))
    }
  }

  // Unless it's decided, a comment with no number only claims the one sari in view, and never
  // cancels.
  claim every at, comment in thread.comments {
    if not result.decided.has(at) and not reading.has_a_number(comment.text, numbers_of(saris)) {
      every sari: SariNumber {
        not result.messages[at].meaning.cancels(sari)
          and if result.messages[at].meaning.claims(sari) { result.in_view(at) == [sari] }
      }
    }
  }

  listed = numbers_of(saris)
  sellers = Sellers.new(vocabulary.sellers, thread.buyers)
  readings = List.filled_by(thread.comments.size, at => {
    comment = thread.comments[at]
    if sellers.accounts.has(comment.buyer) { return Meaning.seller }
    reading.read_in_view(comment.text, vocabulary, listed, showings.in_view(thread.times.get(at)))
  })

  assemble(saris, thread, sellers, showings, readings, saved)
}

fn numbers_of(saris: [Sari]) -> Set<SariNumber> { Set.of(saris.map(sari => sari.number)) }

// Adding shown.csv only changes the meaning of comments that were set aside, and not decided.
pub proof fn showing_changes_only_unclear_comments(
  saris: [Sari],
  thread: Thread,
  vocabulary: Words,
  showings: Showings,
  saved: Decisions,
  without: Sale,
  added: Sale,
  at: CommentId,
) {
  require saris.all_distinct(sari => sari.number) and at < thread.comments.size
  require identical(without, Sale.new(saris, thread, vocabulary, Showings.new(), saved))
  require identical(added, Sale.new(saris, thread, vocabulary, showings, saved))
  claim if without.decided.has(at) or without.messages[at].meaning is not :unclear(_) {
    added.messages[at] == without.messages[at]
  }

  prove identical(added.thread, without.thread)
  prove added.decided == saved.by_comment(thread)
  prove added.decided.get(at) == without.decided.get(at)
  prove added.sellers.accounts.has(thread.comments[at].buyer)
    == without.sellers.accounts.has(thread.comments[at].buyer)
  prove if without.readings[at] is not :unclear(_) { added.readings[at] == without.readings[at] }
}

// Works out every queue again, so that a comment which is decided late still has its own place.
pub fn Sale.with_decisions(self, saved: Decisions) -> Sale {
  claim result.thread == @thread and result.sellers == @sellers and result.readings == @readings
  claim result.showings == @showings
  claim result.decided == saved.by_comment(@thread)
  claim result.queues.map(queue => queue.sari) == @queues.map(queue => queue.sari)

  saris = @queues.map(queue => queue.sari)
  assemble(saris, copy @thread, copy @sellers, copy @showings, copy @readings, saved)
}

fn assemble(
  saris: [Sari],
  take thread: Thread,
  take sellers: Sellers,
  take showings: Showings,
  take readings: List<Meaning>,
  saved: Decisions,
) -> Sale {
  require readings.size == thread.comments.size
  proved require every at, comment in thread.comments {
    (readings[at] is :seller) == sellers.accounts.has(comment.buyer)
  }

  proved require saris.all_distinct(sari => sari.number)

  listed = numbers_of(saris)
  decided = saved.by_comment(thread)
  messages = List.filled_by(readings.size, at => Message {
    buyer: thread.comments[at].buyer,
    meaning: if decided.get(at) is some(meant) { as_decided(meant, listed) } else { readings[at] },
  })

  queues = saris.map(sari => Queue.new(sari, messages))
  unclear_comments = unclear_among(messages)
  Sale { thread, sellers, showings, readings, decided, messages, unclear_comments, queues }
}

fn unclear_among(messages: [Message]) -> List<CommentId> {
  claim every at, message in messages { result.has(at) == (message.meaning is :unclear(_)) }

  var unclear = List<CommentId>()
  for at, message in messages {
    if message.meaning is :unclear(_) { unclear.push(at) }
  }

  unclear
}

// A decision is set aside if one of its saris has since left the stock list, and may have been
// given another number.
fn as_decided(meant: Request, listed: Set<SariNumber>) -> Meaning {
  claim follows_decision(result, meant)
  claim (result is :unclear(_))
    == any number in meant.claims + meant.cancels { not listed.has(number) }

  named = meant.claims + meant.cancels
  if named.is_empty() { return :chat }
  gone = named.first_where(number => not listed.has(number)) else return :request(meant)
  :unclear(Doubt {
    reason: :unlisted("{gone}"),
    named,
    may_claim_any: not meant.claims.is_empty(),
    may_cancel_any: not meant.cancels.is_empty(),
  })
}

pub fn Sale.buyer(self, id: BuyerId) -> read Buyer { @thread.buyers[id] }

pub fn Sale.comment(self, id: CommentId) -> read Comment { @thread.comments[id] }

pub fn Sale.author(self, comment: CommentId) -> Text { @buyer(@comment(comment).buyer).full_name() }

pub fn Sale.in_view(self, comment: CommentId) -> List<SariNumber> {
  @showings.in_view(@thread.times.get(comment))
}

// Leaves out the viewers who only chatted, and the seller unless a decision makes her a buyer.
pub fn Sale.buyers_by_name(self) -> List<BuyerId> {
  claim result.all_distinct(buyer => buyer)
  claim every buyer: BuyerId {
    result.has(buyer) == any message in @messages {
      message.buyer == buyer and message.meaning is not :chat | :seller
    }
  }

  asking = Set.of(@messages.filter_map(each => if each.meaning is :chat | :seller {
    none
  } else {
    each.buyer
  }))

  named = asking.keys().map(buyer => (unicode.name_key(@buyer(buyer).full_name()), buyer))

  prove named.all_distinct(pair => pair.1)
  prove every buyer: BuyerId {
    asking.has(buyer) == any pair in named { pair.1 == buyer }
  }

  spec unsorted = named
  in_order = named.sorted()
  proof permutation_distinct(in_order, unsorted, pair => pair.1)

  in_order.map(((_, buyer)) => buyer)
}

// Returns none if the comment has nothing to do with that sari.
pub fn Sale.outcome(self, queue_id: QueueId, comment: CommentId) -> Outcome? {
  // The screen says "gets a piece" and "next in line" of just the claims that do, and that are.
  claim (result is some(:holds(_)))
    == @queues[queue_id].holders().any(place => place.comment == comment)
  claim (result is some(:next(_)))
    == (@queues[queue_id].waiting().first() is some(place) and place.comment == comment)

  // A standing claim is shown with its own place, and no other comment has one.
  claim (result is some(found) and found.place() is not none)
    == @queues[queue_id].line.any(place => place.comment == comment)
  claim if result is some(found) and found.place() is some(at) {
    at < @queues[queue_id].line.size and @queues[queue_id].line[at].comment == comment
  }

  queue = @queues[queue_id]
  message = @messages[comment]
  if message.meaning is :unclear(_) and queue.is_flagged_by(comment) { return :unclear }
  if message.meaning.cancels(queue.sari.number) { return :cancels }
  if not message.meaning.claims(queue.sari.number) { return none }

  place = queue.place_of(message.buyer) else return :was_canceled
  standing = queue.line[place].comment
  if comment < standing { return :was_canceled }
  if comment > standing { return :repeats }

  pieces = queue.sari.pieces
  if place < pieces {
    :holds(place)
  } else if place == pieces {
    :next(place)
  } else {
    :waits(place)
  }
}

// The comments about a sari: the standing claims, then the unclear comments, and then the rest.
pub fn Sale.history(self, queue_id: QueueId) -> List<CommentId> {
  queue = @queues[queue_id]
  var history: List<CommentId> = queue.line.map(place => place.comment)
  standing = Set.of(history)
  history.extend(queue.doubts)
  for at, message in @messages {
    is_about_it =
      message.meaning.claims(queue.sari.number) or message.meaning.cancels(queue.sari.number)
    if is_about_it and not standing.has(at) { history.push(at) }
  }

  history
}
