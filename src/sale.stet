// A whole sale: what each comment means, and the queue for each sari.
import unicode
import ./comments { Buyer, Comment, Thread }
import ./meaning { BuyerId, CommentId, Message }
import ./queue { Queue, are_doubts_for, is_line_for }
import ./reading
import ./stock { Sari }
import ./words { Words }

// A position in the sale's list of queues.
pub type QueueId = Size

pub type Sale {
  pub readonly buyers: List<Buyer>,
  pub readonly comments: List<Comment>,
  pub readonly messages: List<Message>,
  pub readonly queues: List<Queue>,
}
  claim @messages.size == @comments.size
  claim every at, message in @messages { message.buyer == @comments[at].buyer }
  claim every queue in @queues {
    is_line_for(queue.line, @messages, queue.sari.number, @messages.size)
      and are_doubts_for(queue.doubts, @messages, queue.sari.number, @messages.size)
  }

// What became of a comment in one sari's queue. A place counts from 0.
pub type Outcome =
  | holds(Size)
  | next(Size)
  | waits(Size)
  | repeats
  | was_canceled
  | cancels
  | unclear

// Returns none unless the comment is a standing claim.
pub fn Outcome.place(self) -> Size? {
  if self is :holds(place) | :next(place) | :waits(place) { place } else { none }
}

pub fn Sale.new(saris: [Sari], thread: Thread, vocabulary: Words) -> Sale {
  claim result.comments == thread.comments
  claim result.queues.map(queue => queue.sari) == saris

  listed = Set.of(saris.map(sari => sari.number))
  messages = thread.comments.map(comment => Message {
    buyer: comment.buyer,
    meaning: reading.read(comment.text, vocabulary, listed),
  })

  queues = saris.map(sari => Queue.new(sari, messages))
  Sale { buyers: thread.buyers, comments: thread.comments, messages, queues }
}

pub fn Sale.author(self, comment: CommentId) -> Str { @buyers[@comments[comment].buyer].name }

// Leaves out the viewers who only chatted.
pub fn Sale.buyers_by_name(self) -> List<BuyerId> {
  asking =
    Set.of(@messages.filter_map(each => if each.meaning is :chat { none } else { each.buyer }))
  named = asking.keys().map(buyer => (unicode.name_key(@buyers[buyer].name), buyer))
  named.sorted().map(((_, buyer)) => buyer)
}

// Returns none if the comment has nothing to do with that sari.
pub fn Sale.outcome(self, queue_id: QueueId, comment: CommentId) -> Outcome? {
  queue = @queues[queue_id]
  message = @messages[comment]
  if message.meaning is :unclear(_) and queue.doubts.has(comment) { return :unclear }
  if message.meaning.cancels(queue.sari.number) { return :cancels }
  if not message.meaning.claims(queue.sari.number) { return none }

  place = queue.place_of(message.buyer) else return :was_canceled
  standing = queue.line[place].comment
  if comment < standing { return :was_canceled }
  if comment > standing { return :repeats }

  pieces = queue.sari.pieces
  if place < pieces {
    :holds(place)
  } else if place == pieces {
    :next(place)
  } else {
    :waits(place)
  }
}

// The comments about a sari: the standing claims, then the unclear comments, and then the rest.
pub fn Sale.history(self, queue_id: QueueId) -> List<CommentId> {
  queue = @queues[queue_id]
  var history: List<CommentId> = queue.line.map(place => place.comment)
  standing = Set.of(history)
  history.extend(queue.doubts)
  for at, message in @messages {
    is_about_it =
      message.meaning.claims(queue.sari.number) or message.meaning.cancels(queue.sari.number)
    if is_about_it and not standing.has(at) { history.push(at) }
  }

  history
}

// The comments that are set aside for the seller to read.
pub fn Sale.unclear_comments(self) -> List<CommentId> {
  claim every at, message in @messages { result.has(at) == (message.meaning is :unclear(_)) }

  var unclear = List<CommentId>()
  for at, message in @messages {
    if message.meaning is :unclear(_) { unclear.push(at) }
  }

  unclear
}
