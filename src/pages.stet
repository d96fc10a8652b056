// The pages that the seller can open, and what each one lists.
import unicode
import ./bundle { Bundle }
import ./digits
import ./meaning { BuyerId, CommentId }
import ./sale { QueueId, Sale }
import ./stock { Sari }
import ./tokens

pub type Page =
  | saris
  | buyers
  | set_aside
  | comments
  | queue(QueueId)
  | bundle(BuyerId)
  | comment(CommentId)

// The pages along the top of the screen.
pub table Tab | title: Str  | page: Page {
  saris       | "Saris"     | :saris
  buyers      | "Buyers"    | :buyers
  set_aside   | "Set aside" | :set_aside
  comments    | "Comments"  | :comments
}

// A row of a page. An entry is a comment as it stands in one sari's queue.
pub type Item = sari(QueueId) | buyer(BuyerId) | comment(CommentId) | entry(QueueId, CommentId)

pub fn Page.items(self, current: Sale) -> List<Item> {
  match self {
    :saris => List.filled_by(current.queues.size, queue => Item.sari(queue))
    :buyers => current.buyers_by_name().map(buyer => Item.buyer(buyer))
    :set_aside => current.unclear_comments.map(comment => Item.comment(comment))
    :comments => List.filled_by(current.thread.comments.size, comment => Item.comment(comment))
    :queue(queue) => current.history(queue).map(comment => Item.entry(queue, comment))
    :bundle(buyer) => bundle_items(current, buyer)
    :comment(_) => []
  }
}

// Lists her pieces, then what she's waiting for, and then her other requests.
fn bundle_items(current: Sale, buyer: BuyerId) -> List<Item> {
  bundle = Bundle.new(current.queues, buyer)
  var items = (bundle.pieces + bundle.waiting).map(id => {
    queue = current.queues[id]
    place = queue.place_of(buyer) else panic("she's in each queue of her bundle")
    Item.entry(id, queue.line[place].comment)
  })

  for comment, message in current.messages {
    if message.buyer != buyer { continue }
    if message.meaning is :unclear(_) {
      items.push(:comment(comment))
      continue
    }

    for queue in 0..current.queues.size {
      if current.outcome(queue, comment) is some(outcome) and outcome.place() is none {
        items.push(:entry(queue, comment))
      }
    }
  }

  items
}

// Returns the items that have what the seller typed, whatever its case or its digits' script.
pub fn Page.find(self, current: Sale, typed: Str) -> List<Item> {
  wanted = searchable(typed)
  if wanted.is_empty() {
    @items(current)
  } else {
    @items(current).filter(item => item.matches(current, wanted))
  }
}

fn searchable(text: Str) -> Text { digits.western(unicode.name_key(tokens.visible(text))) }

fn Item.matches(self, current: Sale, wanted: Str) -> Bool {
  match self {
    :sari(queue) => sari_matches(current.queues[queue].sari, wanted)
    :buyer(buyer) => searchable(current.buyer(buyer).full_name()).contains(wanted)
    :comment(comment) | :entry(_, comment) => {
      searchable("{current.author(comment)}\n{current.comment(comment).text}").contains(wanted)
    }
  }
}

// A number never matches a name, so that typing a sari's number always puts that sari first.
fn sari_matches(sari: Sari, wanted: Str) -> Bool {
  if wanted.to_u64() is some(number) { return "{sari.number}".starts_with("{number}") }
  searchable(sari.name).contains(wanted)
}

// Where Enter leads.
pub fn Item.page(self) -> Page {
  match self {
    :sari(queue) => :queue(queue)
    :buyer(buyer) => :bundle(buyer)
    :comment(comment) | :entry(_, comment) => :comment(comment)
  }
}

pub fn Item.comment_id(self) -> CommentId? {
  if self is :comment(comment) | :entry(_, comment) { comment } else { none }
}
