// The pages that the seller can open, and what each one lists.
import ./meaning { CommentId }
import ./sale { QueueId, Sale }

pub type Page = saris | queue(QueueId) | comment(CommentId)

// A row of a page. An entry is a comment as it stands in one sari's queue.
pub type Item = sari(QueueId) | entry(QueueId, CommentId)

pub fn Page.items(self, current: Sale) -> List<Item> {
  match self {
    :saris => List.filled_by(current.queues.size, queue => Item.sari(queue))
    :queue(queue) => current.history(queue).map(comment => Item.entry(queue, comment))
    :comment(_) => []
  }
}

// Where Enter leads.
pub fn Item.page(self) -> Page {
  match self {
    :sari(queue) => :queue(queue)
    :entry(_, comment) => :comment(comment)
  }
}
