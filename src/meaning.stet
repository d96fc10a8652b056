// What a comment means for the queues.
import ./stock { SariNumber }

// A position in the sale's list of buyers.
pub type BuyerId = Size

// A position in the sale's list of comments, which has the earliest first.
pub type CommentId = Size

pub type Meaning = chat | request(Request)

pub data Request { claims: List<SariNumber> = [], cancels: List<SariNumber> = [] }

// All that a queue needs to know about a comment.
pub data Message { buyer: BuyerId, meaning: Meaning }

pub fn Meaning.cancels(self, sari: SariNumber) -> Bool {
  self is :request(request) and request.cancels.has(sari)
}

pub fn Meaning.claims(self, sari: SariNumber) -> Bool {
  self is :request(request) and request.claims.has(sari) and not request.cancels.has(sari)
}
