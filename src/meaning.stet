// What a comment means for the queues.
import ./stock { SariNumber }

// A position in the sale's list of buyers.
pub type BuyerId = Size

// A position in the sale's list of comments, which has the earliest first.
pub type CommentId = Size

// `seller` is a comment by the seller or a helper, whatever its words are. `claims_on_show` is a
// claim that rests on shown.csv.
pub type Meaning = chat | seller | request(Request) | claims_on_show(SariNumber) | unclear(Doubt)

pub data Request { claims: List<SariNumber> = [], cancels: List<SariNumber> = [] }

// Why a comment was set aside, and what it might ask for.
pub data Doubt {
  reason: Reason,
  // It might claim or cancel any of these.
  named: List<SariNumber> = [],
  may_claim_any: Bool = false,
  may_cancel_any: Bool = false,
}

pub type Reason =
  | no_number
  | no_request_word
  | unlisted(Text)
  | claims_and_cancels
  | question
  | scattered_numbers
  | split_number(SariNumber)
  | unexpected(Text)

pub fn Reason.explanation(self) -> Text {
  match self {
    :no_number => "no sari number"
    :no_request_word => "no claim or cancel word"
    :unlisted(number) => "{number} isn't in the stock"
    :claims_and_cancels => "both claims and cancels"
    :question => "may be a question"
    :scattered_numbers => "numbers aren't one list"
    :split_number(number) => "may mean {number}"
    :unexpected(word) => "unsure of \"{word}\""
  }
}

// All that a queue needs to know about a comment.
pub data Message { buyer: BuyerId, meaning: Meaning }

pub fn Meaning.cancels(self, sari: SariNumber) -> Bool {
  // The queue's claims rely on this, and on `claims` below.
  claim match self {
    :chat | :seller | :claims_on_show(_) | :unclear(_) => not result
    :request(request) => result == any number in request.cancels { number == sari }
  }

  self is :request(request) and request.cancels.has(sari)
}

// The program never both claims and cancels a sari, but an edited decisions file could.
pub fn Meaning.claims(self, sari: SariNumber) -> Bool {
  claim match self {
    :chat | :seller | :unclear(_) => not result
    :claims_on_show(number) => result == (number == sari)
    :request(request) =>
      result == (not @cancels(sari) and any number in request.claims { number == sari })
  }

  if self is :claims_on_show(number) { return number == sari }
  self is :request(request) and request.claims.has(sari) and not request.cancels.has(sari)
}
