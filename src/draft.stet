// A decision about a comment, while the seller is typing it.
import ./meaning { CommentId, Doubt, Request }
import ./sale { Sale }
import ./stock { SariNumber, number_list }
import ./tokens

pub type Choice = claiming | canceling | neither

pub data Draft { comment: CommentId, choice: Choice, claims: Text, cancels: Text, error: Text = "" }

pub data Refusal { message: Text }

// Starts with the saris that the comment names, so that Enter is often all that's needed. It
// starts empty if they may not all be meant in the same way, as in "12 cancel 15 nibo".
pub fn Draft.new(current: Sale, comment: CommentId, choice: Choice) -> Draft {
  named = number_list(match current.messages[comment].meaning {
    :chat | :seller => []
    :request(Request { claims: saris, cancels: [] } | Request { claims: [], cancels: saris }) =>
      saris
    :claims_on_show(only) | :unclear(Doubt { named: [only], .. }) => [only]
    :request(_) | :unclear(_) => []
  })

  Draft {
    comment,
    choice,
    claims: if choice is :claiming { named } else { "" },
    cancels: if choice is :canceling { named } else { "" },
  }
}

pub fn Draft.request(self, current: Sale) -> Request {
  claims = numbers(@claims, current)
  cancels = numbers(@cancels, current)
  if claims.first_where(number => cancels.has(number)) is some(both) {
    fail Refusal { message: "Sari {both} can't be both claimed and canceled." }
  }

  if claims.is_empty() and cancels.is_empty() and @choice is not :neither {
    fail Refusal { message: "Type the sari's number." }
  }

  Request { claims, cancels }
}

fn numbers(typed: Str, current: Sale) -> List<SariNumber> {
  var found = List<SariNumber>()
  for token in tokens.split(typed) {
    if token.text == "," { continue }
    queue = current.queues.first_where(each => token.text.to_int() == each.sari.number)
      else fail Refusal { message: "\"{token.text}\" isn't a number in the stock." }
    found.push_unique(queue.sari.number)
  }

  found
}
