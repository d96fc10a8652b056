// A bundle as an order summary, in plain text that can be printed or sent to the buyer.
import codec
import printf
import sha256
import unicode
import ./bundle { Bundle, is_provisional }
import ./comments { Buyer }
import ./meaning { BuyerId }
import ./sale { Sale }
import ./stock { money_text }
import ./tokens

// File systems allow 255 bytes in a name, and Bengali takes three for each character.
const max_name_bytes = 120

pub fn summary(current: Sale, buyer: BuyerId) -> Text {
  bundle = Bundle.new(current.queues, buyer)
  var text = "Order for {printable(current.buyer(buyer).name)}\n\n{bill(current, bundle)}"

  if not bundle.waiting.is_empty() { text.add("\nWaiting, and not in the total:\n") }
  for id in bundle.waiting {
    queue = current.queues[id]
    place = queue.place_of(buyer) else panic("she's in each queue of her bundle")
    turn = place - queue.sari.pieces + 1
    status = if turn == 1 { "next in line" } else { "number {turn} on the waiting list" }
    text.add("No. {queue.sari.number}  {printable(queue.sari.name)}: {status}\n")
  }

  if is_provisional(current, buyer) {
    text.add("\nNot final: an unclear comment might change this order.\n")
  }

  text
}

// The name comes last, so that a Bengali one can't push the prices out of line.
fn bill(current: Sale, bundle: Bundle) -> Text {
  var rows: List<List<Text>> = bundle.pieces.map(id => {
    sari = current.queues[id].sari
    ["No. {sari.number}", money_text(sari.price), printable(sari.name)]
  })

  count = bundle.pieces.size.with_noun("piece", "pieces")
  rows.push(["Total", money_text(bundle.total(current.queues)), count])
  unicode.format_table(rows, [:left, :right, :left])
}

fn printable(text: Str) -> Text { printf.replace_control_chars(unicode.words(text).join(" ")) }

// The summary of each buyer who gets a piece.
pub fn all_summaries(current: Sale) -> List<Text> {
  current.buyers_by_name()
    .filter(buyer => not Bundle.new(current.queues, buyer).pieces.is_empty())
    .map(buyer => summary(current, buyer))
}

// The hash keeps two buyers from sharing a file when their names differ only in punctuation.
pub fn file_name(buyer: Buyer) -> Text {
  words = tokens.split(buyer.name).filter(token => token.kind is not :mark).map(token => token.text)
  name = if words.is_empty() { "buyer" } else { words.join("-") }
  "{name.first_bytes(max_name_bytes)}-{codec.hex(sha256.sha256(buyer.key)[..4])}.txt"
}
