// A bundle as an order summary, in plain text that can be printed or sent to the buyer.
import codec
import printf
import sha256
import unicode
import ./bundle { Bundle, gets_piece, is_final, should_be_final, waits }
import ./buyers { Buyer }
import ./meaning { BuyerId }
import ./queue { Queue }
import ./sale { Sale }
import ./stock { Money, Sari, money_text }
import ./tokens

// File systems allow 255 bytes in a name, and Bengali takes three for each character.
const max_name_bytes = 120

const not_final = "\nNot final: an unclear comment might change this order.\n"

// Turn 1 is next in line.
data Wait { sari: Sari, turn: Int }

// All that a summary says, before it's put into words.
data Order { name: Text, pieces: List<Sari>, total: Money, waiting: List<Wait>, is_final: Bool }

// Whether `wait` names the queue's sari, and the buyer's own turn among those who wait for it.
spec fn is_her_turn(wait: Wait, queue: Queue, buyer: BuyerId) -> Bool {
  wait.sari == queue.sari
    and 1 <= wait.turn <= queue.waiting().size
    and queue.waiting()[wait.turn - 1].buyer == buyer
}

fn Order.new(current: Sale, buyer: BuyerId) -> Order {
  claim result.name == current.thread.buyers[buyer].full_name()
  claim result.pieces
    == current.queues.filter(queue => gets_piece(queue, buyer)).map(queue => queue.sari)
  claim result.total.units == result.pieces.sum(sari => sari.price.units)
  claim result.is_final == should_be_final(current, buyer)

  spec waited_for = current.queues.filter(queue => waits(queue, buyer))
  claim result.waiting.size == waited_for.size
  claim every at, wait in result.waiting { is_her_turn(wait, waited_for[at], buyer) }

  // She's never billed twice for one sari, or for one that she's told to wait for.
  claim result.pieces.all_distinct(sari => sari.number)
  claim every wait in result.waiting {
    every sari in result.pieces { sari.number != wait.sari.number }
  }

  bundle = Bundle.new(current.queues, buyer)
  Order {
    name: current.buyer(buyer).full_name(),
    pieces: bundle.pieces.map(id => current.queues[id].sari),
    total: bundle.total(current.queues),
    waiting: bundle.waiting.map(id => wait_in(current.queues[id], buyer)),
    is_final: is_final(current, buyer),
  }
}

fn wait_in(queue: Queue, buyer: BuyerId) -> Wait {
  claim if waits(queue, buyer) { is_her_turn(result, queue, buyer) }

  place = queue.place_of(buyer) else panic("she's in each queue of her bundle")
  Wait { sari: queue.sari, turn: place - queue.sari.pieces + 1 }
}

pub fn summary(current: Sale, buyer: BuyerId) -> Text {
  claim result.ends_with(not_final) == not should_be_final(current, buyer)

  Order.new(current, buyer).text()
}

fn Order.text(self) -> Text {
  claim result.ends_with(not_final) == not @is_final

  var text = "Order for {printable(@name)}\n\n{@bill()}"

  if not @waiting.is_empty() { text.add("\nWaiting, and not in the total:\n") }
  for wait in @waiting {
    invariant not text.ends_with(".\n")

    status = if wait.turn == 1 { "next in line" } else { "number {wait.turn} on the waiting list" }
    text.add("No. {wait.sari.number}  {printable(wait.sari.name)}: {status}\n")
  }

  if not @is_final { text.add(not_final) }
  text
}

// The name comes last, so that a Bengali one can't push the prices out of line.
fn Order.bill(self) -> Text {
  claim not result.ends_with(".\n")

  var rows: List<List<Text>> =
    @pieces.map(sari => ["No. {sari.number}", money_text(sari.price), printable(sari.name)])

  rows.push(["Total", money_text(@total)])
  prices = unicode.format_table(rows, [:left, :right, :left])
  "{prices.trim_end()}  {@pieces.size.with_noun("piece", "pieces")}\n"
}

fn printable(text: Str) -> Text { printf.replace_control_chars(unicode.words(text).join(" ")) }

fn buyers_with_pieces(current: Sale) -> List<BuyerId> {
  claim result.all_distinct(buyer => buyer)
  claim every buyer: BuyerId {
    result.has(buyer) == any queue in current.queues { gets_piece(queue, buyer) }
  }

  current.buyers_by_name().filter(buyer => not Bundle.new(current.queues, buyer).pieces.is_empty())
}

// The summary of each buyer who gets a piece.
pub fn all_summaries(current: Sale) -> List<Text> {
  claim result == buyers_with_pieces(current).map(buyer => summary(current, buyer))

  buyers_with_pieces(current).map(buyer => summary(current, buyer))
}

pub fn all_in_one(current: Sale) -> Text { all_summaries(current).join("\n{"-".repeat(40)}\n\n") }

// The hash keeps two buyers from sharing a file when their names differ only in punctuation.
pub fn file_name(buyer: Buyer) -> Text {
  words = tokens.split(buyer.full_name())
    .filter(token => token.kind is not :mark)
    .map(token => token.text)
  name = if words.is_empty() { "buyer" } else { words.join("-") }
  "{name.first_bytes(max_name_bytes)}-{codec.hex(sha256.sha256(buyer.key)[..4])}.txt"
}
