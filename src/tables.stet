// The columns of each page, and the words in its rows.
import unicode
import extra/term_ui { TableColumn }
import extra/tui { Style }
import ./bundle { Bundle, is_final }
import ./flags { Flag }
import ./meaning { BuyerId, CommentId, Meaning }
import ./names
import ./pages { Item, Page }
import ./queue { Claim, Queue }
import ./sale { Outcome, QueueId, Sale }
import ./stock { money_text, number_list }

pub data Row { cells: List<Text>, style: Style = Style {} }

// Terminals disagree about the width of Bengali, so what people wrote comes last, where it can't
// push the numbers out of line.
pub fn columns(page: Page) -> List<TableColumn> {
  match page {
    :saris => [
      number("No."),
      TableColumn { title: "Flag", width: :fixed(4) },
      number("Taken"),
      number("Waiting"),
      words("Sari", 3),
      words("First", 2),
      words("Next in line", 2),
    ]
    :buyers => [
      number("Pieces"),
      number("Waiting"),
      number("Total"),
      words("Buyer", 1),
      words("Saris", 1),
    ]
    :set_aside => [words("Why", 3), words("Buyer", 2), words("Comment", 3)]
    :comments => [words("Read as", 3), words("Buyer", 2), words("Comment", 3)]
    :queue(_) => [number("Place"), status, words("Buyer", 2), words("Comment", 3)]
    :bundle(_) => [
      number("No."),
      number("Place"),
      status,
      number("Price"),
      words("Sari", 1),
      words("Comment", 1),
    ]
    :comment(_) => []
  }
}

pub const flagged = Style { color: :yellow }

const status = TableColumn { title: "Status", width: :fixed(12) }

// A number that's cut off reads as another, so its column grows to fit it.
fn number(title: Str) -> TableColumn { TableColumn { title, width: :fit, align: :right } }

fn words(title: Str, share: u16) -> TableColumn { TableColumn { title, width: :weighted(share) } }

// `room` is how many columns a buyer's name may take.
pub fn row(current: Sale, page: Page, item: Item, room: Int) -> Row {
  match item {
    :sari(queue) => sari_row(current, current.queues[queue], room)
    :buyer(buyer) => buyer_row(current, buyer, room)
    :comment(comment) => comment_row(current, page, comment, room)
    :entry(queue, comment) => entry_row(current, page, queue, comment, room)
  }
}

fn comment_row(current: Sale, page: Page, comment: CommentId, room: Int) -> Row {
  text = one_line(current, comment)
  (reading, style) = read_as(current.messages[comment].meaning)
  label = if current.decided.has(comment) { "you: {reading}" } else { reading }
  if page is :bundle(_) {
    return Row { cells: ["", "", "unclear", "", label, text], style }
  }

  Row { cells: [label, author(current, comment, room), text], style }
}

fn read_as(meaning: Meaning) -> (Text, Style) {
  match meaning {
    :chat => ("chat", Style { dim: true })
    :seller => ("seller", Style { dim: true })
    :unclear(doubt) => (doubt.reason.explanation(), flagged)
    :claims_on_show(number) => ("claims {number} (on show)", Style {})
    :request(request) => {
      var parts = List<Text>()
      if not request.claims.is_empty() { parts.push("claims {number_list(request.claims)}") }
      if not request.cancels.is_empty() { parts.push("cancels {number_list(request.cancels)}") }
      (parts.join(" and "), Style {})
    }
  }
}

fn entry_row(current: Sale, page: Page, queue: QueueId, comment: CommentId, room: Int) -> Row {
  outcome = current.outcome(queue, comment) else panic("an entry is about its queue's sari")
  place = if outcome.place() is some(at) { "{at + 1}" } else { "" }
  (label, style) = describe(outcome)
  text = one_line(current, comment)
  if page is not :bundle(_) {
    return Row { cells: [place, label, author(current, comment, room), text], style }
  }

  sari = current.queues[queue].sari
  Row { cells: ["{sari.number}", place, label, money_text(sari.price), sari.name, text], style }
}

fn buyer_row(current: Sale, buyer: BuyerId, room: Int) -> Row {
  bundle = Bundle.new(current.queues, buyer)
  Row {
    cells: [
      "{bundle.pieces.size}",
      count_or_blank(bundle.waiting.size),
      money_text(bundle.total(current.queues)),
      names.in_list(current.buyer(buyer), room),
      number_list(bundle.pieces.map(queue => current.queues[queue].sari.number)),
    ],
  }
}

fn sari_row(current: Sale, queue: Queue, room: Int) -> Row {
  Row {
    cells: [
      "{queue.sari.number}",
      Flag.of(queue, current.messages)?.mark else "",
      "{queue.holders().size} of {queue.sari.pieces}",
      count_or_blank(queue.waiting().size),
      queue.sari.name,
      first_name(current, queue.holders(), room),
      first_name(current, queue.waiting(), room),
    ],
    style: if queue.is_flagged() { flagged } else { Style {} },
  }
}

// Says what the seller should know before she relies on a page.
pub fn warning(current: Sale, page: Page) -> Text? {
  match page {
    :saris if current.queues.any(queue => queue.is_flagged()) => "Unclear:  {flags.legend()}"
    :queue(queue) if current.queues[queue].is_flagged() => queue_warning(current.queues[queue])
    :bundle(buyer) if not is_final(current, buyer) => {
      "Not final: an unclear comment might change this bundle."
    }
    else => none
  }
}

fn queue_warning(queue: Queue) -> Text {
  count = queue.doubts.size.with_noun("unclear comment", "unclear comments")
  part = if queue.are_pieces_final() { "the waiting list" } else { "this queue" }
  "Flagged: {count} might change {part}."
}

fn first_name(current: Sale, claims: [Claim], room: Int) -> Text {
  if claims.first() is some(first) { author(current, first.comment, room) } else { "" }
}

pub fn author(current: Sale, comment: CommentId, room: Int) -> Text {
  names.in_list(current.buyer(current.comment(comment).buyer), room)
}

fn count_or_blank(count: Size) -> Text {
  if count == 0 { "" } else { "{count}" }
}

pub fn one_line(current: Sale, comment: CommentId) -> Text {
  unicode.words(current.comment(comment).text).join(" ")
}

pub table describe(outcome: Outcome) -> (Str, Style) {
  :holds(_)     => ("gets a piece", Style { color: :green })
  :next(_)      => ("next in line", Style { color: :cyan })
  :waits(_)     => ("waiting", Style {})
  :repeats      => ("repeat", Style { dim: true })
  :was_canceled => ("was canceled", Style { dim: true })
  :cancels      => ("cancels", Style { dim: true })
  :unclear      => ("unclear", flagged)
}

pub fn title(current: Sale, page: Page, room: Int) -> Text {
  match page {
    :saris => {
      taken = current.queues.sum(queue => queue.holders().size)
      "{current.queues.size.with_noun("sari", "saris")} · {taken.with_noun("piece", "pieces")} taken"
    }
    :buyers => "Everyone who asked for a sari"
    :set_aside => "Unclear comments, which don't count yet"
    :comments => "{current.thread.comments.size.with_noun("comment", "comments")}, earliest first"
    :queue(queue) => {
      sari = current.queues[queue].sari
      "Sari {sari.number} · {sari.pieces.with_noun("piece", "pieces")} at {money_text(sari.price)} · {sari.name}"
    }
    :bundle(buyer) => {
      bundle = Bundle.new(current.queues, buyer)
      total = money_text(bundle.total(current.queues))
      start = "{bundle.pieces.size.with_noun("piece", "pieces")} · total {total} · "
      start + names.in_title(current.buyer(buyer), room - unicode.display_width(start))
    }
    :comment(comment) => "Line {current.comment(comment).line} of comments.csv"
  }
}

pub table when_empty(page: Page) -> Str {
  :saris      => "The stock list is empty."
  :queue(_)   => "Nobody has claimed this sari."
  :buyers     => "Nobody has asked for a sari."
  :set_aside  => "Nothing is set aside."
  :comments   => "There are no comments."
  :bundle(_)  => "This buyer has no claims."
  :comment(_) => ""
}
