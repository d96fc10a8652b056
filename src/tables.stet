// The columns of each page, and the words in its rows.
import unicode
import extra/term_ui { TableColumn }
import extra/tui { Style }
import ./meaning { CommentId }
import ./pages { Item, Page }
import ./queue { Claim, Queue }
import ./sale { Outcome, Sale }
import ./stock { money_text }

pub data Row { cells: List<Text>, style: Style = Style {} }

// Terminals disagree about the width of Bengali, so what people wrote comes last, where it can't
// push the numbers out of line.
pub fn columns(page: Page) -> List<TableColumn> {
  match page {
    :saris => [
      number("No.", 4),
      number("Taken", 7),
      number("Waiting", 7),
      words("Sari", 3),
      words("First", 2),
      words("Next in line", 2),
    ]
    :queue(_) => [number("Place", 5), status, words("Buyer", 2), words("Comment", 3)]
    :comment(_) => []
  }
}

const status = TableColumn { title: "Status", width: :fixed(12) }

fn number(title: Str, width: Size) -> TableColumn {
  TableColumn { title, width: :fixed(width), align: :right }
}

fn words(title: Str, share: u16) -> TableColumn { TableColumn { title, width: :weighted(share) } }

pub fn row(current: Sale, item: Item) -> Row {
  match item {
    :sari(queue) => sari_row(current, current.queues[queue])
    :entry(queue, comment) => {
      outcome = current.outcome(queue, comment) else panic("a queue lists only its own comments")
      place = if outcome is :holds(at) | :next(at) | :waits(at) { "{at + 1}" } else { "" }
      (label, style) = describe(outcome)
      Row { cells: [place, label, current.author(comment), one_line(current, comment)], style }
    }
  }
}

fn sari_row(current: Sale, queue: Queue) -> Row {
  Row {
    cells: [
      "{queue.sari.number}",
      "{queue.holders().size} of {queue.sari.pieces}",
      count_or_blank(queue.waiting().size),
      queue.sari.name,
      first_name(current, queue.holders()),
      first_name(current, queue.waiting()),
    ],
  }
}

fn first_name(current: Sale, claims: [Claim]) -> Text {
  if claims.first() is some(first) { current.author(first.comment) } else { "" }
}

fn count_or_blank(count: Size) -> Text {
  if count == 0 { "" } else { "{count}" }
}

pub fn one_line(current: Sale, comment: CommentId) -> Text {
  unicode.words(current.comments[comment].text).join(" ")
}

pub table describe(outcome: Outcome) -> (Str, Style) {
  :holds(_)     => ("gets a piece", Style { color: :green })
  :next(_)      => ("next in line", Style { color: :cyan })
  :waits(_)     => ("waiting", Style {})
  :repeats      => ("repeat", Style { dim: true })
  :was_canceled => ("was canceled", Style { dim: true })
  :cancels      => ("cancels", Style { dim: true })
}

pub fn title(current: Sale, page: Page) -> Text {
  match page {
    :saris => {
      taken = current.queues.sum(queue => queue.holders().size)
      "{current.queues.size.with_noun("sari", "saris")} · {taken.with_noun("piece", "pieces")} taken"
    }
    :queue(queue) => {
      sari = current.queues[queue].sari
      "Sari {sari.number} · {sari.pieces.with_noun("piece", "pieces")} at {money_text(sari.price)} · {sari.name}"
    }
    :comment(comment) => "Line {current.comments[comment].line} of comments.csv"
  }
}

pub table when_empty(page: Page) -> Str {
  :saris      => "The stock list is empty."
  :queue(_)   => "Nobody has claimed this sari."
  :comment(_) => ""
}
