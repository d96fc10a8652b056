// The page that shows one comment, just as it was written.
import extra/term_ui as ui
import extra/tui { Style }
import ./meaning { CommentId }
import ./sale { Sale }
import ./stock { number_list }
import ./tables

// How many comments to show from each side. They often reveal which sari was being held up.
const neighbors = 3

pub fn show(current: Sale, id: CommentId, width: Int) {
  ui.scroll("comment", () => ui.column(gap: 1, () => {
    ui.column(() => {
      ui.text(byline(current, id, current.author(id)), style: Style { bold: true })
      ui.text(current.comment(id).text)
    })

    match current.in_view(id) {
      [] => {}
      [only] => ui.text("Sari {only} was in view.")
      several => ui.text("Saris {number_list(several)} were in view.")
    }

    ui.column(() => {
      heading = if current.decided.has(id) {
        "How it counts, as you decided"
      } else {
        "How it counts"
      }

      ui.label(heading, style: ui.theme().muted)
      consequences(current, id)
    })

    ui.column(() => {
      ui.label("Around it", style: ui.theme().muted)
      for other in max(id - neighbors, 0)..min(id + neighbors + 1, current.thread.comments.size) {
        pointer = if other == id { "›" } else { " " }
        author = tables.author(current, other, room: width / 2)
        ui.label(
          "{pointer} {byline(current, other, author)}: {tables.one_line(current, other)}",
          style: Style { bold: other == id },
        )
      }
    })
  }))
}

fn byline(current: Sale, id: CommentId, author: Str) -> Text {
  "{current.comment(id).time}  {author}".trim()
}

fn consequences(current: Sale, id: CommentId) {
  match current.messages[id].meaning {
    :chat => ui.text("It neither claims nor cancels.")
    :seller => ui.text("It's the seller's, so it neither claims nor cancels.")
    :request(_) | :claims_on_show(_) => outcomes(current, id)
    :unclear(doubt) => {
      ui.text("Set aside: {doubt.reason.explanation()}", style: tables.flagged)
      ui.text("Might affect: {flagged_saris(current, id)}", style: tables.flagged)
    }
  }
}

fn flagged_saris(current: Sale, id: CommentId) -> Text {
  numbers = current.queues.filter_map(queue => {
    if queue.is_flagged_by(id) { queue.sari.number } else { none }
  })

  if numbers.is_empty() { return "no sari" }
  if numbers.size == current.queues.size { "any sari" } else { number_list(numbers) }
}

fn outcomes(current: Sale, id: CommentId) {
  for at, queue in current.queues {
    outcome = current.outcome(at, id) else continue
    (label, style) = tables.describe(outcome)
    ui.label("Sari {queue.sari.number}: {label}", style: style)
  }
}
