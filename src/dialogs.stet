// The boxes that open over a page.
import extra/term_ui as ui
import extra/tui { Style }
import ./app { App }
import ./tables

const width = ui.Length.fixed(66)

// On a screen of 24 rows, this leaves room for a decision's fields and its error.
const max_comment_rows = 12

pub fn show(edit state: App) {
  if state.printed is not none { order_summary(edit state) }
  if state.draft is not none { decision(edit state) }
}

fn order_summary(edit state: App) {
  ui.dialog("order", "Order summary", width: width, () => {
    if state.printed is some(summary) { ui.scroll("summary", height: :fit, () => ui.text(summary)) }
    if ui.is_pressed(:escape, help: "close") or ui.is_pressed(:enter) { state.printed = none }
    ui.key_help()
  })
}

fn decision(edit state: App) {
  ui.dialog("decision", "What did this comment mean?", width: width, gap: 1, () => {
    edit draft = state.draft else return
    ui.column(height: :at_most(max_comment_rows), () => {
      ui.label(state.sale.author(draft.comment), style: Style { bold: true })
      ui.text(tables.one_line(state.sale.value, draft.comment))
    })

    var is_entered = false
    ui.column(() => {
      if numbers_field("Claims", edit draft.claims) { is_entered = true }
      if numbers_field("Cancels", edit draft.cancels) { is_entered = true }
    })

    if draft.choice is :canceling { ui.autofocus("Cancels") }

    if not draft.error.is_empty() { ui.text(draft.error, style: ui.theme().error) }
    ui.label("enter save  tab other line  escape close", style: ui.theme().muted)
    if is_entered { state.save_draft() }
    if ui.is_pressed(:escape) { state.draft = none }
  })
}

// Returns true at Enter.
fn numbers_field(title: Str, edit value: Text) -> Bool {
  var is_entered = false
  ui.row(() => {
    ui.label("{title}:", width: :fixed(9))
    is_entered = ui.text_input(title, edit value, placeholder: "nothing")
  })

  is_entered
}
