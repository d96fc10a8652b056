// What the screen shows, and what each key does.
import unicode
import extra/term_ui as ui
import extra/tui { Event, Style }
import ./app { App }
import ./comment_view
import ./dialogs
import ./meaning { CommentId }
import ./pages { Item, Tab }
import ./tables

// What a panel's border and padding take from its width.
const panel_edges = 4

pub fn show(edit state: App) {
  tab_bar(edit state)

  // Each page has a component of its own, so that it doesn't inherit another's scroll position.
  ui.component("{state.here.page}", () => ui.with_size((width, _) => {
    room = width - panel_edges
    ui.panel(
      tables.title(state.sale.value, state.here.page, room),
      height: :fill,
      padding: (1, 0),
      () => {
        if state.here.page is :comment(id) {
          comment_view.show(state.sale.value, id, room)
        } else {
          listing(edit state)
        }
      },
    )
  }))

  status_line(state)
  search_line(state)
  page_keys(edit state)
  if not state.is_typing_search { ui.key_help() }
  dialogs.show(edit state)

  ui.intercept_keys(event => {
    state.notice = none  // A notice lasts until the next key.
    handle_move_key(edit state, event)
    handle_search_key(edit state, event)
  })
}

// The list moves its own highlight afterward, but such a key is a move even if there's nowhere to
// go. In a box, it only moves the cursor or the text.
fn handle_move_key(edit state: App, event: Event) {
  is_move = event is :key(:up | :down | :home | :end | :page_up | :page_down, :plain)
  if is_move and not state.has_open_box() { state.move_to(state.here.selected) }
}

// Returns true if the event went into the search. A digit starts one, so a sari's number and Enter
// opens its queue. Any other key, such as Enter or an arrow, ends the typing and then acts as
// usual.
fn handle_search_key(edit state: App, event: Event) -> Bool {
  if not state.can_search() { return false }
  var text: Text = if state.is_typing_search { state.here.search } else { "" }
  match event {
    :key(:char(char), :plain) if state.is_typing_search or unicode.is_digit(char) =>
      text.push_char(char)
    :key(:backspace, _) if state.is_typing_search => _ = text.pop()
    :paste(pasted) if state.is_typing_search => text.add(unicode.trim(pasted))
    :key(:escape, _) if state.is_typing_search => {
      state.search_for("")
      state.is_typing_search = false
      return true
    }
    else => {
      state.is_typing_search = false
      return false
    }
  }

  state.type_search(text)
  true
}

fn search_line(state: App) {
  if not state.is_typing_search and state.here.search.is_empty() { return }
  ui.row(gap: 2, () => {
    ui.label(
      "Find: {state.here.search}{if state.is_typing_search { "_" } else { "" }}",
      style: ui.theme().focus,
    )
    if state.is_typing_search {
      ui.label("enter open  ↓ choose  escape clear", style: ui.theme().muted)
    }
  })
}

fn status_line(state: App) {
  if tables.warning(state.sale.value, state.here.page) is some(warning) {
    ui.label(warning, style: tables.flagged)
  }

  if state.notice is some(notice) {
    ui.text(notice.text, style: Style { color: if notice.is_error { :red } else { :green } })
  }
}

fn tab_bar(edit state: App) {
  var selected: Size = Int(state.tab)
  titles = Tab.all.map(tab => if tab is :set_aside {
    "{tab.title} ({state.sale.unclear_comments.size})"
  } else {
    "{tab.title}"
  })

  ui.row(() => {
    ui.tabs("tabs", titles.map(title => title[..]), edit selected, takes_focus: false)
    ui.spacer()
    ui.label("← → switch  ↑ ↓ move ", style: ui.theme().muted)
  })

  if selected != Int(state.tab) { state.switch_to(Tab.all[selected]) }
}

fn listing(edit state: App) {
  items = state.here.items
  if items.value.is_empty() {
    return ui.text(
      if state.here.search.is_empty() {
        tables.when_empty(state.here.page)
      } else {
        "Nothing matches."
      }
    )
  }

  columns = tables.columns(state.here.page)
  selected = ui.table_list(
    "items",
    columns,
    items.value.size,
    state.here.selected,
    (at, column) => {
      item = items.value[at]

      // A column that fits its cells has no width until they're drawn. It never has names.
      if columns[column].width is :weighted(_) {
        ui.with_size(height: :fixed(1), (room, _) => cell(state, item, columns, column, room))
      } else {
        cell(state, item, columns, column, room: 0)
      }
    },
  )

  if selected != state.here.selected { state.move_to(selected) }
}

fn cell(state: App, item: Item, columns: [ui.TableColumn], column: Size, room: Size) {
  row = tables.row(state.sale.value, state.here.page, item, room)
  ui.label(row.cells[column], style: row.style, align: columns[column].align)
}

fn page_keys(edit state: App) {
  if state.selected_item() is some(item) and ui.is_pressed(:enter, help: "open") {
    state.open(item.page())
  }

  if state.here.page is :bundle(_) {
    if state.selected_item() is some(:entry(queue, _)) and ui.is_pressed(:char('s'), help: "sari") {
      state.open(:queue(queue))
    }
  } else if state.selected_comment() is some(comment) and ui.is_pressed(:char('b'), help: "buyer") {
    state.open(:bundle(state.sale.comment(comment).buyer))
  }

  if state.selected_comment() is some(comment) { decision_keys(edit state, comment) }
  if state.comment_to_undo() is some(comment) and ui.is_pressed(:char('u'), help: "undo") {
    state.undo_decision(comment)
  }

  if state.selected_buyer() is some(buyer) and ui.is_pressed(:char('p'), help: "print") {
    state.print_order(buyer)
  }

  if state.here.page is :buyers and ui.is_pressed(:char('P'), help: "print all") {
    state.print_all_orders()
  }

  if state.can_search() and ui.is_pressed(:char('/'), help: "find") { state.type_search("") }

  if not state.here.search.is_empty() {
    if ui.is_pressed(:escape, help: "clear") { state.search_for("") }
  } else if not state.trail.is_empty() and ui.is_pressed(:escape, help: "back") {
    state.go_back()
  }

  if ui.is_pressed(:char('q'), help: "quit") { ui.quit() }
}

fn decision_keys(edit state: App, comment: CommentId) {
  if ui.is_pressed(:char('c'), help: "claim") { state.begin_draft(comment, :claiming) }
  if ui.is_pressed(:char('x'), help: "cancel") { state.begin_draft(comment, :canceling) }
  if ui.is_pressed(:char('n'), help: "neither") { state.begin_draft(comment, :neither) }
}
