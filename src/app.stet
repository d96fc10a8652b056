// Where the seller is in the sale, and what she can do there.
import ./decisions
import ./draft { Choice, Draft }
import ./folder
import ./meaning { BuyerId, CommentId, Request }
import ./order
import ./pages { Item, Page, Tab }
import ./sale { Sale }
import ./undo

pub data Visit { page: Page, items: Frozen<List<Item>>, selected: Size = 0, search: Text = "" }

// Says how the last action went.
pub data Notice { text: Text, is_error: Bool = false }

// The screen library copies this at each key, so the large parts are Frozen.
pub data App {
  path: Path,
  sale: Frozen<Sale>,
  tab: Tab = :saris,
  here: Visit,
  // The pages that Esc goes back through.
  trail: List<Visit> = [],
  is_typing_search: Bool = false,
  notice: Notice? = none,
  // The order summary that has just been printed.
  printed: Text? = none,
  draft: Draft? = none,
  undo_target: undo.Target = :selected,
}

fn visit(page: Page, current: Sale) -> Visit {
  Visit { page, items: Frozen.of(page.items(current)) }
}

fn Visit.refresh(edit self, current: Sale) {
  @items = Frozen.of(@page.find(current, @search))
  @selected = min(@selected, max(@items.value.size - 1, 0))
}

// Any warnings are shown until the first key.
pub fn App.new(path: Path, take current: Sale, warnings: [Text] = []) -> App {
  here = visit(:saris, current)
  notice: Notice? = if warnings.is_empty() {
    none
  } else {
    Notice { text: warnings.join("\n"), is_error: true }
  }

  App { path, sale: Frozen.of(current), here, notice }
}

pub fn App.selected_item(self) -> Item? { @here.items.value.get(@here.selected) }

// The comment that's open, or the one in the selected row.
pub fn App.selected_comment(self) -> CommentId? {
  if @here.page is :comment(comment) { comment } else { (try @selected_item()).comment_id() }
}

fn App.record(edit self, action: undo.Action) { @undo_target = @undo_target.after(action) }

// Returns none if there's no decision to undo.
pub fn App.comment_to_undo(self) -> CommentId? {
  comment = try @undo_target.comment(@selected_comment())
  if @sale.decided.has(comment) { comment } else { none }
}

// The buyer whose bundle is open, or the one in the selected row.
pub fn App.selected_buyer(self) -> BuyerId? {
  if @here.page is :bundle(buyer) { return buyer }
  if @selected_item() is some(:buyer(buyer)) { buyer } else { none }
}

pub fn App.move_to(edit self, row: Size) {
  @here.selected = row
  @record(:moved)
}

pub fn App.switch_to(edit self, tab: Tab) {
  @tab = tab
  @here = visit(tab.page, @sale.value)
  @trail.clear()
  @record(:opened)
}

pub fn App.open(edit self, page: Page) {
  @trail.push(replace(edit @here, visit(page, @sale.value)))
  @record(:opened)
}

pub fn App.go_back(edit self) {
  @here = @trail.pop() else return
  left_on = @selected_comment()
  @here.refresh(@sale.value)  // A decision may have changed it.
  is_same = @selected_comment() == left_on
  @record(:went_back(if is_same { :as_she_left_it } else { :changed_by_a_decision }))
}

pub fn App.has_open_box(self) -> Bool { @draft is not none or @printed is not none }

pub fn App.can_search(self) -> Bool { @here.page is not :comment(_) and not @has_open_box() }

pub fn App.search_for(edit self, take text: Text) {
  @here.search = text
  @here.selected = 0
  @here.refresh(@sale.value)
}

pub fn App.type_search(edit self, take text: Text) {
  @search_for(text)
  @is_typing_search = true
  @record(:searched)
}

pub fn App.print_order(edit self, buyer: BuyerId) {
  claim before folder.save_order(_, name, text) {
    name == order.file_name((old @sale).buyer(buyer))
      and text == order.summary((old @sale).value, buyer)
  }

  summary = order.summary(@sale.value, buyer)
  if @print(order.file_name(@sale.buyer(buyer)), summary) { @printed = summary }
}

pub fn App.print_all_orders(edit self) {
  claim before folder.save_order(_, name, text) {
    name == "all.txt" and text == order.all_in_one((old @sale).value)
  }

  _ = @print("all.txt", order.all_in_one(@sale.value))
}

fn App.print(edit self, name: Str, text: Str) -> Bool {
  file = folder.save_order(@path, name, text) catch failure {
    @notice = Notice { text: "Not printed: {failure.message}", is_error: true }
    return false
  }

  @notice = Notice { text: "Printed to {file}" }
  true
}

pub fn App.begin_draft(edit self, comment: CommentId, choice: Choice) {
  @draft = Draft.new(@sale.value, comment, choice)
}

// A draft that can't be used or saved stays open, with the reason.
pub fn App.save_draft(edit self) {
  typed = @draft else return
  @decide(typed.comment, typed.request(@sale.value)) catch e {
    error = match e {
      draft.Refusal(refusal) => refusal.message
      folder.Failure(failure) => "Not saved: {failure.message}"
    }

    @draft = Draft { ..typed, error }
    return
  }

  @draft = none
  @notice = Notice { text: "Saved. You can undo that from the Comments page." }
}

pub fn App.undo_decision(edit self, comment: CommentId) {
  whose = "{@sale.author(comment)}'s comment"
  @decide(comment, none) catch failure {
    @notice = Notice {
      text: "Not undone: {whose} is still decided. {failure.message}",
      is_error: true,
    }

    return
  }

  @notice = Notice { text: "{whose} is read by its words again." }
}

// The queues change only after the save, so the screen never shows what a restart would lose.
fn App.decide(edit self, comment: CommentId, meant: Request?) {
  claim if fails { identical(self, old self) }

  saved = folder.save_decision(@path, decisions.sources(@sale.thread)[comment], meant)
  @sale = Frozen.of(@sale.with_decisions(saved))
  @record(:decided(comment))
  @here.refresh(@sale.value)
}
