// Where the seller is in the sale, and what she can do there.
import ./folder
import ./meaning { BuyerId, CommentId }
import ./order
import ./pages { Item, Page, Tab }
import ./sale { Sale }

pub data Visit { page: Page, items: Frozen<List<Item>>, selected: Size = 0 }

// Says how the last action went.
pub data Notice { text: Text, is_error: Bool = false }

// The screen library copies this at each key, so the large parts are Frozen.
pub data App {
  path: Path,
  sale: Frozen<Sale>,
  unclear_count: Size,
  tab: Tab = :saris,
  here: Visit,
  // The pages that Esc goes back through.
  trail: List<Visit> = [],
  notice: Notice? = none,
  // The order summary that has just been printed.
  printed: Text? = none,
}

fn visit(page: Page, current: Sale) -> Visit {
  Visit { page, items: Frozen.of(page.items(current)) }
}

pub fn App.new(path: Path, take current: Sale) -> App {
  here = visit(:saris, current)
  unclear_count = current.unclear_comments().size
  App { path, sale: Frozen.of(current), unclear_count, here }
}

pub fn App.warn_of_unmatched(edit self, decisions: Int) {
  if decisions == 0 { return }
  count = decisions.with_noun("saved decision doesn't", "saved decisions don't")
  @notice = Notice { text: "{count} match any comment.", is_error: true }
}

pub fn App.selected_item(self) -> Item? { @here.items.value.get(@here.selected) }

// The comment that's open, or the one in the selected row.
pub fn App.selected_comment(self) -> CommentId? {
  if @here.page is :comment(comment) { comment } else { (try @selected_item()).comment_id() }
}

// The buyer whose bundle is open, or the one in the selected row.
pub fn App.selected_buyer(self) -> BuyerId? {
  if @here.page is :bundle(buyer) { return buyer }
  if @selected_item() is some(:buyer(buyer)) { buyer } else { none }
}

pub fn App.switch_to(edit self, tab: Tab) {
  @tab = tab
  @here = visit(tab.page, @sale.value)
  @trail.clear()
}

pub fn App.open(edit self, page: Page) {
  @trail.push(replace(edit @here, visit(page, @sale.value)))
}

pub fn App.go_back(edit self) { @here = @trail.pop() else return }

pub fn App.print_order(edit self, buyer: BuyerId) {
  summary = order.summary(@sale.value, buyer)
  if @print(order.file_name(@sale.buyer(buyer)), summary) { @printed = summary }
}

pub fn App.print_all_orders(edit self) {
  _ = @print("all.txt", order.all_summaries(@sale.value).join("\n{"-".repeat(40)}\n\n"))
}

fn App.print(edit self, name: Str, text: Str) -> Bool {
  file = folder.save_order(@path, name, text) catch failure {
    @notice = Notice { text: "Not printed: {failure.message}", is_error: true }
    return false
  }

  @notice = Notice { text: "Printed to {file}" }
  true
}
