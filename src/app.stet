// Where the seller is in the sale, and what she can do there.
import ./meaning { CommentId }
import ./pages { Item, Page, Tab }
import ./sale { Sale }

pub data Visit { page: Page, items: Frozen<List<Item>>, selected: Size = 0 }

// The screen library copies this at each key, so the large parts are Frozen.
pub data App {
  sale: Frozen<Sale>,
  unclear_count: Size,
  tab: Tab = :saris,
  here: Visit,
  // The pages that Esc goes back through.
  trail: List<Visit> = [],
}

fn visit(page: Page, current: Sale) -> Visit {
  Visit { page, items: Frozen.of(page.items(current)) }
}

pub fn App.new(take current: Sale) -> App {
  here = visit(:saris, current)
  unclear_count = current.unclear_comments().size
  App { sale: Frozen.of(current), unclear_count, here }
}

pub fn App.selected_item(self) -> Item? { @here.items.value.get(@here.selected) }

// The comment that's open, or the one in the selected row.
pub fn App.selected_comment(self) -> CommentId? {
  if @here.page is :comment(comment) { comment } else { (try @selected_item()).comment_id() }
}

pub fn App.switch_to(edit self, tab: Tab) {
  @tab = tab
  @here = visit(tab.page, @sale.value)
  @trail.clear()
}

pub fn App.open(edit self, page: Page) {
  @trail.push(replace(edit @here, visit(page, @sale.value)))
}

pub fn App.go_back(edit self) { @here = @trail.pop() else return }
