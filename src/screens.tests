// Runs the view with no terminal, for other tests to use. Those that save or print need
// `disk_with_folder`.
import system { FakeDisk }
import extra/term_ui as ui
import extra/tui { Frame }
import ./app { App }
import ./order
import ./sale { Sale }
import ./samples { sample_sale }
import ./view

pub const up = "\x1b[A"
pub const left = "\x1b[D"
pub const down = "\x1b[B"
pub const right = "\x1b[C"
pub const page_up = "\x1b[5~"
pub const page_down = "\x1b[6~"
pub const home = "\x1b[H"
pub const end = "\x1b[F"
pub const enter = "\r"
pub const escape = "\x1b"

pub fn disk_with_folder() -> FakeDisk {
  var disk = FakeDisk.new()
  disk.files["sale/stock.csv"] = []
  disk
}

pub data Screen { state: App, session: ui.Session }

pub fn Screen.new(take current: Sale, size: (Int, Int) = (80, 24)) -> Screen {
  Screen { state: App.new("sale", current), session: ui.Session.new(size) }
}

pub fn Screen.render(edit self) -> Frame {
  edit state = @state
  @session.render((edit provider) => with ui.View = edit provider { view.show(edit state) })
}

// Draws the screen after each group of keys.
pub fn Screen.press(edit self, keys: [Str]) {
  for group in keys {
    @session.send_keys(group)
    _ = @render()
  }
}

pub fn Screen.lines(edit self) -> List<Text> {
  @render().text().lines().map(line => squeezed(line))
}

// Drops the borders, the scroll bar and the padding, so that a test can give a row as its words.
pub fn squeezed(line: Str) -> Text {
  line.replace("│", " ").replace("┃", " ").words().list().join(" ")
}

pub fn lines_after(take current: Sale, keys: [Str]) -> List<Text> {
  var screen = Screen.new(current)
  screen.press(keys)
  screen.lines()
}

pub fn sample_after(keys: [Str]) -> List<Text> { lines_after(sample_sale(), keys) }

// The sale as the program holds it after these keys.
pub fn sale_after(take current: Sale, keys: [Str]) -> Sale {
  var screen = Screen.new(current)
  screen.press(keys)
  screen.state.sale.value
}

// The flagged saris on the first page, as in "12+ 15!".
pub fn marks(current: Sale) -> Text {
  lines_after(current, [])[3..3 + current.queues.size]
    .map(line => line.words().list())
    .filter(row => row[1] is "!" | "?" | "+")
    .map(row => "{row[0]}{row[1]}")
    .join(" ")
}

pub const every_sari = "1? 2? 3? 4? 5? 7? 12? 15?"

// Each buyer whose order is final, with its total. Her bundle has to agree.
pub fn final_orders(current: Sale) -> List<Text> {
  var found = List<Text>()
  for at, buyer in current.buyers_by_name() {
    summary = order.summary(current, buyer)
    is_final = not summary.contains("Not final")
    bundle = lines_after(current, [right, down.repeat(at), enter])
    expect is_final == not bundle.any(line => line.contains("Not final"))

    total = summary.lines().first_where(line => line.starts_with("Total")) else panic("it has one")
    if is_final {
      found.push("{current.buyer(buyer).name} {total.words().list()[1]}")
    }
  }

  found
}
