// Runs the view with no terminal, for other tests to use. Those that save or print need
// `disk_with_folder`.
import system { FakeDisk }
import extra/term_ui as ui
import extra/tui { Frame }
import ./app { App }
import ./sale { Sale }
import ./samples { sample_sale }
import ./view

pub const up = "\x1b[A"
pub const left = "\x1b[D"
pub const down = "\x1b[B"
pub const right = "\x1b[C"
pub const page_up = "\x1b[5~"
pub const page_down = "\x1b[6~"
pub const home = "\x1b[H"
pub const end = "\x1b[F"
pub const enter = "\r"
pub const escape = "\x1b"

pub fn disk_with_folder() -> FakeDisk {
  var disk = FakeDisk.new()
  disk.files["sale/stock.csv"] = []
  disk
}

pub data Screen { state: App, session: ui.Session }

pub fn Screen.new(take current: Sale, size: (Int, Int) = (80, 24)) -> Screen {
  Screen { state: App.new("sale", current), session: ui.Session.new(size) }
}

pub fn Screen.render(edit self) -> Frame {
  edit state = @state
  @session.render((edit provider) => with ui.View = edit provider { view.show(edit state) })
}

// Draws the screen after each group of keys.
pub fn Screen.press(edit self, keys: [Str]) {
  for group in keys {
    @session.send_keys(group)
    _ = @render()
  }
}

pub fn Screen.lines(edit self) -> List<Text> {
  @render().text().lines().map(line => squeezed(line))
}

// Drops the borders, the scroll bar and the padding, so that a test can give a row as its words.
pub fn squeezed(line: Str) -> Text {
  line.replace("│", " ").replace("┃", " ").words().list().join(" ")
}

pub fn lines_after(take current: Sale, keys: [Str]) -> List<Text> {
  var screen = Screen.new(current)
  screen.press(keys)
  screen.lines()
}

pub fn sample_after(keys: [Str]) -> List<Text> { lines_after(sample_sale(), keys) }

// The sale as the program holds it after these keys.
pub fn sale_after(take current: Sale, keys: [Str]) -> Sale {
  var screen = Screen.new(current)
  screen.press(keys)
  screen.state.sale.value
}
