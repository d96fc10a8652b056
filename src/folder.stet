// The folder that holds a sale's files. No other module touches the disk.
import io
import json
import ./comments
import ./decisions { Decisions, Source }
import ./meaning { Request }
import ./sale { Sale }
import ./sheet { Mistake }
import ./shown { Showings }
import ./stock
import ./words

// The screen is frozen while a save waits for another copy of the program.
const longest_wait = 5s

// Says which file couldn't be used, and why.
pub data Failure { message: Text }

// Also returns how many of the saved decisions are about comments that are no longer there.
pub fn load(folder: Path) -> (Sale, Int) {
  saris = read(folder, "stock.csv", stock.parse)
  vocabulary = read(folder, "words.txt", words.parse)
  thread = read(folder, "comments.csv", comments.parse)
  showings = if has_file(folder, "shown.csv") {
    read(folder, "shown.csv", text => shown.parse(text, saris, thread))
  } else {
    Showings.new()
  }

  saved = load_decisions(folder)
  current = Sale.new(saris, thread, vocabulary, showings, saved)
  unmatched = saved.decided.size - current.decided.size
  (current, unmatched)
}

fn has_file(folder: Path, name: Str) -> Bool {
  io.exists("{folder}/{name}") catch e { fail Failure { message: "{e.unquoted()}" } }
}

fn read<T: Owned>(folder: Path, name: Str, parse: fn(Str) -> T fails Mistake) -> T {
  text = io.read_text("{folder}/{name}") catch e { fail Failure { message: "{e.unquoted()}" } }
  parse(text) catch mistake {
    fail Failure { message: "{name}, line {mistake.line}: {mistake.message}" }
  }
}

fn load_decisions(folder: Path) -> Decisions {
  contents = io.read("{folder}/decisions.json") catch e {
    if e.reason is :missing { return Decisions {} }
    fail Failure { message: "{e.unquoted()}" }
  }

  decode_decisions(contents)
}

fn decode_decisions(contents: [u8]) -> Decisions {
  json.decode_saved<Decisions>(contents) catch e { fail Failure { message: "decisions.json: {e}" } }
}

// Returns all of the decisions, including any that another copy of the program has saved.
pub fn save_decision(folder: Path, comment: Source, meant: Request?) -> Decisions {
  var saved = Decisions {}
  io.update("{folder}/decisions.json", wait: longest_wait, contents => {
    saved = if contents is some(bytes) { decode_decisions(bytes) } else { Decisions {} }
    saved.set(comment, meant)
    json.pretty(json.encode(saved)).into_bytes()
  }) catch io.Error(e) {
    fail Failure { message: "{e.unquoted()}" }
  }

  saved
}

// Writes a file in orders/, and returns its name within the sale's folder.
pub fn save_order(folder: Path, name: Str, text: Str) -> Text {
  {
    io.make_folders("{folder}/orders")
    io.save("{folder}/orders/{name}", text)
  } catch e {
    fail Failure { message: "{e.unquoted()}" }
  }

  "orders/{name}"
}
