// The folder that holds a sale's files. No other module touches the disk.
import io
import ./comments
import ./sale { Sale }
import ./sheet { Mistake }
import ./stock
import ./words

// Says which file couldn't be used, and why.
pub data Failure { message: Text }

pub fn load(folder: Path) -> Sale {
  saris = read(folder, "stock.csv", stock.parse)
  vocabulary = read(folder, "words.txt", words.parse)
  thread = read(folder, "comments.csv", comments.parse)
  Sale.new(saris, thread, vocabulary)
}

fn read<T: Owned>(folder: Path, name: Str, parse: fn(Str) -> T fails Mistake) -> T {
  text = io.read_text("{folder}/{name}") catch e { fail Failure { message: "{e.unquoted()}" } }
  parse(text) catch mistake {
    fail Failure { message: "{name}, line {mistake.line}: {mistake.message}" }
  }
}

// Writes a file in orders/, and returns its name within the sale's folder.
pub fn save_order(folder: Path, name: Str, text: Str) -> Text {
  {
    io.make_folders("{folder}/orders")
    io.save("{folder}/orders/{name}", text)
  } catch e {
    fail Failure { message: "{e.unquoted()}" }
  }

  "orders/{name}"
}
