// The folder that holds a sale's files. No other module touches the disk.
import io
import ./sheet { Mistake }
import ./stock { Sari }

// Says which file couldn't be used, and why.
pub data Failure { message: Text }

pub fn load(folder: Path) -> List<Sari> { read(folder, "stock.csv", stock.parse) }

fn read<T: Owned>(folder: Path, name: Str, parse: fn(Str) -> T fails Mistake) -> T {
  text = io.read_text("{folder}/{name}") catch e { fail Failure { message: "{e.unquoted()}" } }
  parse(text) catch mistake {
    fail Failure { message: "{name}, line {mistake.line}: {mistake.message}" }
  }
}
