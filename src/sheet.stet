// Reads a CSV file whose first row names the columns.
import csv
import unicode

// A mistake in one of the seller's files.
pub data Mistake { line: Int, message: Text }

pub type Row { pub readonly line: Int, cells: Map<Text, Text> }

// Returns the cell as it was written, or none if the file has no such column.
pub fn Row.original(self, column: Str) -> Str? { try @cells.get(column) }

// Returns the cell of a required column, without the spaces around it.
pub fn Row.cell(self, column: Str) -> Str {
  unicode.trim(@original(column) else panic("`rows` checks for the required columns"))
}

pub fn Row.mistake(self, message: Str) -> Mistake { Mistake { line: @line, message } }

// Leaves out the empty rows that spreadsheets often add.
pub fn rows(text: Str, required: [Str]) -> List<Row> {
  var found = List<Row>()
  {
    var reader = csv.named_reader(text, csv.guess_separator(first_row(text)))
    reader.rename_columns(name => unicode.name_key(name))
    if required.first_where(name => not reader.names.has(name)) is some(missing) {
      fail Mistake { line: 1, message: "the first row needs a column called \"{missing}\"" }
    }

    while reader.next() {
      if reader.row.all(cell => cell.is_blank()) { continue }
      var cells = Map<Text, Text>()
      for column, name in reader.names { cells[name] = reader.row[column] }
      found.push(Row { line: reader.line, cells })
    }
  } catch csv.ParseError(e) {
    fail Mistake { line: e.line, message: "{e.kind.message()}" }
  }

  found
}

// The other rows hold what customers wrote, which mustn't choose the separator.
fn first_row(text: Str) -> Str {
  rest = text.trim_start()
  var is_quoted = false
  for at, byte in rest.bytes {
    if byte == '"' { is_quoted = not is_quoted }
    if byte == '\n' and not is_quoted { return rest[..at + 1] }
  }

  rest
}
