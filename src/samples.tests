// Sales for other tests to use.
import ./comments
import ./decisions { Decisions }
import ./sale { Sale }
import ./shown
import ./stock
import ./words { Words }

// Each file is named, since trying the sample leaves decisions and orders in its folder.
pub const sample_stock: [u8] = embed "../sample/stock.csv"
pub const sample_words: [u8] = embed "../sample/words.txt"
pub const sample_comments: [u8] = embed "../sample/comments.csv"

pub const usual_shown = "time,number\n1:00,12\n2:00,১৫\n3:00,\n5:00,12\n6:00,"

// `more_words` is another line for the sample's words.txt.
pub fn sample_vocabulary(more_words: Str) -> Words {
  words.parse(sample_words.utf8_lossy() + more_words)
}

pub fn sale_from(
  stock_file: Str,
  comments_file: Str,
  more_words: Str = "",
  shown_file: Str = "time,number",
) -> Sale {
  (saris, thread) = (stock.parse(stock_file), comments.parse(comments_file))
  showings = shown.parse(shown_file, saris, thread)
  Sale.new(saris, thread, sample_vocabulary(more_words), showings, Decisions {})
}

pub fn with_comments(file: Str, more_words: Str = "") -> Sale {
  sale_from(sample_stock.utf8_lossy(), file, more_words)
}

pub fn sample_sale() -> Sale { with_comments(sample_comments.utf8_lossy()) }

// A sale of the sample's stock. Each line is a name and a comment, as in "Rina,1 nibo".
pub fn sale_of(lines: [Str]) -> Sale { with_comments("name,comment\n" + lines.join("\n")) }

// Each line has a time too, as in "1:05,Rina,eta nibo". Moni is the seller.
pub fn on_show(lines: [Str], shown_file: Str = usual_shown) -> Sale {
  file = "time,name,comment\n" + lines.join("\n")
  sellers = if file.contains(",Moni,") { "seller: Moni" } else { "" }
  sale_from(sample_stock.utf8_lossy(), file, "this: eta, এটা\n{sellers}", shown_file)
}

// The same as `sale_of`, with a time for each comment. They're a second apart.
pub fn timed_sale(lines: [Str], more_words: Str = "") -> Sale {
  rows = List.filled_by(lines.size, at => "0:{(at + 1).zero_pad(2)},{lines[at]}\n")
  with_comments("time,name,comment\n" + rows.join(""), more_words)
}
