// Splits what somebody typed into words, numbers and marks.
import unicode

// Only `mobiles.split` finds mobile numbers.
pub type Kind = word | number | mark | mobile

// A word is in lower case, a number is in Western digits, and a mark is one character, such as a
// comma or an emoji.
pub data Token { kind: Kind, text: Text }

// A word and a number needn't have a space between them, as in "১২নং" or "sold12".
pub fn split(text: Str) -> List<Token> {
  var tokens = List<Token>(), previous: Kind? = none
  for char in unicode.name_key(visible(text)).chars {
    current = kind_of(char)
    if current is some(kind) {
      if kind is :mark or current != previous { tokens.push(Token { kind, text: "" }) }
      edit token = tokens[tokens.size - 1]
      if unicode.digit_value(char) is some(digit) {
        token.text.add_int(digit)
      } else {
        token.text.push_char(char)
      }
    }

    previous = current
  }

  tokens
}

// Drops what keyboards add unseen, such as joiners. Dropping the box around a keycap digit makes
// 1️⃣2️⃣ into 12, and dropping apostrophes makes "don't" and "dont" the same word.
pub fn visible(text: Str) -> Text {
  var kept = ""
  for char in text.chars {
    if unicode.is_default_ignorable(char) or char is '\u{20e3}' | '\'' | '’' { continue }
    if char == '🔟' { kept.add("10") } else { kept.push_char(char) }
  }

  kept
}

// Returns none for a space. Bengali vowel signs are combining marks, which belong to their word.
fn kind_of(char: Char) -> Kind? {
  if unicode.is_digit(char) { return :number }
  if char.is_space() { return none }

  // Many Bengali keyboards type this old fraction sign for a full stop, which looks the same.
  if char == '\u{9f7}' { return :mark }
  match unicode.category(char) {
    :space_separator | :line_separator | :paragraph_separator | :control => none
    _ if unicode.is_punctuation_or_symbol(char) => :mark
    else => :word
  }
}

fn spaced(text: Str) -> Text { split(text).map(token => token.text).join(" ") }

test spaced {
  "নিব\u{9f7}"         => "নিব \u{9f7}"
  "SOLD12!!"           => "sold 12 ! !"
  "১২নং নিবো।"         => "12 নং নিবো ।"
  "1️⃣2️⃣ ❤️"            => "12 ❤"
  "Don’t\u{a0}want\n7" => "dont want 7"
  "নি\u{200c}ব"        => "নিব"
  "  "                 => ""
}

// Keyboards type the vowel in নিবো as one character or as two.
expect split("নিব\u{9cb}") == split("নিব\u{9c7}\u{9be}")
