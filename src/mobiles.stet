// The mobile numbers that buyers post, which can't be slips for a sari's number.
import unicode
import ./digits
import ./stock { SariNumber }
import ./tokens { Token }

// Splits a comment into tokens, with one for each mobile number that isn't in the stock. They're
// found in the text, since spacing matters: the "+" in "12 + 8801712345678" may be a claim.
pub fn split(text: Str, listed: Set<SariNumber>) -> List<Token> {
  // Most comments and words are too short to have one, and looking is slow.
  if text.size < "01712345678".size { return tokens.split(text) }

  plain = digits.western(tokens.visible(text))
  var all = List<Token>(), done: Size = 0
  for (at, char) in unicode.char_indices(plain) {
    is_inside_a_number = at < done or (at > 0 and char.is_digit() and plain[at - 1].is_digit())
    if is_inside_a_number { continue }

    rest = after_mobile(plain[at..]) else continue
    mobile = plain[at..plain.size - rest.size]
    if listed.has(value(mobile)) { continue }

    all.append(tokens.split(plain[done..at]))
    all.push(Token { kind: :mobile, text: mobile })
    done = at + mobile.size
  }

  all + tokens.split(plain[done..])
}

// Returns the rest of a text that starts with a number such as 01712345678 or +8801712-345678.
fn after_mobile(text: Str) -> Str? {
  local = text.strip_prefix("+88") else text.trim_prefix("88")
  middle = try after_digits(try local.strip_prefix("01"), 3)
  last_six = middle.strip_prefix("-")
    else middle.strip_prefix("\u{2010}")
    else middle.trim_prefix("\u{2011}")
  rest = try after_digits(last_six, 6)
  if after_digits(rest, 1) is none { rest } else { none }
}

fn after_digits(text: Str, count: Size) -> Str? {
  if (try text.bytes.slice(0, count)).all(byte => byte.is_digit()) { text[count..] } else { none }
}

fn value(mobile: Str) -> Int {
  mobile.bytes.filter(byte => byte.is_digit()).to_int() else panic("it has at most 13 digits")
}
