// Numbers that are written as something other than a sari's: a count, a price or part of a face.
import unicode
import ./mobiles
import ./stock { SariNumber }
import ./tokens { Token }
import ./words { Words }

const prefixes: List<Text> = ["<", "+", "x", "×", "*", "/", "৳", "₹", "$", "tk"]
const suffixes: List<Text> = ["%", "x", "×", "*", "/", "৳", "₹", "$", "tk", "taka", "টাকা"]
const counting_words: List<Text> = ["ta", "ti", "pc", "pcs", "piece", "pieces", "টা", "টি", "পিস"]

// Returns such a number with its sign, as in "+1". The seller's ignore list can't hide a sign, but
// she may make it a claim or a cancel. `all` has the text's tokens.
pub fn find(text: Str, all: [Token], vocabulary: Words) -> Text? {
  for at in 1..all.size {
    if is_signed(all[at - 1..], vocabulary) { return all[at - 1].text + all[at].text }
  }

  // These depend on their spacing, since "code: 3" and "1, 250" name saris.
  for word in unicode.words(text) {
    if word == ":3" or not thousands(tokens.split(word)).is_empty() { return word }
  }

  none
}

// Returns where all such numbers and their signs are in `all`.
pub fn positions(text: Str, all: [Token], vocabulary: Words, listed: Set<SariNumber>) -> Set<Size> {
  var found = Set<Size>(), start: Size = 0
  for at in 1..all.size {
    if is_signed(all[at - 1..], vocabulary) { found.extend([at - 1, at]) }
  }

  for word in unicode.words(text) {
    own = mobiles.split(word, listed)
    if word == ":3" { found.extend([start, start + 1]) }
    for at in thousands(own) { _ = found.add(start + at) }
    start += own.size
  }

  found
}

// Whether the first two tokens are a number and its sign.
fn is_signed(rest: [Token], vocabulary: Words) -> Bool {
  [left, right, ..] = rest else return false
  is_suffix = suffixes.has(right.text) or counting_words.has(right.text)
  has_sign =
    (left.kind is :number and is_suffix) or (right.kind is :number and prefixes.has(left.text))
  sign = if left.kind is :number { 1 } else { 0 }
  has_sign
    and vocabulary.phrase_at(rest[sign..], has_number: true)
      is not some((:claiming | :canceling, _))
}

// Returns where the numbers of an amount such as 1,250 or 1,25,000 are. "101,102" is a list, since
// that amount would be written 1,01,102.
fn thousands(word: [Token]) -> List<Size> {
  var found = List<Size>()
  for at in reverse 0..word.size {
    [high, comma, low, ..] = word[at..] else continue
    is_pair = high.kind is :number and comma.text == "," and low.kind is :number
    is_lakhs = low.text.size == 2 and found.last() == at + 2
    if is_pair and high.text.size < 3 and (low.text.size == 3 or is_lakhs) {
      found.extend([at + 2, at])
    }
  }

  found
}
