// Numbers that are written as something other than a sari's: a count, a price or part of a face.
import unicode
import ./mobiles
import ./stock { SariNumber }
import ./tokens { Token }
import ./words { Words }

const prefixes: List<Text> = ["<", "+", "x", "×", "*", "/", "৳", "₹", "$", "tk"]
const suffixes: List<Text> = ["%", "x", "×", "*", "/", "৳", "₹", "$", "tk", "taka", "টাকা"]
const counting_words: List<Text> = ["ta", "ti", "pc", "pcs", "piece", "pieces", "টা", "টি", "পিস"]
const face = ":3"

pub data Figure {
  // What the seller is shown, such as "+1".
  text: Text,
  // Where its numbers and its sign are among the comment's tokens.
  positions: Set<Size>,
  // The cross in "×2" may be a multiplication or a refusal.
  has_cross: Bool,
}

// Returns the figures in a comment, with those that have a sign first. `comment_tokens` is what
// `mobiles.split` makes of the text.
pub fn find(
  text: Str,
  comment_tokens: [Token],
  vocabulary: Words,
  listed: Set<SariNumber>,
) -> List<Figure> {
  signed_numbers(comment_tokens, vocabulary) + faces_and_amounts(text, comment_tokens, listed)
}

fn signed_numbers(comment_tokens: [Token], vocabulary: Words) -> List<Figure> {
  var found = List<Figure>()
  for at in 1..comment_tokens.size {
    if not is_signed(comment_tokens[at - 1..], vocabulary) { continue }
    pair = comment_tokens[at - 1..at + 1]
    found.push(Figure {
      text: pair[0].text + pair[1].text,
      positions: Set.of([at - 1, at]),
      has_cross: has_cross(pair),
    })
  }

  found
}

// These depend on their spacing, since "code: 3" and "1, 250" name saris. Tokens don't keep that,
// so each word is split again. No token spans a space, so the words' tokens add up to the
// comment's.
fn faces_and_amounts(text: Str, comment_tokens: [Token], listed: Set<SariNumber>) -> List<Figure> {
  // Splitting is slow, and most comments have nothing that looks like either.
  if not text.contains(face) and thousands(comment_tokens).is_empty() { return [] }

  var found = List<Figure>(), start: Size = 0
  for word in unicode.words(text) {
    word_tokens = mobiles.split(word, listed)
    in_word: List<Size> = if word == face { [0, 1] } else { thousands(word_tokens) }
    if not in_word.is_empty() {
      found.push(Figure {
        text: word,
        positions: Set.of(in_word.map(at => Size(start + at))),
        has_cross: has_cross(word_tokens),
      })
    }

    start += word_tokens.size
  }

  found
}

fn has_cross(written: [Token]) -> Bool { written.any(token => token.text == "×") }

// Whether the first two tokens are a number and its sign. The seller's ignore list can't hide a
// sign, but she may make it a claim or a cancel.
fn is_signed(rest: [Token], vocabulary: Words) -> Bool {
  [left, right, ..] = rest else return false
  has_sign = if left.kind is :number {
    suffixes.has(right.text) or counting_words.has(right.text)
  } else {
    right.kind is :number and prefixes.has(left.text)
  }

  sign = if left.kind is :number { 1 } else { 0 }
  has_sign
    and vocabulary.phrase_at(rest[sign..], has_number: true)
      is not some((:claiming | :canceling, _))
}

// Returns where the numbers of an amount such as 1,250 or 1,25,000 are. "101,102" is a list, since
// that amount would be written 1,01,102.
fn thousands(word: [Token]) -> List<Size> {
  var found = List<Size>()
  for at in reverse 0..word.size {
    [high, comma, low, ..] = word[at..] else continue
    is_pair = high.kind is :number and comma.text == "," and low.kind is :number
    is_lakhs = low.text.size == 2 and found.last() == at + 2
    if is_pair and high.text.size < 3 and (low.text.size == 3 or is_lakhs) {
      found.extend([at + 2, at])
    }
  }

  found
}
