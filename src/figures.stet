// Numbers that are written as something other than a sari's: a count, a price or part of a face.
import unicode
import ./tokens { Token }
import ./words { Words }

const prefixes: List<Text> = ["<", "+", "x", "×", "*", "/", "৳", "₹", "$", "tk"]
const suffixes: List<Text> = ["%", "x", "×", "*", "/", "৳", "₹", "$", "tk", "taka", "টাকা"]
const counting_words: List<Text> = ["ta", "ti", "pc", "pcs", "piece", "pieces", "টা", "টি", "পিস"]

// Returns such a number with its sign, as in "+1". The seller's ignore list can't hide a sign, but
// she may make it a claim or a cancel. `all` has the text's tokens.
pub fn find(text: Str, all: [Token], vocabulary: Words) -> Text? {
  for at in 1..all.size {
    (left, right) = (all[at - 1], all[at])
    is_suffix = suffixes.has(right.text) or counting_words.has(right.text)
    if (left.kind is :number and is_suffix) or (right.kind is :number and prefixes.has(left.text)) {
      sign = if left.kind is :number { at } else { at - 1 }
      if vocabulary.phrase_at(all[sign..], has_number: true) is some((:claiming | :canceling, _)) {
        continue
      }

      return left.text + right.text
    }
  }

  // These depend on their spacing, since "code: 3" and "1, 250" name saris.
  for word in unicode.words(text) {
    if word == ":3" or has_thousands(tokens.split(word)) { return word }
  }

  none
}

// "101,102" is a list, since that amount would be written 1,01,102.
fn has_thousands(word: [Token]) -> Bool {
  for at in 0..word.size {
    [high, comma, low, ..] = word[at..] else break
    is_pair = high.kind is :number and comma.text == "," and low.kind is :number
    if is_pair and high.text.size < 3 and low.text.size == 3 { return true }
  }

  false
}
