// A comment, split up once into what the rules for reading it ask about.
import ./figures { Figure }
import ./mobiles
import ./stock { SariNumber }
import ./tokens { Token }
import ./words { Role, Words }

pub const refusal_marks: List<Text> = [
  "❌", "❎", "✖", "✗", "✘", "✕", "×", "☓", "☒", "🛑", "🚫", "⛔", "👎", "🙅",
]

const range_signs: List<Text> = [
  "-", "‐", "–", "—", "―", "−", "➖", "~", "…", "→", "to", "theke", "থেকে",
]

// These may reverse a request, but can't stand for a sari.
const doubting_words: List<Text> = ["na", "no", "not", "dont", "kina", "naki", "না", "কিনা", "নাকি"]

// A part of a comment. A known phrase is one part, however many words it has.
pub type Part = number(Text) | phrase(Role, Text) | word(Text) | mark(Text)

pub type Wording {
  // Only these still show a word or a mark that the seller has put on her ignore list.
  pub readonly tokens: List<Token>,
  pub readonly parts: List<Part>,
  pub readonly figures: List<Figure>,
  // The saris that it names, in order.
  pub readonly named: List<SariNumber>,
  // Whether it has any sign of a claim, or of a cancel, even one that's misspelled.
  pub readonly suggests_claim: Bool,
  pub readonly suggests_cancel: Bool,
  vocabulary: read Words,
  listed: read Set<SariNumber>,
}

// `listed` has the numbers in the stock list.
pub fn Wording.new(text: Str, vocabulary: Words, listed: Set<SariNumber>) -> Wording {
  from vocabulary, listed

  written = mobiles.split(text, listed)
  parts = parts_of(written, vocabulary)
  Wording {
    figures: figures.find(text, written, vocabulary, listed),
    named: named_saris(parts, listed),
    suggests_claim: suggests(parts, :claiming, vocabulary),
    suggests_cancel: suggests(parts, :canceling, vocabulary)
      or parts.any(part => part is :mark(mark) and refusal_marks.has(mark)),
    tokens: written,
    parts,
    vocabulary,
    listed,
  }
}

// Leaves out the tokens at the `skipped` positions, unless they're in a phrase.
fn parts_of(written: [Token], vocabulary: Words, skipped: Set<Size> = Set()) -> List<Part> {
  claim if result.any(part => part is :number(_)) { written.any(token => token.kind is :number) }

  is_numbered = written.any(token => token.kind is :number)
  var parts = List<Part>(), at = 0
  while at < written.size {
    if vocabulary.phrase_at(written[at..], has_number: is_numbered) is some((role, length)) {
      parts.push(:phrase(role, written[at..at + length].map(token => token.text).join(" ")))
      at += length
    } else if skipped.has(at) {
      at += 1
    } else {
      text = written[at].text
      parts.push(match written[at].kind {
        :number => :number(text)
        :word => :word(text)
        :mark => :mark(text)
        :mobile => :phrase(:filler, text)
      })

      at += 1
    }
  }

  parts
}

// Leaves out each count, price or face, with its sign.
pub fn Wording.parts_without_figures(self) -> List<Part> {
  skipped = Set.of(@figures.flat_map(figure => figure.positions.keys()))
  parts_of(@tokens, @vocabulary, skipped)
}

pub fn has_number(parts: [Part]) -> Bool { parts.any(part => part is :number(_)) }

pub fn has_unknown_word(parts: [Part]) -> Bool { parts.any(part => part is :word(_)) }

pub fn has_role(parts: [Part], role: Role) -> Bool {
  parts.any(part => part is :phrase(found, _) and found == role)
}

// An unknown word may mean "this one", "the next one" or "the red one".
pub fn may_point_at_a_sari(part: Part) -> Bool {
  part is :word(word) and not doubting_words.has(word) and not range_signs.has(word)
}

fn suggests(parts: [Part], role: Role, vocabulary: Words) -> Bool {
  has_role(parts, role) or (has_unknown_word(parts) and has_variant(parts, role, vocabulary))
}

// Whether an unknown word helps to spell a listed phrase, once spaces and marks are left out. So
// "lagbena" and "lagbe naa" have "lagbe na", and "canceled" has "cancel".
fn has_variant(parts: [Part], role: Role, vocabulary: Words) -> Bool {
  var letters = "", word_starts = List<Size>(), unknown_starts = List<Size>()
  for part in parts {
    :word(text) | :phrase(_, text) = part else continue
    if part is :word(_) { unknown_starts.push(letters.size) }
    for word in text.words() {
      word_starts.push(letters.size)
      letters.add(word)
    }
  }

  word_starts.any(start => {
    unknown = unknown_starts.get(unknown_starts.partition_point(at => at < start)) else return false
    start + vocabulary.spelled_size(letters[start..], role) > unknown
  })
}

fn listed_number(part: Part, listed: Set<SariNumber>) -> SariNumber? {
  :number(digits) = part else return none
  number = try digits.to_int()
  if listed.has(number) { number } else { none }
}

// Returns the first number among some of its parts that isn't in the stock.
pub fn Wording.first_unlisted(self, parts: [Part]) -> Text? {
  for part in parts {
    if part is :number(digits) and listed_number(part, @listed) is none { return digits }
  }

  none
}

// Returns the saris that neighboring numbers spell once they're joined, such as 12 in "4 1 2".
pub fn Wording.joined_saris(self) -> List<SariNumber> {
  // `endings` has each number that ends at the last token. One that outgrows an Int is no sari's.
  var found = List<SariNumber>(), endings = List<Int>()
  for token in @tokens {
    if token.kind is not :number {
      endings.clear()
      continue
    }

    endings = endings.filter_map(start => "{start}{token.text}".to_int())
    found.extend(endings.filter(number => @listed.has(number)))
    if token.text.to_int() is some(number) { endings.push_unique(number) }
  }

  found
}

// Splits a comment at its claim and cancel words, and keeps the stretches that have a number. So
// "12 cancel 15 nibo" has two, and "12 15 cancel eta nibo" has one.
pub fn number_groups(parts: [Part]) -> List<[Part]> {
  parts
    .split_where(part => part is :phrase(:claiming | :canceling, _))
    .filter(group => group.any(part => part is :number(_)))
}

// Returns the saris in order, with those inside a range such as "3-7".
fn named_saris(parts: [Part], listed: Set<SariNumber>) -> List<SariNumber> {
  claim every number in result { listed.has(number) }

  var named = Set.of(parts.filter_map(part => listed_number(part, listed)))
  for group in number_groups(parts) {
    for (low, high) in ranges(group) {
      named.add_all(listed.filter(number => low <= number <= high))
    }
  }

  named.keys().sorted()
}

// A range may run backward, and have more than its sign between its ends, as in "#7 - #3".
pub fn ranges(parts: [Part]) -> List<(Int, Int)> {
  var found = List<(Int, Int)>(), previous: Int? = none, has_sign = false, dots = 0
  for part in parts {
    match part {
      :number(digits) => {
        number = digits.to_int()
        if has_sign and previous is some(from) and number is some(to) {
          found.push((min(from, to), max(from, to)))
        }

        previous = number
        has_sign = false
        dots = 0
      }
      :mark(text) | :word(text) | :phrase(_, text) => {
        dots += text.count(".")
        if range_signs.has(text) or dots > 1 { has_sign = true }
      }
    }
  }

  found
}
