// Works out what a comment asks for. It never guesses, since a wrong guess gives away somebody
// else's sari.
import ./figures
import ./meaning { Doubt, Meaning, Reason, Request }
import ./mobiles
import ./stock { SariNumber }
import ./tokens { Token }
import ./words { Role, Words }

const question_marks: List<Text> = ["?", "？", "❓", "❔", "⁉", "⁈", "⁇", "🤔", "؟", "¿", "‽", "﹖"]

const refusal_marks: List<Text> = [
  "❌", "❎", "✖", "✗", "✘", "✕", "×", "☓", "☒", "🛑", "🚫", "⛔", "👎", "🙅",
]

const list_marks: List<Text> = [",", "&", "#"]

// Only these may go with a number alone. The last is typed for a Bengali full stop.
const plain_marks: List<Text> = ["#", ".", ",", "!", "।", "\u{9f7}"]

const range_signs: List<Text> = [
  "-", "‐", "–", "—", "―", "−", "➖", "~", "…", "→", "to", "theke", "থেকে",
]

// Between two numbers, these may take the first one back.
const apologies: List<Text> = ["sorry", "সরি"]

// These may reverse a request, but can't stand for a sari.
const doubting_words: List<Text> = ["na", "no", "not", "dont", "kina", "naki", "না", "কিনা", "নাকি"]

// A part of a comment. A known phrase is one part, however many words it has.
type Part = number(Text) | phrase(Role, Text) | word(Text) | mark(Text)

// A mobile number doesn't count.
pub spec fn has_a_number(text: Str, listed: Set<SariNumber>) -> Bool {
  any token in mobiles.split(text, listed) { token.kind is :number }
}

// `listed` has the numbers in the stock list.
pub fn read(text: Str, vocabulary: Words, listed: Set<SariNumber>) -> Meaning {
  // No comment is set aside as if it couldn't matter. If its number isn't in the stock, it may be a
  // slip for any other.
  claim if result is :unclear(doubt) and (doubt.named.is_empty() or doubt.reason is :unlisted(_)) {
    doubt.may_claim_any or doubt.may_cancel_any
  }

  // Those depend on who wrote it and when, and never on its words alone.
  claim result is not :seller | :claims_on_show(_)
  claim if result is :request(_) { has_a_number(text, listed) }

  // A comment only counts for saris that are in the stock.
  claim if result is :request(request) {
    every number in request.claims + request.cancels { listed.has(number) }
  }

  all = mobiles.split(text, listed)
  parts = parts_of(all, vocabulary)
  named = named_saris(parts, listed)
  may_claim = suggests(parts, :claiming, vocabulary)
  may_cancel = suggests(parts, :canceling, vocabulary)
    or parts.any(part => part is :mark(mark) and refusal_marks.has(mark))
  if not may_claim and not may_cancel and is_chat(parts, named) { return :chat }

  // In "2 ta nibo" or "nibo +1", she may want whichever sari the seller was holding.
  found = figures.find(text, all, vocabulary, listed)
  figure: read figures.Figure? = found.first()
  joined = joined_numbers(all, listed)
  reason = objection(parts, figure?.text, listed)
    else objection_to_list(all, joined)
    else return :request(
      if may_claim { Request { claims: named } } else { Request { cancels: named } }
    )

  // A comment that both claims and cancels needs a number for each of its requests.
  lacks_a_number = if may_cancel {
    requests = parts.count(part => part is :phrase(:claiming | :canceling, _))
    number_groups(parts).size < max(requests, 2) or named.size < 2
  } else {
    named.is_empty()
  }

  is_unsure_which = lacks_a_number
    or first_unlisted(parts, listed) is not none
    or figure is not none
    or (may_claim and parts.any(part => may_point_at_a_sari(part)))

  // A number may be a claim without a claim word, unless the comment seems to cancel. The cross in
  // "×2" may do either.
  may_multiply = figure is some(first) and first.has_cross

  // Nobody can list every refusal, so an unknown word may reverse such a claim, as in "chai na".
  may_refuse = may_claim
    and is_unsure_which
    and has_unknown_word(without_figures(text, all, vocabulary, listed))

  :unclear(Doubt {
    reason,
    named: Set.of(named + joined).keys().sorted(),
    may_claim_any: (may_claim or not may_cancel or may_multiply) and is_unsure_which,
    may_cancel_any: may_cancel or may_refuse,
  })
}

// Reads a comment that was written with these saris in view. They only matter if its words leave it
// unclear.
pub fn read_in_view(
  text: Str,
  vocabulary: Words,
  listed: Set<SariNumber>,
  in_view: [SariNumber],
) -> Meaning {
  claim result is not :seller
  claim if in_view.is_empty() or read(text, vocabulary, listed) is not :unclear(_) {
    result == read(text, vocabulary, listed)
  } else {
    result is :unclear(_) | :claims_on_show(_)
  }

  claim if result is :claims_on_show(number) {
    in_view.has(number) and (in_view.size == 1 or has_a_number(text, listed))
  }

  // A comment that stays set aside loses no flag but "any sari", and then names all that's in view.
  claim if result is :unclear(doubt) and read(text, vocabulary, listed) is :unclear(before) {
    doubt.may_cancel_any == before.may_cancel_any
      and before.named.all(number => doubt.named.has(number))
      and (doubt == before or in_view.all(number => doubt.named.has(number)))
  }

  by_words = read(text, vocabulary, listed)
  if in_view.is_empty() { return by_words }
  :unclear(doubt) = by_words else return by_words

  all = mobiles.split(text, listed)
  parts = parts_of(all, vocabulary)
  if in_view is [only] and lacks_only_a_number(parts) { return :claims_on_show(only) }
  if number_alone(all, parts) is some(number)
      and in_view.has(number)
      and figures.find(text, all, vocabulary, listed).is_empty() {
    return :claims_on_show(number)
  }

  // A count or a price leaves only the saris in view in doubt. Anything else that's unknown may
  // point at any sari, as in "ager ta nibo".
  if not doubt.may_claim_any { return by_words }
  rest = without_figures(text, all, vocabulary, listed)
  if first_unlisted(rest, listed) is not none or rest.any(part => may_point_at_a_sari(part)) {
    return by_words
  }

  :unclear(Doubt {
    ..doubt,
    named: Set.of(doubt.named + in_view).keys().sorted(),
    may_claim_any: false,
  })
}

fn lacks_only_a_number(parts: [Part]) -> Bool {
  not parts.any(part => part is :number(_))
    and has_role(parts, :claiming)
    and objection_to_words(parts) is none
}

// The marks are checked in `all`, since the seller may have others on her ignore list.
fn number_alone(all: [Token], parts: [Part]) -> Int? {
  if all.any(token => token.kind is :mark and not plain_marks.has(token.text)) { return none }
  [:number(digits)] =
    parts.filter(part => part is not :phrase(:filler, _) | :mark(_)) else return none
  digits.to_int()
}

// Leaves out the tokens at the `skipped` positions, unless they're in a phrase.
fn parts_of(all: [Token], vocabulary: Words, skipped: Set<Size> = Set()) -> List<Part> {
  claim if result.any(part => part is :number(_)) { all.any(token => token.kind is :number) }

  has_number = all.any(token => token.kind is :number)
  var parts = List<Part>(), at = 0
  while at < all.size {
    if vocabulary.phrase_at(all[at..], has_number) is some((role, length)) {
      parts.push(:phrase(role, all[at..at + length].map(token => token.text).join(" ")))
      at += length
    } else if skipped.has(at) {
      at += 1
    } else {
      text = all[at].text
      parts.push(match all[at].kind {
        :number => :number(text)
        :word => :word(text)
        :mark => :mark(text)
        :mobile => :phrase(:filler, text)
      })

      at += 1
    }
  }

  parts
}

// Leaves out each count, price or face, with its sign. `all` has the text's tokens.
fn without_figures(
  text: Str,
  all: [Token],
  vocabulary: Words,
  listed: Set<SariNumber>,
) -> List<Part> {
  positions =
    figures.find(text, all, vocabulary, listed).flat_map(figure => figure.positions.keys())
  parts_of(all, vocabulary, skipped: Set.of(positions))
}

fn has_unknown_word(parts: [Part]) -> Bool { parts.any(part => part is :word(_)) }

fn has_role(parts: [Part], role: Role) -> Bool {
  parts.any(part => part is :phrase(found, _) and found == role)
}

fn suggests(parts: [Part], role: Role, vocabulary: Words) -> Bool {
  has_role(parts, role) or has_variant(parts, role, vocabulary)
}

// Whether an unknown word helps to spell a listed phrase, once spaces and marks are left out. So
// "lagbena" and "lagbe naa" have "lagbe na", and "canceled" has "cancel".
fn has_variant(parts: [Part], role: Role, vocabulary: Words) -> Bool {
  var letters = "", word_starts = List<Size>(), unknown_starts = List<Size>()
  for part in parts {
    :word(text) | :phrase(_, text) = part else continue
    if part is :word(_) { unknown_starts.push(letters.size) }
    for word in text.words() {
      word_starts.push(letters.size)
      letters.add(word)
    }
  }

  word_starts.any(start => {
    unknown = unknown_starts.get(unknown_starts.partition_point(at => at < start)) else return false
    start + vocabulary.spelled_size(letters[start..], role) > unknown
  })
}

// This is for a comment with no sign of a claim or a cancel. A number may still be one, unless the
// rest is known to be chat, as in "price of 12?".
fn is_chat(parts: [Part], named: [SariNumber]) -> Bool {
  if has_role(parts, :chatting) { return named.is_empty() or not has_unknown_word(parts) }
  not parts.any(part => part is :number(_))
}

// Returns none if the parts make a plain claim or a plain cancel.
fn objection(parts: [Part], figure: Text?, listed: Set<SariNumber>) -> Reason? {
  if not parts.any(part => part is :number(_)) { return :no_number }
  if first_unlisted(parts, listed) is some(number) { return :unlisted(number) }
  if objection_to_words(parts) is some(reason) { return reason }
  if not is_one_list(parts) { return :scattered_numbers }
  :unexpected(try figure)
}

// Returns none if all but the numbers make a plain claim or a plain cancel.
fn objection_to_words(parts: [Part]) -> Reason? {
  claims = has_role(parts, :claiming)
  cancels = has_role(parts, :canceling)
  if claims and cancels { return :claims_and_cancels }
  if not claims and not cancels { return :no_request_word }

  for part in parts {
    match part {
      :word(text) | :phrase(:chatting, text) => return :unexpected(text)
      :mark(mark) if question_marks.has(mark) => return :question
      :mark(mark) if claims and refusal_marks.has(mark) => return :unexpected(mark)
      else => {}
    }
  }

  :unexpected(try double_cancel(parts))
}

// What looks like a list may be one sari, as in "12 sorry 15" or "1 2". This goes by the tokens,
// since the seller may have "sorry" on her ignore list.
fn objection_to_list(all: [Token], joined: [SariNumber]) -> Reason? {
  first = try all.find_where(token => token.kind is :number)
  last = try all.find_last_where(token => token.kind is :number)
  if all[first..last].first_where(token => apologies.has(token.text)) is some(apology) {
    return :unexpected(apology.text)
  }

  :split_number(try joined.first())
}

// Returns the saris that neighboring numbers spell once they're joined, such as 12 in "4 1 2".
fn joined_numbers(all: [Token], listed: Set<SariNumber>) -> List<SariNumber> {
  // `endings` has each number that ends at the last token. One that outgrows an Int is no sari's.
  var found = List<SariNumber>(), endings = List<Int>()
  for token in all {
    if token.kind is not :number {
      endings.clear()
      continue
    }

    endings = endings.filter_map(start => "{start}{token.text}".to_int())
    found.extend(endings.filter(number => listed.has(number)))
    if token.text.to_int() is some(number) { endings.push_unique(number) }
  }

  found
}

// Returns two cancel phrases in a row, since one may reverse the other, as in "don't want cancel".
fn double_cancel(parts: [Part]) -> Text? {
  said = parts.filter(part => part is not :phrase(:filler, _))
  for at in 0..said.size {
    [:phrase(:canceling, first), :phrase(:canceling, second), ..] = said[at..] else continue
    pair = "{first} {second}"
    if first != second and tokens.split(pair).all(token => token.kind is :word) { return pair }
  }

  none
}

// "12, 15 nibo" is a list. In "12 nibo 2" or "12/2 nibo", the 2 may not be a sari.
fn is_one_list(parts: [Part]) -> Bool {
  first = parts.find_where(part => part is :number(_)) else panic("a request has a number")
  last = parts.find_last_where(part => part is :number(_)) else panic("a request has a number")
  ranges(parts).is_empty() and parts[first..last].all(part => {
    part is :number(_) | :phrase(:filler, _) or (part is :mark(mark) and list_marks.has(mark))
  })
}

fn listed_number(part: Part, listed: Set<SariNumber>) -> SariNumber? {
  :number(digits) = part else return none
  number = try digits.to_int()
  if listed.has(number) { number } else { none }
}

fn first_unlisted(parts: [Part], listed: Set<SariNumber>) -> Text? {
  for part in parts {
    if part is :number(digits) and listed_number(part, listed) is none { return digits }
  }

  none
}

// Splits a comment at its claim and cancel words, and keeps the stretches that have a number. So
// "12 cancel 15 nibo" has two, and "12 15 cancel eta nibo" has one.
fn number_groups(parts: [Part]) -> List<[Part]> {
  parts
    .split_where(part => part is :phrase(:claiming | :canceling, _))
    .filter(group => group.any(part => part is :number(_)))
}

// Returns the saris in order, with those inside a range such as "3-7".
fn named_saris(parts: [Part], listed: Set<SariNumber>) -> List<SariNumber> {
  claim every number in result { listed.has(number) }

  var named = Set.of(parts.filter_map(part => listed_number(part, listed)))
  for group in number_groups(parts) {
    for (low, high) in ranges(group) {
      named.add_all(listed.filter(number => low <= number <= high))
    }
  }

  named.keys().sorted()
}

// A range may run backward, and have more than its sign between its ends, as in "#7 - #3".
fn ranges(parts: [Part]) -> List<(Int, Int)> {
  var found = List<(Int, Int)>(), previous: Int? = none, has_sign = false, dots = 0
  for part in parts {
    match part {
      :number(digits) => {
        number = digits.to_int()
        if has_sign and previous is some(from) and number is some(to) {
          found.push((min(from, to), max(from, to)))
        }

        previous = number
        has_sign = false
        dots = 0
      }
      :mark(text) | :word(text) | :phrase(_, text) => {
        dots += text.count(".")
        if range_signs.has(text) or dots > 1 { has_sign = true }
      }
    }
  }

  found
}

// An unknown word may mean "this one", "the next one" or "the red one".
fn may_point_at_a_sari(part: Part) -> Bool {
  part is :word(word) and not doubting_words.has(word) and not range_signs.has(word)
}
