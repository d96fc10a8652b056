// Works out what a comment asks for. It never guesses, since a wrong guess gives away somebody
// else's sari.
import ./meaning { Doubt, Meaning, Reason, Request }
import ./mobiles
import ./stock { SariNumber }
import ./tokens
import ./wording {
  Part, Wording, has_number, has_role, has_unknown_word, may_point_at_a_sari, number_groups, ranges,
  refusal_marks,
}
import ./words { Words }

const question_marks: List<Text> = ["?", "？", "❓", "❔", "⁉", "⁈", "⁇", "🤔", "؟", "¿", "‽", "﹖"]

const list_marks: List<Text> = [",", "&", "#"]

// Only these may go with a number alone. The last is typed for a Bengali full stop.
const plain_marks: List<Text> = ["#", ".", ",", "!", "।", "\u{9f7}"]

// Between two numbers, these may take the first one back.
const apologies: List<Text> = ["sorry", "সরি"]

// A mobile number doesn't count.
pub spec fn has_a_number(text: Str, listed: Set<SariNumber>) -> Bool {
  any token in mobiles.split(text, listed) { token.kind is :number }
}

// `listed` has the numbers in the stock list.
pub fn read(text: Str, vocabulary: Words, listed: Set<SariNumber>) -> Meaning {
  // No comment is set aside as if it couldn't matter. If its number isn't in the stock, it may be a
  // slip for any other.
  claim if result is :unclear(doubt) and (doubt.named.is_empty() or doubt.reason is :unlisted(_)) {
    doubt.may_claim_any or doubt.may_cancel_any
  }

  // Those depend on who wrote it and when, and never on its words alone.
  claim result is not :seller | :claims_on_show(_)
  claim if result is :request(_) { has_a_number(text, listed) }

  // A comment only counts for saris that are in the stock.
  claim if result is :request(request) {
    every number in request.claims + request.cancels { listed.has(number) }
  }

  by_words(Wording.new(text, vocabulary, listed))
}

fn by_words(said: Wording) -> Meaning {
  if is_chat(said) { return :chat }

  reason = objection(said) else return :request(
    if said.suggests_claim {
      Request { claims: said.named }
    } else {
      Request { cancels: said.named }
    }
  )

  :unclear(doubt_about(said, reason))
}

fn doubt_about(said: Wording, reason: Reason) -> Doubt {
  is_unsure_which = is_unsure_which_sari(said)
  Doubt {
    reason,
    named: Set.of(said.named + said.joined_saris()).keys().sorted(),
    may_claim_any: is_unsure_which and may_be_a_claim(said),
    may_cancel_any: said.suggests_cancel or (is_unsure_which and may_be_a_refusal(said)),
  }
}

// Whether it may be about a sari that it doesn't name. In "2 ta nibo" or "nibo +1", she may want
// whichever one the seller was holding.
fn is_unsure_which_sari(said: Wording) -> Bool {
  lacks_a_number(said)
    or said.first_unlisted(said.parts) is not none
    or not said.figures.is_empty()
    or (said.suggests_claim and said.parts.any(part => may_point_at_a_sari(part)))
}

// A comment that may both claim and cancel needs a number for each of its requests.
fn lacks_a_number(said: Wording) -> Bool {
  if not said.suggests_cancel { return said.named.is_empty() }

  requests = said.parts.count(part => part is :phrase(:claiming | :canceling, _))
  number_groups(said.parts).size < max(requests, 2) or said.named.size < 2
}

// A number may be a claim without a claim word, unless the comment seems to cancel. The cross in
// "×2" may do either.
fn may_be_a_claim(said: Wording) -> Bool {
  said.suggests_claim
    or not said.suggests_cancel
    or (said.figures.first() is some(figure) and figure.has_cross)
}

// Nobody can list every refusal, so an unknown word may reverse a claim, as in "chai na".
fn may_be_a_refusal(said: Wording) -> Bool {
  said.suggests_claim and has_unknown_word(said.parts_without_figures())
}

// Reads a comment that was written with these saris in view. They only matter if its words leave it
// unclear.
pub fn read_in_view(
  text: Str,
  vocabulary: Words,
  listed: Set<SariNumber>,
  in_view: [SariNumber],
) -> Meaning {
  claim result is not :seller
  claim if in_view.is_empty() or read(text, vocabulary, listed) is not :unclear(_) {
    result == read(text, vocabulary, listed)
  } else {
    result is :unclear(_) | :claims_on_show(_)
  }

  claim if result is :claims_on_show(number) {
    in_view.has(number) and (in_view.size == 1 or has_a_number(text, listed))
  }

  // A comment that stays set aside loses no flag but "any sari", and then names all that's in view.
  claim if result is :unclear(doubt) and read(text, vocabulary, listed) is :unclear(before) {
    doubt.may_cancel_any == before.may_cancel_any
      and before.named.all(number => doubt.named.has(number))
      and (doubt == before or in_view.all(number => doubt.named.has(number)))
  }

  if in_view.is_empty() { return read(text, vocabulary, listed) }

  said = Wording.new(text, vocabulary, listed)
  meaning = by_words(said)
  :unclear(doubt) = meaning else return meaning
  if claim_on_show(said, in_view) is some(number) { return :claims_on_show(number) }
  :unclear(narrowed(doubt, said, in_view))
}

// "sold" claims the only sari in view, and "12" claims 12 if that's among them.
fn claim_on_show(said: Wording, in_view: [SariNumber]) -> SariNumber? {
  if in_view is [only] and lacks_only_a_number(said.parts) { return only }

  number = try number_alone(said)
  if in_view.has(number) { number } else { none }
}

// A missing number, a count or a price leaves only the saris in view in doubt. Anything else that's
// unknown may point at any sari, as in "ager ta nibo".
fn narrowed(take doubt: Doubt, said: Wording, in_view: [SariNumber]) -> Doubt {
  if not doubt.may_claim_any { return doubt }

  rest = said.parts_without_figures()
  if said.first_unlisted(rest) is not none or rest.any(part => may_point_at_a_sari(part)) {
    return doubt
  }

  Doubt { ..doubt, named: Set.of(doubt.named + in_view).keys().sorted(), may_claim_any: false }
}

fn lacks_only_a_number(parts: [Part]) -> Bool {
  not has_number(parts) and has_role(parts, :claiming) and objection_to_words(parts) is none
}

// The seller's ignore list can't allow another mark, or the sign of a count or a price.
fn number_alone(said: Wording) -> Int? {
  has_other_mark = said.tokens.any(token => token.kind is :mark and not plain_marks.has(token.text))
  if has_other_mark or not said.figures.is_empty() { return none }

  [:number(digits)] =
    said.parts.filter(part => part is not :phrase(:filler, _) | :mark(_)) else return none
  digits.to_int()
}

// With no sign of a claim or a cancel, a number may still be one, unless the rest is known to be
// chat, as in "price of 12?".
fn is_chat(said: Wording) -> Bool {
  if said.suggests_claim or said.suggests_cancel { return false }
  if not has_role(said.parts, :chatting) { return not has_number(said.parts) }
  said.named.is_empty() or not has_unknown_word(said.parts)
}

// Returns the first reason that applies, or none for a plain claim or a plain cancel.
fn objection(said: Wording) -> Reason? {
  if not has_number(said.parts) { return :no_number }
  if said.first_unlisted(said.parts) is some(number) { return :unlisted(number) }
  if objection_to_words(said.parts) is some(reason) { return reason }
  if not is_one_list(said.parts) { return :scattered_numbers }
  if said.figures.first() is some(figure) { return :unexpected(figure.text) }

  // What looks like a list may be one sari, as in "12 sorry 15" or "1 2".
  if apology_between_numbers(said) is some(apology) { return :unexpected(apology) }
  if said.joined_saris().first() is some(number) { return :split_number(number) }
  none
}

// Returns none if all but the numbers make a plain claim or a plain cancel.
fn objection_to_words(parts: [Part]) -> Reason? {
  claims = has_role(parts, :claiming)
  cancels = has_role(parts, :canceling)
  if claims and cancels { return :claims_and_cancels }
  if not claims and not cancels { return :no_request_word }

  for part in parts {
    match part {
      :word(text) | :phrase(:chatting, text) => return :unexpected(text)
      :mark(mark) if question_marks.has(mark) => return :question
      :mark(mark) if claims and refusal_marks.has(mark) => return :unexpected(mark)
      else => {}
    }
  }

  :unexpected(try double_cancel(parts))
}

// This goes by the tokens, since the seller may have "sorry" on her ignore list.
fn apology_between_numbers(said: Wording) -> Text? {
  first = try said.tokens.find_where(token => token.kind is :number)
  last = try said.tokens.find_last_where(token => token.kind is :number)
  said.tokens[first..last].first_where(token => apologies.has(token.text))?.text
}

// Returns two cancel phrases in a row, since one may reverse the other, as in "don't want cancel".
fn double_cancel(parts: [Part]) -> Text? {
  said = parts.filter(part => part is not :phrase(:filler, _))
  for at in 0..said.size {
    [:phrase(:canceling, first), :phrase(:canceling, second), ..] = said[at..] else continue
    pair = "{first} {second}"
    if first != second and tokens.split(pair).all(token => token.kind is :word) { return pair }
  }

  none
}

// "12, 15 nibo" is a list. In "12 nibo 2" or "12/2 nibo", the 2 may not be a sari.
fn is_one_list(parts: [Part]) -> Bool {
  first = parts.find_where(part => part is :number(_)) else panic("a request has a number")
  last = parts.find_last_where(part => part is :number(_)) else panic("a request has a number")
  ranges(parts).is_empty() and parts[first..last].all(part => {
    part is :number(_) | :phrase(:filler, _) or (part is :mark(mark) and list_marks.has(mark))
  })
}
