// Works out what a comment asks for. It never guesses, since a wrong guess gives away somebody
// else's sari. A comment that isn't chat counts unless there's an objection to it. Then it's set
// aside, with a doubt that says what it might mean.
import ./doubts
import ./meaning { Meaning, Request }
import ./mobiles
import ./objections
import ./stock { SariNumber }
import ./wording { Part, Wording, has_number, has_role, has_unknown_word }
import ./words { Words }

// Only these may go with a number alone. The last is typed for a Bengali full stop.
const plain_marks: List<Text> = ["#", ".", ",", "!", "।", "\u{9f7}"]

// A mobile number doesn't count.
pub spec fn has_a_number(text: Str, listed: Set<SariNumber>) -> Bool {
  any token in mobiles.split(text, listed) { token.kind is :number }
}

// `listed` has the numbers in the stock list.
pub fn read(text: Str, vocabulary: Words, listed: Set<SariNumber>) -> Meaning {
  // No comment is set aside as if it couldn't matter. If its number isn't in the stock, it may be a
  // slip for any other.
  claim if result is :unclear(doubt) and (doubt.named.is_empty() or doubt.reason is :unlisted(_)) {
    doubt.may_claim_any or doubt.may_cancel_any
  }

  // Those depend on who wrote it and when, and never on its words alone.
  claim result is not :seller | :claims_on_show(_)
  claim if result is :request(_) { has_a_number(text, listed) }

  // A comment only counts for saris that are in the stock.
  claim if result is :request(request) {
    every number in request.claims + request.cancels { listed.has(number) }
  }

  by_words(Wording.new(text, vocabulary, listed))
}

fn by_words(said: Wording) -> Meaning {
  if is_chat(said) { return :chat }
  if objections.first(said) is some(reason) { return :unclear(doubts.about(said, reason)) }
  if said.suggests_claim { return :request(Request { claims: said.named }) }
  :request(Request { cancels: said.named })
}

// Reads a comment that was written with these saris in view. They only matter if its words leave it
// unclear.
pub fn read_in_view(
  text: Str,
  vocabulary: Words,
  listed: Set<SariNumber>,
  in_view: [SariNumber],
) -> Meaning {
  claim result is not :seller
  claim if in_view.is_empty() or read(text, vocabulary, listed) is not :unclear(_) {
    result == read(text, vocabulary, listed)
  } else {
    result is :unclear(_) | :claims_on_show(_)
  }

  claim if result is :claims_on_show(number) {
    in_view.has(number) and (in_view.size == 1 or has_a_number(text, listed))
  }

  // A comment that stays set aside loses no flag but "any sari", and then names all that's in view.
  claim if result is :unclear(doubt) and read(text, vocabulary, listed) is :unclear(before) {
    doubt.may_cancel_any == before.may_cancel_any
      and before.named.all(number => doubt.named.has(number))
      and (doubt == before or in_view.all(number => doubt.named.has(number)))
  }

  if in_view.is_empty() { return read(text, vocabulary, listed) }

  said = Wording.new(text, vocabulary, listed)
  meaning = by_words(said)
  :unclear(doubt) = meaning else return meaning
  if claim_on_show(said, in_view) is some(number) { return :claims_on_show(number) }
  :unclear(doubts.narrowed(doubt, said, in_view))
}

// "sold" claims the only sari in view, and "12" claims 12 if that's among them.
fn claim_on_show(said: Wording, in_view: [SariNumber]) -> SariNumber? {
  if in_view is [only] and lacks_only_a_number(said.parts) { return only }

  number = try number_alone(said)
  if in_view.has(number) { number } else { none }
}

fn lacks_only_a_number(parts: [Part]) -> Bool {
  not has_number(parts) and has_role(parts, :claiming) and objections.to_words(parts) is none
}

// The seller's ignore list can't allow another mark, or the sign of a count or a price.
fn number_alone(said: Wording) -> Int? {
  has_other_mark = said.tokens.any(token => token.kind is :mark and not plain_marks.has(token.text))
  if has_other_mark or not said.figures.is_empty() { return none }

  [:number(digits)] =
    said.parts.filter(part => part is not :phrase(:filler, _) | :mark(_)) else return none
  digits.to_int()
}

// With no sign of a claim or a cancel, a number may still be one, unless the rest is known to be
// chat, as in "price of 12?".
fn is_chat(said: Wording) -> Bool {
  if said.suggests_claim or said.suggests_cancel { return false }
  if not has_role(said.parts, :chatting) { return not has_number(said.parts) }
  said.named.is_empty() or not has_unknown_word(said.parts)
}
