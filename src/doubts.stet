// What a comment that's set aside might ask for, which decides the queues that it flags.
import ./meaning { Doubt, Reason }
import ./stock { SariNumber }
import ./wording { Wording, has_unknown_word, may_point_at_a_sari, number_groups }

pub fn about(said: Wording, reason: Reason) -> Doubt {
  is_unsure_which = is_unsure_which_sari(said)
  Doubt {
    reason,
    named: Set.of(said.named + said.joined_saris()).keys().sorted(),
    may_claim_any: is_unsure_which and may_be_a_claim(said),
    may_cancel_any: said.suggests_cancel or (is_unsure_which and may_be_a_refusal(said)),
  }
}

// Whether it may be about a sari that it doesn't name. In "2 ta nibo" or "nibo +1", she may want
// whichever one the seller was holding.
fn is_unsure_which_sari(said: Wording) -> Bool {
  lacks_a_number(said)
    or said.first_unlisted(said.parts) is not none
    or not said.figures.is_empty()
    or (said.suggests_claim and said.parts.any(part => may_point_at_a_sari(part)))
}

// A comment that may both claim and cancel needs a number for each of its requests.
fn lacks_a_number(said: Wording) -> Bool {
  if not said.suggests_cancel { return said.named.is_empty() }

  requests = said.parts.count(part => part is :phrase(:claiming | :canceling, _))
  number_groups(said.parts).size < max(requests, 2) or said.named.size < 2
}

// A number may be a claim without a claim word, unless the comment seems to cancel. The cross in
// "×2" may do either.
fn may_be_a_claim(said: Wording) -> Bool {
  said.suggests_claim
    or not said.suggests_cancel
    or (said.figures.first() is some(figure) and figure.has_cross)
}

// Nobody can list every refusal, so an unknown word may reverse a claim, as in "chai na".
fn may_be_a_refusal(said: Wording) -> Bool {
  said.suggests_claim and has_unknown_word(said.parts_without_figures())
}

// A missing number, a count or a price leaves only the saris in view in doubt. Anything else that's
// unknown may point at any sari, as in "ager ta nibo".
pub fn narrowed(take doubt: Doubt, said: Wording, in_view: [SariNumber]) -> Doubt {
  if not doubt.may_claim_any { return doubt }

  rest = said.parts_without_figures()
  if said.first_unlisted(rest) is not none or rest.any(part => may_point_at_a_sari(part)) {
    return doubt
  }

  Doubt { ..doubt, named: Set.of(doubt.named + in_view).keys().sorted(), may_claim_any: false }
}
