// The reasons for setting a comment aside.
import ./meaning { Reason }
import ./tokens
import ./wording { Part, Wording, has_number, has_role, ranges, refusal_marks }

const question_marks: List<Text> = ["?", "？", "❓", "❔", "⁉", "⁈", "⁇", "🤔", "؟", "¿", "‽", "﹖"]

const list_marks: List<Text> = [",", "&", "#"]

// Between two numbers, these may take the first one back.
const apologies: List<Text> = ["sorry", "সরি"]

// Returns the first reason that applies, or none for a plain claim or a plain cancel.
pub fn first(said: Wording) -> Reason? {
  if not has_number(said.parts) { return :no_number }
  if said.first_unlisted(said.parts) is some(number) { return :unlisted(number) }
  if to_words(said.parts) is some(reason) { return reason }
  if not is_one_list(said.parts) { return :scattered_numbers }
  if said.figures.first() is some(figure) { return :unexpected(figure.text) }

  // What looks like a list may be one sari, as in "12 sorry 15" or "1 2".
  if apology_between_numbers(said) is some(apology) { return :unexpected(apology) }
  if said.joined_saris().first() is some(number) { return :split_number(number) }
  none
}

// Returns none if all but the numbers make a plain claim or a plain cancel.
pub fn to_words(parts: [Part]) -> Reason? {
  claims = has_role(parts, :claiming)
  cancels = has_role(parts, :canceling)
  if claims and cancels { return :claims_and_cancels }
  if not claims and not cancels { return :no_request_word }

  for part in parts {
    match part {
      :word(text) | :phrase(:chatting, text) => return :unexpected(text)
      :mark(mark) if question_marks.has(mark) => return :question
      :mark(mark) if claims and refusal_marks.has(mark) => return :unexpected(mark)
      else => {}
    }
  }

  :unexpected(try double_cancel(parts))
}

// This goes by the tokens, since the seller may have "sorry" on her ignore list.
fn apology_between_numbers(said: Wording) -> Text? {
  first = try said.tokens.find_where(token => token.kind is :number)
  last = try said.tokens.find_last_where(token => token.kind is :number)
  said.tokens[first..last].first_where(token => apologies.has(token.text))?.text
}

// Returns two cancel phrases in a row, since one may reverse the other, as in "don't want cancel".
fn double_cancel(parts: [Part]) -> Text? {
  rest = parts.filter(part => part is not :phrase(:filler, _))
  for at in 0..rest.size {
    [:phrase(:canceling, first), :phrase(:canceling, second), ..] = rest[at..] else continue
    pair = "{first} {second}"
    if first != second and tokens.split(pair).all(token => token.kind is :word) { return pair }
  }

  none
}

// "12, 15 nibo" is a list. In "12 nibo 2" or "12/2 nibo", the 2 may not be a sari.
fn is_one_list(parts: [Part]) -> Bool {
  first = parts.find_where(part => part is :number(_)) else panic("a request has a number")
  last = parts.find_last_where(part => part is :number(_)) else panic("a request has a number")
  ranges(parts).is_empty() and parts[first..last].all(part => {
    part is :number(_) | :phrase(:filler, _) or (part is :mark(mark) and list_marks.has(mark))
  })
}
