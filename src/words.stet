// The words that the seller's customers use.
import unicode
import ./sheet { Mistake }
import ./tokens { Token }

// The lists that the seller's file may have.
pub table Role | label: Str {
  claiming     | "claim"
  canceling    | "cancel"
  chatting     | "chat"
  filler       | "ignore"
}

pub type Words { roles: Map<List<Token>, Role>, longest_phrase: Size }

// These never change what a comment asks for. "No" isn't among them, since it's a refusal as often
// as it's short for "number", and nor is "ta", since "2 ta" may ask for two pieces.
const usual_fillers = """
  apu, api, apa, didi, vabi, bhabi, dear, please, pls, plz, thanks, sorry, i, ami, amar jonno,
  for me, and, ar, number, number ta, nong, code, sari, saree, sharee, shari,
  আপু, আপি, আপা, দিদি, ভাবি, প্লিজ, ধন্যবাদ, সরি, আমি, আমার জন্য, আর, ও, এবং,
  নম্বর, নাম্বার, নম্বরটা, নাম্বারটা, নম্বর টা, নাম্বার টা, নং, কোড, শাড়ি, শাড়িটা
  """

// Each line is a list, such as "claim: nibo, নিব, book it". One that starts with # is a remark.
pub fn parse(text: Str) -> Words {
  var roles = Map<List<Token>, Role>()
  for index, line in text.trim_prefix("\u{feff}").lines() {
    if line.is_blank() or line.trim().starts_with("#") { continue }
    add_list(edit roles, line, index + 1)
  }

  if not roles.any((_, role) => role is :claiming) {
    fail Mistake { line: 1, message: "it needs a list of claim words, such as \"claim: nibo\"" }
  }

  for phrase in usual_fillers.split(',') { _ = roles.get_or_insert(tokens.split(phrase), :filler) }
  Words { roles, longest_phrase: roles.map((phrase, _) => phrase.size).max() else 0 }
}

fn add_list(edit roles: Map<List<Token>, Role>, text: Str, line: Int) {
  (label, some(phrases)) = text.cut(':') else fail unknown_list(line)
  role =
    Role.all.first_where(each => each.label == unicode.name_key(label)) else fail unknown_list(line)

  for written in phrases.split(',') {
    phrase = tokens.split(written)
    if phrase.is_empty() { continue }
    if phrase.any(token => token.kind is :number) {
      fail Mistake { line, message: "\"{written.trim()}\" has a digit, which would hide a number" }
    }

    if roles.get(phrase) is some(other) and other != role {
      fail Mistake { line, message: "\"{written.trim()}\" is already listed under {other.label}" }
    }

    roles[phrase] = role
  }
}

fn unknown_list(line: Int) -> Mistake {
  Mistake { line, message: "a line should start with claim:, cancel:, chat: or ignore:" }
}

// Returns the role and the length of the longest phrase that `rest` starts with, so that "nibo na"
// wins over "nibo".
pub fn Words.phrase_at(self, rest: [Token]) -> (Role, Size)? {
  for length in reverse 1..min(@longest_phrase, rest.size) + 1 {
    if @roles.get(rest[..length]) is some(role) { return (role, length) }
  }

  none
}

// Whether an unknown word starts with a word that has this role, as "canceled" does with "cancel".
pub fn Words.resembles(self, word: Str, role: Role) -> Bool {
  @roles.any(
    (phrase, listed) => listed == role and phrase is [only] and word.starts_with(only.text)
  )
}
