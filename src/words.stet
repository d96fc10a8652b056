// The words that the seller's customers use, and her list of her own accounts.
import unicode
import ./sheet { Mistake }
import ./tokens { Token }

// What a listed phrase does in a comment.
pub type Role = claiming | canceling | chatting | filler | pointing

// The lists that the seller's file may have. The last has accounts, and not phrases.
table Heading | label: Str | role: Role? {
  claims      | "claim"    | :claiming
  cancels     | "cancel"   | :canceling
  chat        | "chat"     | :chatting
  ignored     | "ignore"   | :filler
  this_one    | "this"     | :pointing
  sellers     | "seller"   | none
}

fn Heading.labeled(label: Str) -> Heading? { Heading.all.first_where(each => each.label == label) }

fn Heading.of(role: Role) -> Heading {
  Heading.all.first_where(each => each.role == role) else panic("each role has a list")
}

pub type Words {
  roles: Map<List<Token>, Role>,
  longest_phrase: Size,
  // Each phrase without its spaces and marks.
  spellings: List<(Text, Role)>,
  // Each is the name or the buyer_id of one of her own or her helpers' accounts.
  pub readonly sellers: List<Text>,
}

// These never change what a comment asks for. "No" isn't among them, since it's a refusal as often
// as it's short for "number", and nor is "ta", since "2 ta" may ask for two pieces.
const usual_fillers = """
  apu, api, apa, didi, vabi, bhabi, dear, please, pls, plz, thanks, sorry, i, ami, amar jonno,
  for me, and, ar, number, number ta, nong, code, sari, saree, sharee, shari,
  আপু, আপি, আপা, দিদি, ভাবি, প্লিজ, ধন্যবাদ, সরি, আমি, আমার জন্য, আর, ও, এবং,
  নম্বর, নাম্বার, নম্বরটা, নাম্বারটা, নম্বর টা, নাম্বার টা, নং, কোড, শাড়ি, শাড়িটা
  """

// Each line is a list, such as "claim: nibo, নিব, book it". One that starts with # is a remark.
pub fn parse(text: Str) -> Words {
  var roles = Map<List<Token>, Role>(), sellers = List<Text>()
  with_lf = text.replace("\r\n", "\n").replace("\r", "\n").replace("\u{2028}", "\n")
  for index, line in with_lf.trim_prefix("\u{feff}").lines() {
    if line.is_blank() or line.trim().starts_with("#") { continue }
    (label, some(entries)) = line.cut(':') else fail unknown_list(index + 1)
    if heading_in(entries) is some(other) {
      fail Mistake { line: index + 1, message: "\"{other.label}:\" should start a line of its own" }
    }

    heading = Heading.labeled(unicode.name_key(label)) else fail unknown_list(index + 1)
    if heading.role is some(role) {
      add_phrases(edit roles, role, entries, index + 1)
    } else {
      add_sellers(edit sellers, entries)
    }
  }

  if not roles.any((_, role) => role is :claiming) {
    fail Mistake { line: 1, message: "it needs a list of claim words, such as \"claim: nibo\"" }
  }

  add_usual_fillers(edit roles)
  longest_phrase = roles.map((phrase, _) => phrase.size).max() else panic("there's a claim word")
  spellings = roles.map((phrase, role) => {
    (phrase.filter(token => token.kind is :word).map(token => token.text).join(""), role)
  })

  Words { roles, longest_phrase, spellings, sellers }
}

// Returns a list that starts among these entries, whose words would get the wrong role.
fn heading_in(entries: Str) -> Heading? {
  written = tokens.split(entries)
  for at in 1..written.size {
    if written[at].text == ":" and Heading.labeled(written[at - 1].text) is some(heading) {
      return heading
    }
  }

  none
}

// None of them may hide a word of the seller's. If "amar" is a claim, then so is "amar jonno".
fn add_usual_fillers(edit roles: Map<List<Token>, Role>) {
  for written in usual_fillers.split(',') {
    phrase = tokens.split(written)
    var role = Role.filler
    for at in 0..phrase.size {
      if roles.get(phrase[at..at + 1]) is some(own) and own is :claiming | :canceling { role = own }
    }

    _ = roles.get_or_insert(phrase, role)
  }
}

fn add_sellers(edit sellers: List<Text>, entries: Str) {
  for entry in entries.split(',').map(written => unicode.trim(written)) {
    if not entry.is_empty() { sellers.push_unique(entry) }
  }
}

fn add_phrases(edit roles: Map<List<Token>, Role>, role: Role, phrases: Str, line: Int) {
  for written in phrases.split(',') {
    phrase = tokens.split(written)
    if phrase.is_empty() { continue }
    if phrase.any(token => token.kind is :number) {
      fail Mistake { line, message: "\"{written.trim()}\" has a digit, which would hide a number" }
    }

    if roles.get(phrase) is some(other) and other != role {
      label = Heading.of(other).label
      fail Mistake { line, message: "\"{written.trim()}\" is already listed under {label}" }
    }

    roles[phrase] = role
  }
}

fn unknown_list(line: Int) -> Mistake {
  starts = Heading.all.map(heading => "{heading.label}:")
  last = starts.size - 1
  Mistake {
    line,
    message: "a line should start with {starts[..last].join(", ")} or {starts[last]}",
  }
}

// Returns the role and the length of the longest phrase that `rest` starts with, so that "nibo na"
// wins over "nibo". A word such as "eta" is polite, unless the comment has a number: "15 ar eta"
// may be two saris.
pub fn Words.phrase_at(self, rest: [Token], has_number: Bool) -> (Role, Size)? {
  for length in reverse 1..min(@longest_phrase, rest.size) + 1 {
    role = @roles.get(rest[..length]) else continue
    if role is not :pointing { return (role, length) }
    if not has_number { return (:filler, length) }
  }

  none
}

// Returns how many bytes at the start of `letters` spell a phrase that has this role, or 0.
pub fn Words.spelled_size(self, letters: Str, role: Role) -> Size {
  var longest: Size = 0
  for (spelling, listed) in @spellings {
    if listed == role and letters.starts_with(spelling) { longest = max(longest, spelling.size) }
  }

  longest
}
