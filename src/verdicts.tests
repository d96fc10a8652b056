// Reads comments with the sample's stock and words, for other tests to use. `more_words` is another
// line for the sample's words.txt.
import ./meaning { Meaning, Request }
import ./reading { read, read_in_view }
import ./samples { sample_vocabulary }

// The saris in the sample's stock.
pub const numbers = [1, 2, 3, 4, 5, 7, 12, 15]

pub fn meaning_of(text: Str, more_words: Str = "") -> Meaning {
  read(text, sample_vocabulary(more_words), Set.of(numbers))
}

// Says in a few words how a comment is read.
pub fn verdict(text: Str) -> Text { in_short(meaning_of(text)) }

pub fn in_short(meaning: Meaning) -> Text {
  match meaning {
    :chat => "chat"
    :seller => "seller"
    :request(Request { claims, cancels: [] }) => "claims {claims}"
    :request(Request { claims: [], cancels }) => "cancels {cancels}"
    :request(_) => "both"
    :claims_on_show(number) => "claims {number} on show"
    :unclear(doubt) => {
      any_sari = if doubt.may_claim_any { " or any sari" } else { "" }
      own = if doubt.may_cancel_any { " or own claims" } else { "" }
      "{doubt.reason.explanation()}: {doubt.named}{any_sari}{own}"
    }
  }
}

// Reads a comment that was written with these saris in view.
pub fn seeing(in_view: [Int], text: Str, more_words: Str = "") -> Meaning {
  vocabulary = sample_vocabulary("this: eta, এটা\n{more_words}")
  read_in_view(text, vocabulary, Set.of(numbers), in_view)
}

// The rest are what generated comments are made of.
pub table Piece | text: Str {
  twelve        | "12"
  seven         | "৭"
  unlisted      | "99"
  claim_word    | "নিব"
  cancel_word   | "cancel"
  polite        | "apu"
  chat_word     | "dam"
  unknown       | "kintu"
  question      | "?"
  comma         | ","
  dash          | "-"
}

pub type Digit = Int where 0 <= it <= 9

pub data Mobile { digits: [Digit; 9], country: Digit, has_hyphen: Bool, is_bengali: Bool }

pub fn Mobile.text(self) -> Text {
  var text: Text = ["01", "8801", "+8801"][@country % 3]
  for at, digit in @digits {
    if at == 3 and @has_hyphen { text.add("-") }
    text.add_int(digit)
  }

  if not @is_bengali { return text }
  for digit, char in "০১২৩৪৫৬৭৮৯".char_list() { text = text.replace("{digit}", "{char}") }
  text
}

// These are what a number could join up with: signs, counting words, and halves of phrases.
const fragments: List<Text> = [
  "12", "৭", "88", "345678", "01712", "nibo", "cancel", "lagbe", "na", "dam", "eta", "ta", "tk",
  "to", "x", "+", "-", "/", "<", ",", ".", "?", "❌", ":3",
]

pub fn comment_of(picks: [(u8, Bool)]) -> Text {
  var text = ""
  for (pick, has_space) in picks.first_items(5) {
    text.add("{if has_space { " " } else { "" }}{fragments[pick % fragments.size]}")
  }

  text
}
