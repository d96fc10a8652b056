// How a comment is read while saris are in view.
import ./meaning { Doubt, Request }
import ./verdicts { Piece, in_short, meaning_of, seeing }

fn seeing_15(text: Str) -> Text { in_short(seeing([15], text)) }

test seeing_15 {
  "sold"             => "claims 15 on show"
  "এটা নিবো 😍"      => "claims 15 on show"
  "nibo 01712345678" => "claims 15 on show"
  "✅"               => "claims 15 on show"
  "আপু ১৫ নং"         => "claims 15 on show"
  "12 nibo"          => "claims [12]"
  "15 nibo"          => "claims [15]"
  "eta"              => "chat"
  "dam koto"         => "chat"
  "15 dam koto"      => "chat"
  "eta cancel"       => "no sari number: [] or own claims"
  "nibo na"          => "no sari number: [] or own claims"
  "12"               => "no claim or cancel word: [12]"
  "15?"              => "no claim or cancel word: [15]"
  "15 😍"            => "no claim or cancel word: [15]"
  "15 eta"           => "no claim or cancel word: [15]"
  "15 15"            => "no claim or cancel word: [15]"
  "15, 12"           => "no claim or cancel word: [12, 15]"
}

test "a number alone claims its sari among others in view, with only the plainest marks" {
  (pattern, number) =
    (each("N", "#N", "N.", "apu, N!!", "N।", "N\u{9f7}", "khub N", "N 01712-345678"), each(12, 15))
  expect seeing([12, 15], pattern.replace("N", "{number}")) == :claims_on_show(number)
}

test "the ignore list doesn't make a number stand alone with another mark, or as a count" {
  extra = each("?", "😍", "-", "&", "❌", "ta", "tk")
  expect seeing([15], "15 {extra}", each("", "ignore: {extra}")) is :unclear(_)
}

test "a comment with no number claims the one sari in view just when a number would make it clear" (
  pieces: List<Piece>,
) {
  said = pieces
    .filter(piece => piece is not :twelve | :seven | :unlisted)
    .first_items(3)
    .map(piece => piece.text)
  text = "{each("", "nibo")} {said.join(" ")}"
  is_clear = meaning_of("4 {text}") == :request(Request { claims: [4] })
  one = seeing([15], each(text, "eta {text}"))
  expect if is_clear { one == :claims_on_show(15) } else { one is :chat | :unclear(_) }
  expect seeing([12, 15], text) is :chat | :unclear(_) and seeing([], text) == meaning_of(text)
}

fn seeing_12(text: Str) -> Text { in_short(seeing([12], text)) }

// These would flag every sari only for want of a number.
test seeing_12 {
  "nibo?"          => "no sari number: [12]"
  "eta nibo kina"  => "no sari number: [12] or own claims"
  "nibo dam koto"  => "no sari number: [12]"
  "nibo ❌"        => "no sari number: [12] or own claims"
  "4 cancel, nibo" => "both claims and cancels: [4, 12] or own claims"
  "12 ta nibo"     => "unsure of \"ta\": [12]"
  "2 ta nibo"      => "unsure of \"ta\": [2, 12]"
  "2500 taka?"     => "2500 isn't in the stock: [12]"
  "×2"             => "no claim or cancel word: [2, 12] or own claims"
  "mine :3"        => "unsure of \":3\": [3, 12]"
}

// What's in view makes no difference to these.
test seeing_12 {
  "21 nibo"           => "21 isn't in the stock: [] or any sari"
  "ager ta nibo"      => "no sari number: [] or any sari or own claims"
  "15 ar eta nibo"    => "unsure of \"eta\": [15] or any sari or own claims"
  "nibo 017123456782" => "017123456782 isn't in the stock: [] or any sari"
  "eta 2 ta nibo"     => "unsure of \"eta\": [2] or any sari or own claims"
  "2 ta lal"          => "no claim or cancel word: [2] or any sari"
  "15 nibo?"          => "may be a question: [15]"
  "15 rakhen"         => "no claim or cancel word: [15]"
  "cancel 2 ta"       => "unsure of \"ta\": [2] or own claims"
}

const amounts: List<Text> = [
  "9 ta", "৯টা", "9x", "+9", "<9", "৳2500", "tk 2500", "2500/-", "6,500", "6,500 taka", "6,25,000",
]

test "counts and prices flag only what's in view, and hide no other number or word" (
  picks: List<u8>,
) {
  var said = picks.first_items(3).map(pick => amounts[pick % amounts.size])
  said.push(each("9 pcs", "nibo 9 pcs", "01712-345678 6,500"))

  // A dash between two numbers names a range, even if it ends a price.
  has_range = said.join(" ").replace("01712-345678 ", "").contains("2500/- 6,")
  expect seeing([12, 15], said.join(" apu ")) is :unclear(Doubt { named, may_claim_any: false, .. })
    and named == if has_range { [7, 12, 15] } else { [12, 15] }

  said.insert(each(0..=said.size), each("9", "lal", "ta", "6, 500", "6,500,21", "lal-6,500"))
  expect seeing([12, 15], said.join(" apu ")) is :unclear(Doubt { may_claim_any: true, .. })
}
