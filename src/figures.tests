// How counts, prices and faces are read.
import ./meaning { Doubt, Request }
import ./reading { read }
import ./verdicts { meaning_of, verdict }

// A number that's written as something else is no sari's.
test verdict {
  "mine <3"    => "unsure of \"<3\": [3] or any sari"
  "nibo :3"    => "unsure of \":3\": [3] or any sari"
  "book +1"    => "unsure of \"+1\": [1] or any sari"
  "12/- nibo"  => "unsure of \"12/\": [12] or any sari"
  "cancel </3" => "unsure of \"/3\": [3] or own claims"
}

test "any count may be about any sari" {
  word = each("ta", "ti", "pc", "pcs", "piece", "pieces", "টা", "টি", "পিস")
  expect verdict("2 {word} nibo").ends_with(": [2] or any sari")
}

test "a price, a count or a face is never taken for a sari" {
  pattern = each("৳N", "$ N", "N৳", "N/=", "N tk", "N%", "+N", "×N", "N*", "xN", "N piece", "<N")
  figure = pattern.replace("N", each("3", "১২"))
  text = each("{figure} nibo", "book {figure}", "book 7, {figure}")
  expect meaning_of(text, each("", "ignore: tk, x, piece"))
    is :unclear(Doubt { may_claim_any: true, .. })
}

test "a sign that the seller has made a claim or a cancel counts as one" {
  sign = each("+", "x", "*", "$")
  text = each("{sign}12", "12 {sign}")
  expect meaning_of(text, "claim: {sign}") == :request(Request { claims: [12] })
  expect meaning_of(text, "cancel: {sign}") == :request(Request { cancels: [12] })
}

// A cross may make a count or a refusal. Only the first figure's is taken for a count.
test verdict {
  "×2"       => "no claim or cancel word: [2] or any sari or own claims"
  "1,250,×"  => "250 isn't in the stock: [1] or any sari or own claims"
  "1,250, ×" => "250 isn't in the stock: [1] or own claims"
  "+1 ×2"    => "no claim or cancel word: [1, 2] or own claims"
}

test "a number that's only decorated is a sari's" {
  pattern = each("#N", "👉N", "N😍", "(N)", "code: N", "code:N", "code-N", "N...", "N নম্বর টা")
  (written, number) = each(("3", 3), ("১২", 12))
  expect verdict("{pattern.replace("N", written)} nibo") == "claims [{number}]"
}

// In a large stock, both halves of a price are saris' numbers.
expect read("1,250 nibo", words.parse("claim: nibo"), Set.of([1, 250])) is :unclear(_)

test "a comma that may mark thousands doesn't make a list" {
  (high, low) = (each(1, 12), each(100, 250, 999))
  vocabulary = words.parse("claim: nibo")
  listed = Set.of([high, low, 101])
  expect read("{high},{low} nibo", vocabulary, listed) is :unclear(_)
  expect read(each("{high}, {low} nibo", "{low},{high} nibo", "101,{low} nibo"), vocabulary, listed)
    is :request(Request { claims: [_, _], cancels: [] })
}

// Each figure in the text, and the tokens at its positions.
fn located(text: Str) -> List<(Text, Text)> {
  comment_tokens = mobiles.split(text, Set())
  find(text, comment_tokens, words.parse("claim: nibo"), Set()).map(figure => {
    (figure.text, figure.positions.keys().sorted().map(at => comment_tokens[at].text).join(" "))
  })
}

test located {
  "code: 3, 1, 250"           => []
  ":3 4% nibo"                => [("4%", "4 %"), (":3", ": 3")]
  "01712-345678 dam ১,২৫,০০০" => [("১,২৫,০০০", "1 25 000")]
}

// `faces_and_amounts` relies on this.
test "the tokens of a comment's words add up to the comment's" (before: Text, after: Text) {
  text = "{before}{each(" ", "\u{a0}", "\n", " +8801712-345678 ", "01712 345678")}{after}"
  expect unicode.words(text).flat_map(word => mobiles.split(word, Set()))
    == mobiles.split(text, Set())
}
