// Each figure in the text, and the tokens at its positions.
fn located(text: Str) -> List<(Text, Text)> {
  comment_tokens = mobiles.split(text, Set())
  find(text, comment_tokens, words.parse("claim: nibo"), Set()).map(figure => {
    (figure.text, figure.positions.keys().sorted().map(at => comment_tokens[at].text).join(" "))
  })
}

test located {
  "code: 3, 1, 250"           => []
  ":3 4% nibo"                => [("4%", "4 %"), (":3", ": 3")]
  "01712-345678 dam ১,২৫,০০০" => [("১,২৫,০০০", "1 25 000")]
}

// `faces_and_amounts` relies on this.
test "the tokens of a comment's words add up to the comment's" (before: Text, after: Text) {
  text = "{before}{each(" ", "\u{a0}", "\n", " +8801712-345678 ", "01712 345678")}{after}"
  expect unicode.words(text).flat_map(word => mobiles.split(word, Set()))
    == mobiles.split(text, Set())
}
