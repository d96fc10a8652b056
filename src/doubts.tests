// Which saris an unclear comment might be about.
import ./verdicts { meaning_of, verdict }

// A claim may be for a sari that it gives no number for.
test verdict {
  "12 ar eta nibo"             => "unsure of \"eta\": [12] or any sari or own claims"
  "12 er porer ta nibo"        => "unsure of \"porer\": [12] or any sari or own claims"
  "cancel 12, cancel 15, book" => "both claims and cancels: [12, 15] or any sari or own claims"
}

// The program can't know which words point at a sari, so these are made up.
test "a claim with a word that nobody listed may be for any sari" (letters: List<u8>) {
  var word = "z"
  for letter in letters.first_items(6) { word.push('a' + letter % 26) }

  var said = each("12 nibo", "3 - 7 book", "12 nibo ?", "12 cancel 15 nibo").words().list()
  said.insert(each(0..=said.size), word)
  expect meaning_of(said.join(" ")) is :unclear(Doubt { may_claim_any: true, .. })
}

// An unknown word may turn a claim on any sari into a cancel, but the sign of a count or a price
// can't.
test verdict {
  "nibo না"       => "no sari number: [] or any sari or own claims"
  "12 ta chai na" => "unsure of \"ta\": [12] or any sari or own claims"
  "12 ta nibo"    => "unsure of \"ta\": [12] or any sari"
  "nibo tk 2500"  => "2500 isn't in the stock: [] or any sari"
  "nibo dam koto" => "no sari number: [] or any sari"
}

test "any range names the saris inside it" {
  sign =
    each("-", "‐", "–", "—", "―", "−", "➖", "~", "…", "..", "....", "→", "to", "theke", "থেকে")
  expect verdict("3 {sign} 7 nibo").ends_with(": [3, 4, 5, 7]")

  // It does so even if the seller has listed its sign.
  text = each("3 {sign} 7 nibo", "cancel #7 {sign} #3")
  expect meaning_of(text, "{each("ignore", "chat")}: {sign}")
    is :unclear(Doubt { named: [3, 4, 5, 7], .. })
}

// She may ignore "to" for the sake of "I want to book 12".
expect meaning_of("book 3 to 7", "ignore: to") is :unclear(Doubt { named: [3, 4, 5, 7], .. })
expect verdict("3...7 nibo") == "numbers aren't one list: [3, 4, 5, 7]"
