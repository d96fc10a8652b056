import ./meaning { Doubt }
import ./verdicts { Mobile, Piece, comment_of, in_short, meaning_of, numbers, verdict }

// Plain requests
test verdict {
  "12 nibo"                   => "claims [12]"
  "আপু ১২ নম্বরটা নিবো 😍"      => "claims [12]"
  "SOLD#012!!"                => "claims [12]"
  "1️⃣2️⃣ ✅"                   => "claims [12]"
  "book 15, ৭ and #12 please" => "claims [7, 12, 15]"
  "12 12 nibo nibo"           => "claims [12]"
  "sorry apu 12 nibo na"      => "cancels [12]"
  "I don't want 3 ❌"         => "cancels [3]"
  "১২ বাদ।"                   => "cancels [12]"
}

expect read("🔟, 2️⃣ nibo", words.parse("claim: nibo"), Set.of([2, 10]))
  == :request(Request { claims: [2, 10] })

// Chat
test verdict {
  ""                       => "chat"
  "Assalamu alaikum apu ❤" => "chat"
  "১২ এর দাম কত?"          => "chat"
  "price 1200 naki?"       => "chat"
}

// Comments that are set aside
test verdict {
  "12"                        => "no claim or cancel word: [12]"
  "12 rakhen"                 => "no claim or cancel word: [12]"
  "12 sundor, rakhen"         => "no claim or cancel word: [12]"
  "12 nibona"                 => "no claim or cancel word: [12] or any sari or own claims"
  "12 nibo?"                  => "may be a question: [12]"
  "12 chai na"                => "unsure of \"na\": [12]"
  "12 nibo, na"               => "unsure of \"na\": [12] or any sari or own claims"
  "not booked 12"             => "unsure of \"not\": [12]"
  "12 nibo dam koto"          => "unsure of \"dam\": [12]"
  "12 nibo ❌"                => "unsure of \"❌\": [12] or any sari or own claims"
  "don't cancel 12"           => "unsure of \"dont\": [12] or own claims"
  "cancel all but 12"         => "unsure of \"all\": [12] or own claims"
  "12 cancel 15 nibo"         => "both claims and cancels: [12, 15] or own claims"
  "12 cancel eta nibo"        => "both claims and cancels: [12] or any sari or own claims"
  "12 15 cancel, eta nibo"    => "both claims and cancels: [12, 15] or any sari or own claims"
  "3-5 cancel eta nibo"       => "both claims and cancels: [3, 4, 5] or any sari or own claims"
  "12 cancel 12 nibo"         => "both claims and cancels: [12] or any sari or own claims"
  "12 nibo 2"                 => "numbers aren't one list: [2, 12]"
  "1.5 nibo"                  => "numbers aren't one list: [1, 5]"
  "3-7 nibo"                  => "numbers aren't one list: [3, 4, 5, 7]"
  "৩ থেকে ৫ নিব"              => "unsure of \"থেকে\": [3, 4, 5]"
  "৩ নং থেকে ৭ নং নিব"        => "unsure of \"থেকে\": [3, 4, 5, 7]"
  "3 no theke 5 no nibo"      => "unsure of \"no\": [3, 4, 5]"
  "#7 - #3 nibo"              => "numbers aren't one list: [3, 4, 5, 7]"
  "1-3, 12 nibo"              => "numbers aren't one list: [1, 2, 3, 12]"
  "3 cancel - 7 nibo"         => "both claims and cancels: [3, 7] or own claims"
  "২টা নিব"                   => "unsure of \"টা\": [2] or any sari"
  "eta nibo"                  => "no sari number: [] or any sari or own claims"
  "booking"                   => "no sari number: [] or any sari or own claims"
  "canceled"                  => "no sari number: [] or own claims"
  "21 nibo"                   => "21 isn't in the stock: [] or any sari"
  "21"                        => "21 isn't in the stock: [] or any sari"
  "২১ rakhen"                 => "21 isn't in the stock: [] or any sari"
  "12 21"                     => "21 isn't in the stock: [12] or any sari"
  "12, 51 nibo"               => "51 isn't in the stock: [12] or any sari"
  "21 cancel"                 => "21 isn't in the stock: [] or own claims"
  "99999999999999999999 nibo" => "99999999999999999999 isn't in the stock: [] or any sari"
}

// The seller's "lagbe na" is still there when it's run together or drawn out.
test verdict {
  "এটা লাগবেনা" => "no sari number: [] or own claims"
  "lagbe naa"   => "no sari number: [] or own claims"
}

expect meaning_of("eta amar jonno", "claim: amar") is :unclear(Doubt { may_claim_any: true, .. })

test "a listed phrase is never lost, however it's spaced or drawn out" {
  (label, other) = each(("claim", "cancel: zzz"), ("cancel", "claim: zzz"))
  phrase = each("lagbe na", "রেখে দেন", "ar na", "do not want", "jonno rakhen", "amar", "me")
  typed = phrase.replace(" ", each(" ", "", "...", ", ")) + each("", "h", " jonno")
  vocabulary = words.parse("{other}\n{label}: {each(phrase, phrase.replace(" ", ""))}")
  meaning = read("{each("", "eta", "amar", "for")} {typed}", vocabulary, Set.of(numbers))
  expect meaning is :unclear(doubt)
    and if label == "claim" { doubt.may_claim_any } else { doubt.may_cancel_any }
}

// "বাদামি" means brown, and only starts like the cancel word "বাদ".
expect meaning_of("বাদামি রং সুন্দর", "ignore: বাদামি") is :chat

test "a word for this one is as if ignored with no number, and as if unlisted with one" (
  mobile: Mobile,
  picks: List<(u8, Bool)>,
) {
  text = "{each("eta", "nibo eta", "15 ar eta nibo")} {comment_of(picks)}"
  has_number = mobiles.split(text, Set.of(numbers)).any(token => token.kind is :number)
  expected = meaning_of(text, if has_number { "" } else { "ignore: eta" })
  expect meaning_of(text, "this: eta") == expected
  expect meaning_of("{text} {mobile.text()}", "this: eta") == expected
}

// These digits are a mobile number, so "eta" is still polite, and can't be a refusal.
expect in_short(meaning_of("nibo eta 0171201712৭", "this: eta")) == "no sari number: [] or any sari"

test "no comment that might be a request is lost, or counted on a guess" (pieces: List<Piece>) {
  few = pieces.first_items(6)
  match meaning_of(few.map(piece => piece.text).join(" ")) {
    :chat => expect not few.has(:claim_word) and not few.has(:cancel_word)
    :seller => panic("no words make a comment the seller's")
    :claims_on_show(_) => panic("nothing is in view")
    :request(request) => {
      expect not few.any(piece => piece is :unknown | :question | :unlisted | :chat_word)
      expect request.claims.has(12) == (few.has(:twelve) and few.has(:claim_word))
      expect request.cancels.has(7) == (few.has(:seven) and few.has(:cancel_word))
    }
    :unclear(doubt) => {
      if few.has(:twelve) { expect doubt.named.has(12) }
      if few.has(:cancel_word) { expect doubt.may_cancel_any }
      if few.has(:claim_word) { expect doubt.may_claim_any or not doubt.named.is_empty() }
      if few.has(:unlisted) and (few.has(:claim_word) or not few.has(:cancel_word)) {
        expect doubt.may_claim_any
      }
    }
  }
}

test "any text can be read, and a request names only saris in the stock" (text: Text) {
  if meaning_of(each(text, "12 nibo {text}")) is :request(request) {
    expect (request.claims + request.cancels).all(number => numbers.has(number))
  }
}

// These are the limits that README.md gives.
test verdict {
  "12 ar eta"         => "no claim or cancel word: [12]"
  "baro number"       => "chat"
  "eta rakhen"        => "chat"
  "12 nibo 🙈"        => "claims [12]"
  "nite parbo na"     => "chat"
  "cancle"            => "chat"
  "sold :3❤️"         => "claims [3]"
  "sold :3!!"         => "claims [3]"
  "sold :-3"          => "claims [3]"
  "nibo ➕1"          => "claims [1]"
  "I want 2 saree"    => "claims [2]"
  "২ শাড়ি নিব"        => "claims [2]"
  "is 12 sold"        => "claims [12]"
  "12 er 2 nibo"      => "claims [2, 12]"
  "21 na"             => "21 isn't in the stock: [] or any sari"
  "21 sundor, rakhen" => "chat"
  "12 sundor 🙋"      => "chat"
}

expect meaning_of(each("baro number", "eta rakhen"), "claim: baro, rakhen") is :unclear(_)
