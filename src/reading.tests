import ./meaning { Doubt }
import ./samples { sample_vocabulary }
import ./verdicts { Mobile, Piece, comment_of, in_short, meaning_of, numbers, verdict }

// Plain requests
test verdict {
  "12 nibo"                   => "claims [12]"
  "আপু ১২ নম্বরটা নিবো 😍"      => "claims [12]"
  "SOLD#012!!"                => "claims [12]"
  "1️⃣2️⃣ ✅"                   => "claims [12]"
  "book 15, ৭ and #12 please" => "claims [7, 12, 15]"
  "12 12 nibo nibo"           => "claims [12]"
  "sorry apu 12 nibo na"      => "cancels [12]"
  "I don't want 3 ❌"         => "cancels [3]"
  "১২ বাদ।"                   => "cancels [12]"
}

// Chat
test verdict {
  ""                       => "chat"
  "Assalamu alaikum apu ❤" => "chat"
  "১২ এর দাম কত?"          => "chat"
  "price 1200 naki?"       => "chat"
}

// Comments that are set aside
test verdict {
  "12"                        => "no claim or cancel word: [12]"
  "12 rakhen"                 => "no claim or cancel word: [12]"
  "12 sundor, rakhen"         => "no claim or cancel word: [12]"
  "12 nibona"                 => "no claim or cancel word: [12] or any sari or own claims"
  "12 nibo?"                  => "may be a question: [12]"
  "12 chai na"                => "unsure of \"na\": [12]"
  "12 nibo, na"               => "unsure of \"na\": [12] or any sari or own claims"
  "not booked 12"             => "unsure of \"not\": [12]"
  "12 nibo dam koto"          => "unsure of \"dam\": [12]"
  "12 nibo ❌"                => "unsure of \"❌\": [12] or any sari or own claims"
  "don't cancel 12"           => "unsure of \"dont\": [12] or own claims"
  "cancel all but 12"         => "unsure of \"all\": [12] or own claims"
  "12 cancel 15 nibo"         => "both claims and cancels: [12, 15] or own claims"
  "12 cancel eta nibo"        => "both claims and cancels: [12] or any sari or own claims"
  "12 15 cancel, eta nibo"    => "both claims and cancels: [12, 15] or any sari or own claims"
  "3-5 cancel eta nibo"       => "both claims and cancels: [3, 4, 5] or any sari or own claims"
  "12 cancel 12 nibo"         => "both claims and cancels: [12] or any sari or own claims"
  "12 nibo 2"                 => "numbers aren't one list: [2, 12]"
  "1.5 nibo"                  => "numbers aren't one list: [1, 5]"
  "3-7 nibo"                  => "numbers aren't one list: [3, 4, 5, 7]"
  "৩ থেকে ৫ নিব"              => "unsure of \"থেকে\": [3, 4, 5]"
  "৩ নং থেকে ৭ নং নিব"        => "unsure of \"থেকে\": [3, 4, 5, 7]"
  "3 no theke 5 no nibo"      => "unsure of \"no\": [3, 4, 5]"
  "#7 - #3 nibo"              => "numbers aren't one list: [3, 4, 5, 7]"
  "1-3, 12 nibo"              => "numbers aren't one list: [1, 2, 3, 12]"
  "3 cancel - 7 nibo"         => "both claims and cancels: [3, 7] or own claims"
  "২টা নিব"                   => "unsure of \"টা\": [2] or any sari"
  "eta nibo"                  => "no sari number: [] or any sari or own claims"
  "booking"                   => "no sari number: [] or any sari or own claims"
  "canceled"                  => "no sari number: [] or own claims"
  "21 nibo"                   => "21 isn't in the stock: [] or any sari"
  "21"                        => "21 isn't in the stock: [] or any sari"
  "২১ rakhen"                 => "21 isn't in the stock: [] or any sari"
  "12 21"                     => "21 isn't in the stock: [12] or any sari"
  "12, 51 nibo"               => "51 isn't in the stock: [12] or any sari"
  "21 cancel"                 => "21 isn't in the stock: [] or own claims"
  "99999999999999999999 nibo" => "99999999999999999999 isn't in the stock: [] or any sari"
}

// A claim may be for a sari that it gives no number for.
test verdict {
  "12 ar eta nibo"             => "unsure of \"eta\": [12] or any sari or own claims"
  "12 er porer ta nibo"        => "unsure of \"porer\": [12] or any sari or own claims"
  "cancel 12, cancel 15, book" => "both claims and cancels: [12, 15] or any sari or own claims"
}

// An unknown word may turn a claim on any sari into a cancel, but the sign of a count or a price
// can't.
test verdict {
  "nibo না"       => "no sari number: [] or any sari or own claims"
  "12 ta chai na" => "unsure of \"ta\": [12] or any sari or own claims"
  "12 ta nibo"    => "unsure of \"ta\": [12] or any sari"
  "nibo tk 2500"  => "2500 isn't in the stock: [] or any sari"
  "nibo dam koto" => "no sari number: [] or any sari"
}

// Two numbers may stand for one sari.
test verdict {
  "12 sorry 15 nibo"   => "unsure of \"sorry\": [12, 15]"
  "12 sorry 15 cancel" => "unsure of \"sorry\": [12, 15] or own claims"
  "1 2 nibo"           => "may mean 12: [1, 2, 12]"
  "1 2 chai na"        => "unsure of \"na\": [1, 2, 12]"
  "1 5"                => "no claim or cancel word: [1, 5, 15]"
}

// These are still plain.
test verdict {
  "sorry apu 12, 15 nibo"     => "claims [12, 15]"
  "12 nibo sorry 01712345678" => "claims [12]"
  "1, 2 nibo"                 => "claims [1, 2]"
  "1 ar 2 nibo"               => "claims [1, 2]"
  "4 7 book"                  => "claims [4, 7]"
  "1 2 dam koto"              => "chat"
}

type StockNumber = Int where 1 <= it <= 400

// She means one sari, but has spaces among its digits, or has corrected another number to it.
test "a request for one sari never counts for others, and flags the one that was meant" (
  meant: StockNumber,
  other: StockNumber,
  has_space_after: [Bool; 2],
  is_stock_full: Bool,
) {
  set_time_limit(120s)
  var spaced = ""
  for at, digit in "{meant}".char_list() {
    spaced.add("{digit}{if has_space_after.get(at) == true { " " } else { "" }}")
  }

  (before, apology) =
    each(("", ""), ("{other} ", ""), ("{other} ", "Sorry apu, "), ("{other}", "সরি"))
  text = each("N nibo", "cancel N", "N chai na").replace("N", "{before}{apology}{spaced}")
  listed =
    Set.of(if is_stock_full { List.filled_by(401, at => Int(at)) } else { [Int(meant), other] })
  vocabulary = sample_vocabulary(each("", "ignore: sorry apu, সরি"))
  meaning = read(text, vocabulary, listed)
  if spaced.trim().has(' ') or not apology.is_empty() {
    expect meaning is :unclear(doubt) and doubt.named.has(meant)
  } else if before.is_empty() and not text.ends_with("chai na") {
    expect meaning is :request(request) and request.claims + request.cancels == [meant]
  }
}

// She may ignore "to" for the sake of "I want to book 12".
expect meaning_of("book 3 to 7", "ignore: to") is :unclear(Doubt { named: [3, 4, 5, 7], .. })
expect verdict("3...7 nibo") == "numbers aren't one list: [3, 4, 5, 7]"

// The seller's "lagbe na" is still there when it's run together or drawn out.
test verdict {
  "এটা লাগবেনা" => "no sari number: [] or own claims"
  "lagbe naa"   => "no sari number: [] or own claims"
}

expect meaning_of("eta amar jonno", "claim: amar") is :unclear(Doubt { may_claim_any: true, .. })

// These may mean the opposite of their claim or cancel word.
test verdict {
  "I don't want cancel 12" => "unsure of \"dont want cancel\": [12] or own claims"
  "12 nibo ✕"              => "unsure of \"✕\": [12] or any sari or own claims"
}

test "any question mark sets a request aside" {
  mark = each("?", "？", "❓", "❔", "⁉️", "⁈", "⁇", "🤔", "؟", "¿", "‽", "﹖")
  expect verdict("12 nibo {mark}") == "may be a question: [12]"
  expect verdict("12 cancel{mark}") == "may be a question: [12] or own claims"
}

test "any refusal sets a claim aside, and by itself may be a cancel" {
  mark = each("❌", "❎", "✖️", "✗", "✘", "✕", "×", "☓", "☒", "🛑", "🚫", "⛔", "👎🏽", "🙅‍♀️")
  expect verdict("12 nibo {mark}").ends_with(": [12] or any sari or own claims")
  expect verdict(mark) == "no sari number: [] or own claims"
}

test "any range names the saris inside it" {
  sign =
    each("-", "‐", "–", "—", "―", "−", "➖", "~", "…", "..", "....", "→", "to", "theke", "থেকে")
  expect verdict("3 {sign} 7 nibo").ends_with(": [3, 4, 5, 7]")

  // It does so even if the seller has listed its sign.
  text = each("3 {sign} 7 nibo", "cancel #7 {sign} #3")
  expect meaning_of(text, "{each("ignore", "chat")}: {sign}")
    is :unclear(Doubt { named: [3, 4, 5, 7], .. })
}

test "no comment that might be a request is lost, or counted on a guess" (pieces: List<Piece>) {
  few = pieces.first_items(6)
  match meaning_of(few.map(piece => piece.text).join(" ")) {
    :chat => expect not few.has(:claim_word) and not few.has(:cancel_word)
    :seller => panic("no words make a comment the seller's")
    :claims_on_show(_) => panic("nothing is in view")
    :request(request) => {
      expect not few.any(piece => piece is :unknown | :question | :unlisted | :chat_word)
      expect request.claims.has(12) == (few.has(:twelve) and few.has(:claim_word))
      expect request.cancels.has(7) == (few.has(:seven) and few.has(:cancel_word))
    }
    :unclear(doubt) => {
      if few.has(:twelve) { expect doubt.named.has(12) }
      if few.has(:cancel_word) { expect doubt.may_cancel_any }
      if few.has(:claim_word) { expect doubt.may_claim_any or not doubt.named.is_empty() }
      if few.has(:unlisted) and (few.has(:claim_word) or not few.has(:cancel_word)) {
        expect doubt.may_claim_any
      }
    }
  }
}

test "any text can be read, and a request names only saris in the stock" (text: Text) {
  if meaning_of(each(text, "12 nibo {text}")) is :request(request) {
    expect (request.claims + request.cancels).all(number => numbers.has(number))
  }
}

// The program can't know which words point at a sari, so these are made up.
test "a claim with a word that nobody listed may be for any sari" (letters: List<u8>) {
  var word = "z"
  for letter in letters.first_items(6) { word.push('a' + letter % 26) }

  var said = each("12 nibo", "3 - 7 book", "12 nibo ?", "12 cancel 15 nibo").words().list()
  said.insert(each(0..=said.size), word)
  expect meaning_of(said.join(" ")) is :unclear(Doubt { may_claim_any: true, .. })
}

test "a listed phrase is never lost, however it's spaced or drawn out" {
  (label, other) = each(("claim", "cancel: zzz"), ("cancel", "claim: zzz"))
  phrase = each("lagbe na", "রেখে দেন", "ar na", "do not want", "jonno rakhen", "amar", "me")
  typed = phrase.replace(" ", each(" ", "", "...", ", ")) + each("", "h", " jonno")
  vocabulary = words.parse("{other}\n{label}: {each(phrase, phrase.replace(" ", ""))}")
  meaning = read("{each("", "eta", "amar", "for")} {typed}", vocabulary, Set.of(numbers))
  expect meaning is :unclear(doubt)
    and if label == "claim" { doubt.may_claim_any } else { doubt.may_cancel_any }
}

// "বাদামি" means brown, and only starts like the cancel word "বাদ".
expect meaning_of("বাদামি রং সুন্দর", "ignore: বাদামি") is :chat

test "one cancel phrase may reverse the next, unless something parts them" {
  first = each("cancel", "don't want", "লাগবে না", "বাতিল")
  second = each("cancel", "don't want", "লাগবে না", "বাতিল")
  pair = "{first} {each("", "to")} {second}"
  cancel = Meaning.request(Request { cancels: [12] })
  together = meaning_of(each("12 {pair}", "I {pair} 12"), "ignore: to")
  if first == second {
    expect together == cancel
  } else {
    expect together is :unclear(Doubt { named: [12], .. })
  }

  expect meaning_of("12 {first}, {second}") == cancel
  expect meaning_of("12 {first} ❌", "cancel: ❌") == cancel
}

expect read("🔟, 2️⃣ nibo", words.parse("claim: nibo"), Set.of([2, 10]))
  == :request(Request { claims: [2, 10] })

test "a word for this one is as if ignored with no number, and as if unlisted with one" (
  mobile: Mobile,
  picks: List<(u8, Bool)>,
) {
  text = "{each("eta", "nibo eta", "15 ar eta nibo")} {comment_of(picks)}"
  has_number = mobiles.split(text, Set.of(numbers)).any(token => token.kind is :number)
  expected = meaning_of(text, if has_number { "" } else { "ignore: eta" })
  expect meaning_of(text, "this: eta") == expected
  expect meaning_of("{text} {mobile.text()}", "this: eta") == expected
}

// These digits are a mobile number, so "eta" is still polite, and can't be a refusal.
expect in_short(meaning_of("nibo eta 0171201712৭", "this: eta")) == "no sari number: [] or any sari"

// These are the limits that README.md gives.
test verdict {
  "12 ar eta"         => "no claim or cancel word: [12]"
  "baro number"       => "chat"
  "eta rakhen"        => "chat"
  "12 nibo 🙈"        => "claims [12]"
  "nite parbo na"     => "chat"
  "cancle"            => "chat"
  "sold :3❤️"         => "claims [3]"
  "sold :3!!"         => "claims [3]"
  "sold :-3"          => "claims [3]"
  "nibo ➕1"          => "claims [1]"
  "I want 2 saree"    => "claims [2]"
  "২ শাড়ি নিব"        => "claims [2]"
  "is 12 sold"        => "claims [12]"
  "12 er 2 nibo"      => "claims [2, 12]"
  "21 na"             => "21 isn't in the stock: [] or any sari"
  "21 sundor, rakhen" => "chat"
  "12 sundor 🙋"      => "chat"
}

expect meaning_of(each("baro number", "eta rakhen"), "claim: baro, rakhen") is :unclear(_)
