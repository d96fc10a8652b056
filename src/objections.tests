// What sets a request aside.
import ./meaning { Doubt, Meaning, Request }
import ./reading { read }
import ./samples { sample_vocabulary }
import ./verdicts { meaning_of, verdict }

test "any question mark sets a request aside" {
  mark = each("?", "？", "❓", "❔", "⁉️", "⁈", "⁇", "🤔", "؟", "¿", "‽", "﹖")
  expect verdict("12 nibo {mark}") == "may be a question: [12]"
  expect verdict("12 cancel{mark}") == "may be a question: [12] or own claims"
}

test "any refusal sets a claim aside, and by itself may be a cancel" {
  mark = each("❌", "❎", "✖️", "✗", "✘", "✕", "×", "☓", "☒", "🛑", "🚫", "⛔", "👎🏽", "🙅‍♀️")
  expect verdict("12 nibo {mark}").ends_with(": [12] or any sari or own claims")
  expect verdict(mark) == "no sari number: [] or own claims"
}

// These may mean the opposite of their claim or cancel word.
test verdict {
  "I don't want cancel 12" => "unsure of \"dont want cancel\": [12] or own claims"
  "12 nibo ✕"              => "unsure of \"✕\": [12] or any sari or own claims"
}

test "one cancel phrase may reverse the next, unless something parts them" {
  first = each("cancel", "don't want", "লাগবে না", "বাতিল")
  second = each("cancel", "don't want", "লাগবে না", "বাতিল")
  pair = "{first} {each("", "to")} {second}"
  cancel = Meaning.request(Request { cancels: [12] })
  together = meaning_of(each("12 {pair}", "I {pair} 12"), "ignore: to")
  if first == second {
    expect together == cancel
  } else {
    expect together is :unclear(Doubt { named: [12], .. })
  }

  expect meaning_of("12 {first}, {second}") == cancel
  expect meaning_of("12 {first} ❌", "cancel: ❌") == cancel
}

// Two numbers may stand for one sari.
test verdict {
  "12 sorry 15 nibo"   => "unsure of \"sorry\": [12, 15]"
  "12 sorry 15 cancel" => "unsure of \"sorry\": [12, 15] or own claims"
  "1 2 nibo"           => "may mean 12: [1, 2, 12]"
  "1 2 chai na"        => "unsure of \"na\": [1, 2, 12]"
  "1 5"                => "no claim or cancel word: [1, 5, 15]"
}

// These are still plain.
test verdict {
  "sorry apu 12, 15 nibo"     => "claims [12, 15]"
  "12 nibo sorry 01712345678" => "claims [12]"
  "1, 2 nibo"                 => "claims [1, 2]"
  "1 ar 2 nibo"               => "claims [1, 2]"
  "4 7 book"                  => "claims [4, 7]"
  "1 2 dam koto"              => "chat"
}

type StockNumber = Int where 1 <= it <= 400

// She means one sari, but has spaces among its digits, or has corrected another number to it.
test "a request for one sari never counts for others, and flags the one that was meant" (
  meant: StockNumber,
  other: StockNumber,
  has_space_after: [Bool; 2],
  is_stock_full: Bool,
) {
  set_time_limit(120s)
  var spaced = ""
  for at, digit in "{meant}".char_list() {
    spaced.add("{digit}{if has_space_after.get(at) == true { " " } else { "" }}")
  }

  (before, apology) =
    each(("", ""), ("{other} ", ""), ("{other} ", "Sorry apu, "), ("{other}", "সরি"))
  text = each("N nibo", "cancel N", "N chai na").replace("N", "{before}{apology}{spaced}")
  listed =
    Set.of(if is_stock_full { List.filled_by(401, at => Int(at)) } else { [Int(meant), other] })
  vocabulary = sample_vocabulary(each("", "ignore: sorry apu, সরি"))
  meaning = read(text, vocabulary, listed)
  if spaced.trim().has(' ') or not apology.is_empty() {
    expect meaning is :unclear(doubt) and doubt.named.has(meant)
  } else if before.is_empty() and not text.ends_with("chai na") {
    expect meaning is :request(request) and request.claims + request.cancels == [meant]
  }
}
