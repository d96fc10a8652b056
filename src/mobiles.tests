// How a mobile number in a comment is read.
import ./meaning { Doubt, Request }
import ./reading { read }
import ./samples { sample_vocabulary }
import ./verdicts { Mobile, comment_of, meaning_of, numbers, seeing, verdict }
import ./words

// A mobile number is ignored.
test verdict {
  "01700000000"                => "chat"
  "01712345678"                => "chat"
  "আপু ০১৭১২৩৪৫৬৭৮"             => "chat"
  "Rina, Mirpur, 01712-345678" => "chat"
  "12 nibo +8801712345678"     => "claims [12]"
  "01712345678 12 cancel"      => "cancels [12]"
  "12 01712345678"             => "no claim or cancel word: [12]"
  "nibo 01712345678"           => "no sari number: [] or any sari"
  "0171234567"                 => "0171234567 isn't in the stock: [] or any sari"
}

test "a mobile number at either end never changes how a comment counts" (
  mobile: Mobile,
  picks: List<(u8, Bool)>,
) {
  vocabulary = sample_vocabulary(each("", "claim: +", "cancel: -"))
  listed = Set.of(numbers)
  for text in [comment_of(picks), "12 nibo {comment_of(picks)}", "{comment_of(picks)} 12 cancel"] {
    plain = read(text, vocabulary, listed)
    expect read("{mobile.text()} {text}", vocabulary, listed) == plain
    expect read("{text} {mobile.text()}", vocabulary, listed) == plain
  }
}

test "a mobile number at either end never changes how a comment counts with saris in view" (
  mobile: Mobile,
  picks: List<(u8, Bool)>,
) {
  text = "{each("", "12", "eta nibo")} {comment_of(picks.first_items(3))}"
  plain = seeing([12], text)
  expect seeing([12], "{mobile.text()} {text}") == plain
  expect seeing([12], "{text} {mobile.text()}") == plain
}

test "a mobile number inside a comment counts as a polite word does" (
  mobile: Mobile,
  picks: List<(u8, Bool)>,
) {
  (before, after) = each(("12 nibo", "na"), ("4,", "7 book"), ("3 -", "7 book"), ("2", "ta nibo"))
  expect meaning_of("{before} {mobile.text()} {after} {comment_of(picks)}")
    == meaning_of("{before} apu {after} {comment_of(picks)}")
}

test "a mobile number needs no space, and may have the marks that a phone adds" {
  text = each(
    "12 nibo,01712345678",
    "nibo 12+8801712345678",
    "12 nibo \u{202a}01712\u{2011}345678\u{202c}",
  )
  expect verdict(text) == "claims [12]"
}

test "any other long number may still be a slip for any sari" {
  number = each(
    "0171234567",
    "017123456789",
    "02712345678",
    "1712345678",
    "801712345678",
    "8901712345678",
    "88801712345678",
    "88 01712345678",
    "+880 1712345678",
    "0171-2345678",
    "01712-34567",
    "01712-3456789",
    "01712 345678",
    "01712 - 345678",
    "01712--345678",
    "01712.345678",
  )

  expect meaning_of(each(number, "12 nibo {number}")) is :unclear(Doubt { may_claim_any: true, .. })
}

test "a number in the stock is a sari's, even if it looks like a mobile number" {
  (written, number) = each(("01712345678", 1712345678), ("8801712345678", 8801712345678))
  expect read("{written} nibo 01812345678", words.parse("claim: nibo"), Set.of([number]))
    == :request(Request { claims: [number] })
}
