// Numbers as people type them, in Bengali or Western digits.
import unicode

// Replaces the digits of every script with 0 to 9, and keeps all other characters.
pub fn western(text: Str) -> Text {
  var converted = ""
  for char in text.chars {
    if unicode.digit_value(char) is some(digit) {
      converted.add_int(digit)
    } else {
      converted.push_char(char)
    }
  }

  converted
}

// Returns none unless the text is only digits, and their number fits in an Int.
pub fn whole_number(text: Str) -> Int? { Int.of(try western(text).to_u64()) }

expect western("০১২৩৪৫৬৭৮৯ নং") == "0123456789 নং"

test whole_number {
  "12"                  => 12
  "১২"                  => 12
  "০7"                  => 7
  ""                    => none
  "-1"                  => none
  "1 2"                 => none
  "১২টা"                => none
  "9223372036854775808" => none
}
