// Buyers' names on the screen. What tells namesakes apart comes last, so the name is cut off first.
import unicode
import ./buyers { Buyer }

// A namesake has her whole id if there's room, and otherwise her tag.
pub fn in_list(buyer: Buyer, columns: Int) -> Text {
  tag = buyer.tag else return buyer.name
  whole = as_drawn(buyer.full_name())
  if unicode.display_width(whole) <= columns { return whole }
  shortened(buyer.name, "…{tag}", columns, ellipsis: "")
}

// A namesake's name gives way to her id, unless that can't be shown whole anyway.
pub fn in_title(buyer: Buyer, columns: Int) -> Text {
  id = " ({buyer.key})"
  if buyer.tag is none or unicode.display_width(id) >= columns { return buyer.full_name() }
  shortened(buyer.name, id, columns)
}

fn shortened(name: Str, ending: Str, columns: Int, ellipsis: Str = "…") -> Text {
  room = columns - unicode.display_width(as_drawn(ending))
  unicode.truncate(as_drawn(name), room, ellipsis) + ending
}

// A control character has no width, but the screen draws it as "?".
fn as_drawn(text: Str) -> Text {
  var drawn = ""
  for char in text.chars {
    drawn.push_char(if unicode.category(char) is :control { '?' } else { char })
  }

  drawn
}
