// How an edition is printed, whichever way it was typed.

// "2" and "2nd edition" both become "2nd ed.".
pub fn printed_edition(typed: Str) -> Text {
  var words = typed.words().list()
  last = words.last() else return ""
  if last.lower_ascii() is "edition" | "ed." | "ed" { words.pop() }
  if words.is_empty() { return "ed." }

  name = words.join(" ")
  "{name}{if name.bytes.all(it => it.is_digit()) { ordinal_ending(name) } else { "" }} ed."
}

fn ordinal_ending(digits: Str) -> Str {
  if digits.get(digits.size - 2) == '1' { return "th" }
  match digits.last_bytes(1) {
    "1" => "st"
    "2" => "nd"
    "3" => "rd"
    else => "th"
  }
}
