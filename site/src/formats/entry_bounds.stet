// Finds where BibTeX's entries begin and end, in text where some may be broken. Positions are
// counted in bytes.

const spaces = ascii_set(" \t\r\n")
const name_letters = ascii_set_where(c => c is 'a'..='z' | 'A'..='Z' | '0'..='9' | '_' | '-')

// `bracket` is where the brace or the parenthesis after the type's name is, or should have been.
pub data Opening { type_name: Text, bracket: Int }

// An @ that begins no entry is prose, as in "me@example.org" or "@me (online)".
pub fn opening_at(text: Str, at: Int) -> Opening? {
  if text[at] != '@' { return none }
  start = text.bytes.skip(at + 1, spaces)
  end = text.bytes.skip(start, name_letters)
  bracket = text.bytes.skip(end, spaces)
  is_in_word = text.get(at - 1) is some(previous) and name_letters.has(previous)
  is_entry = match text.get(bracket) {
    some('{') => true
    some('(') => bracket == end or text[bracket..].cut(')').0.has('=')
    else => at + 1 == start < end and not is_in_word and has_key_and_field(text[bracket..])
  }

  if is_entry {
    Opening { type_name: text[start..end].lower_ascii(), bracket }
  } else {
    none
  }
}

// As in "fox, author=".
fn has_key_and_field(text: Str) -> Bool {
  (key, some(rest)) = text.cut_in(ascii_set(",@})\"\n")) else return false
  field = rest.trim_start()
  text[key.size] == ',' and field.trim_start_chars(name_letters).trim_start().starts_with("=")
}

// Returns what's between the entry's brackets, or none if it isn't closed.
pub fn Opening.body(self, text: Str) -> Str? {
  inside = try text.slice(@bracket + 1, text.size)
  if @type_name == "comment" and text[@bracket] == '{' {
    return inside[..try find_outside_braces(inside, "}")]
  }

  // If it seems to end inside a later entry, then it has been closed by one of that entry's marks.
  end = try @end(text)
  for at in @bracket..end {
    if opening_at(text, at) is some(later) and later.end(text[..end]) is none { return none }
  }

  text[@bracket + 1..end]
}

// Passes over the fields' values, and gives up if another entry begins between them.
fn Opening.end(self, text: Str) -> Int? {
  if text.get(@bracket) is not some('{' | '(') { return none }
  is_braced = text[@bracket] == '{'
  var at = @bracket + 1, depth = 0
  while at < text.size {
    match text[at] {
      '\\' => at += 1
      '{' => at += 1 + try find_outside_braces(text[at + 1..], "}")
      '"' => at += find_outside_braces(text[at + 1..], "\"").map(it => it + 1) else 0
      '}' => return if is_braced { at } else { none }
      '(' => depth += 1
      ')' if depth == 0 and not is_braced => return at
      ')' => depth -= 1
      else => if opening_at(text, at) is not none { return none }
    }

    at += 1
  }

  none
}

// The key of an entry that isn't closed. It's empty if a field comes first.
pub fn Opening.key(self, text: Str) -> Text {
  head = text[@bracket..].cut_in(ascii_set(",=@")).0
  var words = (head.cut_in(ascii_set("\{(")).1 else head).words().list()
  if text.get(@bracket + head.size) == '=' { words.pop() }
  words.first() else ""
}

// It stops at a brace that closes none of these. BibTeX ignores capitals, as in "AND".
pub fn find_outside_braces(text: Str, wanted: Str) -> Int? {
  var depth = 0, is_escaped = false
  for at, byte in text.bytes {
    if replace(edit is_escaped, false) { continue }
    next = text.bytes[at..min(at + wanted.size, text.size)]
    if depth == 0 and next.equals_no_case_ascii(wanted) { return at }
    if byte == '\\' { is_escaped = true }
    if byte == '{' { depth += 1 }
    if byte == '}' { depth -= 1 }
    if depth < 0 { break }
  }

  none
}
