// Reads what's between a citation's brackets, such as "see @watson1968, p. 12; @maddox2002".
import unicode
import ./essay { Locator, Mention }
import ./keys { is_key, key_end }
import ./page_wording { printed_pages }
import ./pages {
  begins_with_any_number, begins_with_plain_number, ends_in_number, leading_pages, may_add_pages,
  with_usual_dashes,
}
import ./source { tidy }

const separators = ascii_set(" ,;:")
const page_labels: [Str] = ["pp.", "p.", "pp ", "p ", "pages ", "page "]

// An @ in the middle of a word or an address doesn't begin a key, and nor does an escaped one. In
// "@ng/@ito", the first decides for both.
pub fn is_key_sign(text: Str, at: Int) -> Bool {
  if text.get(at) != '@' { return false }
  var before = text[..at]
  while before.strip_suffix("/") is some(up_to_slash) {
    (earlier, some(word)) = up_to_slash.cut_last('@') else return false
    if not is_key(word) { return false }
    before = earlier
  }

  previous = before.next_back() else return true
  not unicode.is_word_char(previous) and previous != '\\'
}

pub fn begins_key(text: Str, at: Int) -> Bool {
  is_key_sign(text, at) and key_end(text, at + 1) > at + 1
}

// The result is empty if the text has no keys, as in "[sic]".
pub fn read_mentions(text: Str) -> List<Mention> {
  var found = List<Mention>(), start = next_key(text, 0)
  var prefix = tidy(text[..minus_start(text, start)]), is_joined = false
  while start < text.size {
    end = key_end(text, start + 1)
    next = next_key(text, end)
    typed = text[end..minus_start(text, next)]
    between = if typed == "/" and next < text.size { "," } else { typed }
    (suffix, next_prefix) = if next < text.size {
      between.cut_last(';')
    } else {
      (between, some(""))
    }

    has_minus = minus_start(text, start) < start
    var mention = Mention { key: text[start + 1..end], prefix, has_minus, is_joined }
    if next_prefix is some(words) {
      (mention.locator, mention.remark) = read_locator(suffix)
      prefix = tidy(words)
    } else {
      Between { locator, remark, joining_words } = read_between_keys(between)
      (mention.locator, mention.remark, prefix) = (locator, remark, joining_words)

      // A remark keeps the space that parts it from its page, as in " et seq.", and these don't.
      mention.has_pages_in_join = may_add_pages(" {joining_words}")
    }

    found.push(mention)
    is_joined = next_prefix is none and not prefix.is_empty()
    start = next
  }

  found
}

// Returns the position of the minus before the @ at `sign`, or else `sign` itself.
fn minus_start(text: Str, sign: Int) -> Int {
  if text.get(sign) != '@' { return sign }
  var before = text[..sign].strip_suffix("-") else return sign
  previous = before.next_back() else ' '
  if previous.is_space() or previous == ';' { sign - 1 } else { sign }
}

// What's between two keys that no semicolon parts. The locator and the remark are the first key's.
data Between { locator: Locator = :whole, remark: Text = "", joining_words: Text = "" }

fn read_between_keys(typed: Str) -> Between {
  text = tidy(typed)
  words = text.trim_chars(separators)

  // A last "and" only separates the keys, unless it ends joining words, as in "compare it and".
  if before_last_and(words) is some(before) {
    place = split_off_joining_words(before)
    if place.joining_words.is_empty() { return place }
  }

  var between = split_off_joining_words(words)
  if not between.joining_words.is_empty() and text.ends_with(",") { between.joining_words.add(",") }
  between
}

// This is none unless the words end in "and" or "&".
fn before_last_and(words: Str) -> Str? {
  before = if words == "and" { "" } else { words.trim_suffix(" and").trim_suffix("&") }
  if before == words { none } else { before }
}

// Only a parenthesis shows where a remark ends. Any other is printed as part of the joining words.
fn split_off_joining_words(typed: Str) -> Between {
  (locator, rest) = read_locator(typed, is_before_key: true)

  // Words that end in a number, such as "ch. 2", name a place and don't lead on to a source.
  if ends_in_number(rest) { return Between { locator, remark: rest } }
  if locator is :other(words) and not ends_in_number(words) {
    return Between { joining_words: words }
  }

  remark_end = if rest.starts_with(" (") and rest.bytes.find(')') is some(at) { at + 1 } else { 0 }
  Between {
    locator,
    remark: rest[..remark_end],
    joining_words: rest[remark_end..].trim_chars(separators),
  }
}

fn next_key(text: Str, from: Int) -> Int {
  for at in from..text.size {
    if begins_key(text, at) { return at }
  }

  text.size
}

// Returns the locator, and the remark after it if it's pages. If the text `is_before_key`, it
// runs on to another key, so its last words may be joining words.
pub fn read_locator(typed: Str, is_before_key: Bool = false) -> (Locator, Text) {
  words = with_usual_dashes(tidy(typed.trim_chars(separators)))
  label = page_labels.first_where(it => words.starts_with(it)) else ""
  rest = words[label.size..].trim_start()
  if rest.is_empty() or words is "and" | "&" { return (:whole, "") }
  if label.is_empty() and not begins_with_plain_number(rest) { return (:other(words), "") }

  // In "@ng, pages quoted in @ito", the label is only a word.
  if is_before_key and not begins_with_any_number(rest) { return (:other(words), "") }

  pages = leading_pages(rest, is_before_key)
  (:pages(printed_pages(pages)), rest[pages.size..].replace(" ,", ","))
}

// Returns what's between the bracket at `open` and the one that closes it.
pub fn bracketed(text: Str, open: Int) -> Str? {
  if text.get(open) != '[' { return none }
  var depth = 0
  for at in open..text.size {
    if text[at] == '[' { depth += 1 }
    if text[at] == ']' { depth -= 1 }
    if depth == 0 { return text[open + 1..at] }
  }

  none
}
