// Reads what's between a citation's brackets, such as "see @watson1968, p. 12; @maddox2002".
import unicode
import ./essay { Locator, Mention }
import ./keys { key_end }
import ./pages { begins_with_page, leading_pages, with_en_dashes }
import ./source { tidy }

const separators = ascii_set(" ,;:")
const page_labels: [Str] = ["pp.", "p.", "pp ", "p ", "pages ", "page "]

// An @ in the middle of a word or an address doesn't begin a key, and nor does an escaped one.
pub fn is_key_sign(text: Str, at: Int) -> Bool {
  if text.get(at) != '@' { return false }
  var before = text[..at]
  previous = before.next_back() else return true
  not unicode.is_word_char(previous) and previous is not '/' | '\\'
}

pub fn begins_key(text: Str, at: Int) -> Bool {
  is_key_sign(text, at) and key_end(text, at + 1) > at + 1
}

// The result is empty if the text has no keys, as in "[sic]".
pub fn read_mentions(text: Str) -> List<Mention> {
  var found = List<Mention>(), start = next_key(text, 0), prefix = text[..start]
  while start < text.size {
    end = key_end(text, start + 1)
    next = next_key(text, end)
    between = text[end..next]
    (suffix, next_prefix) = if next < text.size { between.cut_last(';') } else { (between, none) }
    (locator, remark) = read_locator(suffix)
    found.push(Mention { key: text[start + 1..end], prefix: tidy(prefix), locator, remark })
    prefix = next_prefix else ""
    start = next
  }

  found
}

fn next_key(text: Str, from: Int) -> Int {
  for at in from..text.size {
    if begins_key(text, at) { return at }
  }

  text.size
}

// Returns the locator, and the remark after it if it's pages.
pub fn read_locator(typed: Str) -> (Locator, Text) {
  words = tidy(typed.trim_chars(separators))
  label = page_labels.first_where(it => words.starts_with(it)) else ""
  rest = words[label.size..].trim_start()
  if rest.is_empty() or words is "and" | "&" { return (:whole, "") }
  if label.is_empty() and not begins_with_page(rest) { return (:other(words), "") }

  pages = leading_pages(rest)
  (:pages(with_en_dashes(pages)), rest[pages.size..])
}
