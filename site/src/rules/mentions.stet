// Reads what's between a citation's brackets, such as "see @watson1968, p. 12; @maddox2002".
import unicode
import ./essay { Locator, Mention }
import ./keys { key_end }
import ./source { tidy }

const separators = ascii_set(" ,;:")
const page_letters = ascii_set("0123456789-,.f")

// An @ in the middle of a word or an address doesn't begin a key, and nor does an escaped one.
pub fn is_key_sign(text: Str, at: Int) -> Bool {
  if text.get(at) != '@' { return false }
  var before = text[..at]
  previous = before.next_back() else return true
  not unicode.is_word_char(previous) and previous is not '/' | '\\'
}

pub fn begins_key(text: Str, at: Int) -> Bool {
  is_key_sign(text, at) and key_end(text, at + 1) > at + 1
}

// The result is empty if the text has no keys, as in "[sic]".
pub fn read_mentions(text: Str) -> List<Mention> {
  var found = List<Mention>(), start = next_key(text, 0), prefix = text[..start]
  while start < text.size {
    end = key_end(text, start + 1)
    next = next_key(text, end)
    between = text[end..next]
    (suffix, next_prefix) = if next < text.size { between.cut_last(';') } else { (between, none) }
    found.push(Mention {
      key: text[start + 1..end],
      prefix: tidy(prefix),
      locator: read_locator(suffix),
    })

    prefix = next_prefix else ""
    start = next
  }

  found
}

fn next_key(text: Str, from: Int) -> Int {
  for at in from..text.size {
    if begins_key(text, at) { return at }
  }

  text.size
}

pub fn read_locator(typed: Str) -> Locator {
  words = tidy(typed.trim_chars(separators))
  if words is "" | "and" | "&" { return :whole }

  for label in ["pp.", "p.", "pp ", "p ", "pages ", "page "] {
    pages = words.strip_prefix(label) else continue
    return if pages.is_blank() { :whole } else { :pages(with_en_dashes(pages.trim())) }
  }

  first_word = words.cut(' ').0.replace("–", "-")
  is_number = first_word[0].is_digit() and first_word.bytes.all(it => page_letters.has(it))
  if is_number { :pages(with_en_dashes(words)) } else { :other(words) }
}

pub fn with_en_dashes(pages: Str) -> Text {
  pages.replace("--", "-").replace(" - ", "-").replace("-", "–")
}
