// Tells page numbers from the words after them. page_wording.stet prints them.
import unicode
import ./page_joiners { Joiner }

const gaps = ascii_set(" ,;-")
const word_ends: [Str] = [" ", ",", ";", "-", "–", "—"]
const plain_page_letters = ascii_set("0123456789-.f")

// The words that don't end a run of pages. A later page may have its own label, which joins
// nothing.
const between_pages: List<Str> =
  Joiner.all.filter(it => it.is_word()).map(it => it.sign.trim()) + ["p.", "pp."]

const after_pages: [Str] = [" n.", " nn.", " passim", " et seq"]
const roman_tens: [Str] = ["", "x", "xx", "xxx", "xl", "l", "lx", "lxx", "lxxx", "xc"]
const roman_units: [Str] = ["", "i", "ii", "iii", "iv", "v", "vi", "vii", "viii", "ix"]

// Text that's pasted from a PDF may have signs that only look like a hyphen or an en dash.
pub fn with_usual_dashes(text: Str) -> Text {
  hyphenated = text.replace("\u{2010}", "-").replace("\u{2011}", "-")
  hyphenated.replace("\u{2012}", "–").replace("\u{2212}", "–")
}

// With no "p." before it, only a plain number or range is a page, unlike "2nd" or "12-page".
pub fn begins_with_plain_number(text: Str) -> Bool {
  simplified = text.replace("--", " ").replace("—", " ").replace("–", "-")
  (word, rest) = simplified.cut_in(ascii_set(" ,;:"))

  // The first number of "2: 14" is a volume or a chapter.
  if simplified.get(word.size) is some(':' | ';')
      and has_digit((rest else "").trim_start().first_chars(1)) {
    return false
  }

  word.get(0) is some('0'..='9') and word.bytes.all(it => plain_page_letters.has(it))
}

// Such as 12, xii or A-4.
pub fn begins_with_any_number(text: Str) -> Bool {
  has_digit(text.cut(' ').0) or is_roman(text[..word_end(text, 0)])
}

// As "ch. 2", "n. 3" and "book iv" do. A "v" is likelier to mean versus.
pub fn ends_in_number(words: Str) -> Bool {
  last = words.cut_last(' ').1 else words
  last.bytes.last() is some('0'..='9') or (is_page(last) and last != "v")
}

// Returns the pages that `text` begins with. Its first word is known to be one.
pub fn leading_pages(text: Str, is_before_key: Bool) -> Str {
  pages = text[..numbers_end(text)].trim_suffix(":")
  words = text[pages.size..]
  (earlier, some(last)) = pages.cut_last_text(", ") else return pages
  if pages.ends_with(".") or not begins_with_word(words) { return pages }
  if after_pages.any(it => words.starts_with(it)) { return pages }

  // After a comma, a number that runs on into words is part of them, as in "12, 1999 edition". But
  // joining words need no comma, as in "@ng, 12, 15 with @ito".
  are_joining = is_before_key and words.starts_with(" ") and not words.has(',')
  if are_joining and not is_like_a_year(last) { pages } else { earlier }
}

fn is_like_a_year(word: Str) -> Bool { word.to_int() is some(1000..=9999) }

// As ", 15 and elsewhere", " (table) and 15" and " et seq." do. A year counts too, since it
// could be a page, and a repeated page is never wrong.
pub fn may_add_pages(remark: Str) -> Bool {
  if after_pages.any(it => remark.starts_with(it)) { return true }
  remark.replace(" and ", ",").split_in(ascii_set(",;")).list().any(item => {
    first = item.words().list().first_where(it => not between_pages.has(it)) else ""
    is_page(first) or begins_with_plain_number(first)
  })
}

fn numbers_end(text: Str) -> Int {
  var end = word_end(text, 0), at = end
  while at < text.size {
    start = gap_end(text, at)
    word = text[start..word_end(text, start)]
    ends_range = text[at..start] is "-" | "--" | "–" and can_end_range(text[..at], word)
    at = start + word.size
    if is_page(word) or ends_range { end = at } else if not between_pages.has(word) { break }
  }

  end
}

// A range may be left open, or end in only a letter if it began with one, as in "327a-c".
fn can_end_range(before: Str, word: Str) -> Bool {
  word is "" | "end" or has_digit(word) or (word.size == 1 and not has_digit(before.last_bytes(1)))
}

// This is false if punctuation sets the words off, as a comma or a parenthesis does.
pub fn begins_with_word(after_page: Str) -> Bool {
  var rest = after_page.trim_prefix("-").trim_start()
  rest.next_char() is some(first) and unicode.is_letter(first)
}

fn word_end(text: Str, start: Int) -> Int {
  for at in start..text.size {
    if word_ends.any(it => text.bytes[at..].starts_with(it)) { return at }
  }

  text.size
}

fn gap_end(text: Str, start: Int) -> Int {
  rest = text[start..].trim_start_chars(gaps).trim_prefix("–").trim_prefix("—").trim_start()
  text.size - rest.size
}

// Such as 12, 3.4, 12ff., 327a, 15n3, A4 or xii. "2nd" isn't one, and "n3" is a note.
fn is_page(word: Str) -> Bool {
  if word is "f." | "ff." | "ff" or is_roman(word) { return true }
  letters = word.split_in(ascii_set("0123456789.()"))
  begins_as_number = has_digit(word.first_chars(2)) and word[0] is not 'n' | '('
  begins_as_number and letters.all(it => it is "" | "ff" or it.bytes is ['a'..='z' | 'A'..='Z'])
}

// A lone "I" is likelier to be the writer.
fn is_roman(word: Str) -> Bool {
  if word is "" | "I" { return false }
  small = word.lower_ascii()
  rest = small.trim_start_chars(ascii_set("c"))
  roman_tens.any(tens => rest.strip_prefix(tens) is some(units) and roman_units.has(units))
}

fn has_digit(text: Str) -> Bool { text.bytes.any(it => it.is_digit()) }
