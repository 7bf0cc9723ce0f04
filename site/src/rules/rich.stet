// Text with emphasis, as both the essay and its citations need.
import ./source { Detail }

part proofs/rich

// Something that the preview underlines.
pub type Flaw = missing(key: Text, detail: Detail) | unknown(key: Text)

pub data Span { text: Text, is_italic: Bool = false, is_bold: Bool = false, flaw: Flaw? = none }
pub type Rich = List<Span>

pub fn upright(text: Str) -> Rich {
  claim wording(result) == unpunctuated(text)

  if text.is_empty() { [] } else { [Span { text }] }
}

pub fn plain(spans: [Span]) -> Text { spans.map(it => it.text).join("") }

// Typesetting moves and drops periods and commas, so claims about printed words leave those out.
spec fn wording(spans: [Span]) -> [u8] { spans.flat_map(it => unpunctuated(it.text)) }

spec fn unpunctuated(text: [u8]) -> [u8] { text.filter(it => it is not '.' | ',') }

// The words of `part` are all in `whole`, together and in order.
pub spec fn shows(whole: [Span], part: [Span]) -> Bool {
  opaque
  wording(whole).contains(wording(part))
}

// Gives a straight quotation mark the curl that suits the character before it.
pub fn curl(letter: Char, previous: Char) -> Char {
  opens = previous.is_space() or previous is '(' | '[' | '—' | '–' | '“' | '‘'
  match letter {
    '"' => if opens { '“' } else { '”' }
    '\'' => if opens { '‘' } else { '’' }
    else => letter
  }
}

pub fn curled(text: Str) -> Text {
  var output = "", previous = Char(' ')
  for letter in text.chars {
    previous = curl(letter, previous)
    output.push_char(previous)
  }

  output
}

pub fn italic(spans: [Span]) -> Rich { spans.map(it => Span { ..it, is_italic: true }) }

pub fn quoted(spans: [Span]) -> Rich {
  wrapped(
    "“",
    spans.map(it => Span { ..it, text: it.text.replace("“", "‘").replace("”", "’") }),
    "”",
  )
}

// A detail that's absent takes its punctuation with it.
pub fn wrapped(before: Str, spans: [Span], after: Str = "") -> Rich {
  claim shows(result, spans)

  proof is_shown_between(upright(before), spans, upright(after))
  if spans.is_empty() { [] } else { upright(before) + spans + upright(after) }
}

// Joins the parts that aren't empty.
pub fn joined(separator: Str, parts: [Rich]) -> Rich {
  claim every part in parts { shows(result, part) }

  var whole = Rich()
  for part in parts {
    if not part.is_empty() { whole = followed(whole, separator, part) }
  }

  whole
}

// The separator is left out if there's nothing before it.
pub fn followed(take spans: Rich, separator: Str, next: [Span]) -> Rich {
  claim shows(result, old spans) and shows(result, next)

  before = punctuated(spans, separator)
  proof is_shown_between(before, next, [])
  before + next
}

// Adds punctuation as a typesetter would. A comma or a period goes inside a closing quotation mark,
// and a sentence that has already ended gets no period. An ellipsis isn't one.
pub fn punctuated(take spans: Rich, marks: Str) -> Rich {
  claim wording(result).starts_with(wording(old spans))
  claim shows(result, old spans) by { prove appears_at(wording(result), wording(old spans), 0) }

  if spans.is_empty() { return spans }
  if marks.get(0) is not some('.' | ',') or marks.starts_with("..") {
    return spans + upright(marks)
  }

  edit last = spans[spans.size - 1]
  quote = if last.text.ends_with("”") { "”" } else { "" }
  last.text.truncate(last.text.size - quote.size)
  if last.text.is_empty() { spans.pop() }
  prove wording(spans) + unpunctuated(quote) == wording(old spans)

  has_ended = spans.last()?.text.bytes.last() is some('.' | '?' | '!')
  mark = if marks[0] == '.' and has_ended { "" } else { marks[..1] }
  prove unpunctuated(mark).is_empty()
  spans + upright("{mark}{quote}{marks[1..]}")
}
