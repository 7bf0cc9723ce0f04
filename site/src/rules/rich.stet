// Text with emphasis, as both the essay and its citations need.
import ./source { Detail }

// Something that the preview underlines.
pub type Flaw = missing(key: Text, detail: Detail) | unknown(key: Text)

pub data Span { text: Text, is_italic: Bool = false, is_bold: Bool = false, flaw: Flaw? = none }
pub type Rich = List<Span>

pub fn upright(text: Str) -> Rich {
  if text.is_empty() { [] } else { [Span { text }] }
}

pub fn plain(spans: [Span]) -> Text { spans.map(it => it.text).join("") }

// Gives a straight quotation mark the curl that suits the character before it.
pub fn curl(letter: Char, previous: Char) -> Char {
  opens = previous.is_space() or previous is '(' | '[' | '—' | '–' | '“' | '‘'
  match letter {
    '"' => if opens { '“' } else { '”' }
    '\'' => if opens { '‘' } else { '’' }
    else => letter
  }
}

pub fn curled(text: Str) -> Text {
  var output = "", previous = Char(' ')
  for letter in text.chars {
    previous = curl(letter, previous)
    output.push_char(previous)
  }

  output
}

pub fn italic(spans: [Span]) -> Rich { spans.map(it => Span { ..it, is_italic: true }) }

pub fn quoted(spans: [Span]) -> Rich {
  wrapped(
    "“",
    spans.map(it => Span { ..it, text: it.text.replace("“", "‘").replace("”", "’") }),
    "”",
  )
}

// A detail that's absent takes its punctuation with it.
pub fn wrapped(before: Str, spans: [Span], after: Str = "") -> Rich {
  if spans.is_empty() { [] } else { upright(before) + spans + upright(after) }
}

// Joins the parts that aren't empty.
pub fn joined(separator: Str, parts: [Rich]) -> Rich {
  var whole = Rich()
  for part in parts {
    if not part.is_empty() { whole = punctuated(whole, separator) + part }
  }

  whole
}

// Adds punctuation as a typesetter would. A comma or a period goes inside a closing quotation mark,
// and a sentence that has already ended gets no period.
pub fn punctuated(take spans: Rich, marks: Str) -> Rich {
  if spans.is_empty() { return spans }
  if marks.get(0) is not some('.' | ',') { return spans + upright(marks) }

  edit last = spans[spans.size - 1]
  quote = if last.text.ends_with("”") { "”" } else { "" }
  last.text.truncate(last.text.size - quote.size)
  if last.text.is_empty() { spans.pop() }

  has_ended = spans.last()?.text.bytes.last() is some('.' | '?' | '!')
  mark = if marks[0] == '.' and has_ended { "" } else { marks[..1] }
  spans + upright("{mark}{quote}{marks[1..]}")
}
