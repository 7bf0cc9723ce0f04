// Text with emphasis, as both the essay and its citations need.
import ./source { Detail }

// Something that the preview underlines.
pub type Flaw = missing(Detail) | unknown_key

pub data Span { text: Text, is_italic: Bool = false, is_bold: Bool = false, flaw: Flaw? = none }
pub type Rich = List<Span>

pub fn upright(text: Str) -> Rich {
  if text.is_empty() { [] } else { [Span { text }] }
}

pub fn plain(spans: [Span]) -> Text { spans.map(it => it.text).join("") }

// Gives a straight quotation mark the curl that suits the character before it.
pub fn curl(letter: Char, previous: Char) -> Char {
  opens = previous.is_space() or previous is '(' | '[' | '—' | '–' | '“' | '‘'
  match letter {
    '"' => if opens { '“' } else { '”' }
    '\'' => if opens { '‘' } else { '’' }
    else => letter
  }
}
