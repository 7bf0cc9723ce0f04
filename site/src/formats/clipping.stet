// Writes a paper for the clipboard. Pasted text can't have footnotes, so its notes come at the end.
import markup
import ../rules/bibliography { Bibliography }
import ../rules/paper { Paper, Paragraph, Piece, Printed }
import ../rules/rich { Span, plain, upright }

// A word processor takes the HTML, which keeps the italics, and anything else takes the text.
pub data Clipping { html: Text, text: Text }

const raised_digits: [Str] = ["⁰", "¹", "²", "³", "⁴", "⁵", "⁶", "⁷", "⁸", "⁹"]

pub fn of_paper(finished: Paper) -> Clipping {
  notes = finished.notes().map(note => Paragraph {
    kind: :paragraph,
    pieces: [Piece.words(upright("{note.number}. "))] + note.pieces,
  })

  clipping(finished.paragraphs + section("Notes", notes) + references(finished.bibliography))
}

pub fn of_bibliography(listed: Bibliography) -> Clipping { clipping(references(listed)) }

fn references(listed: Bibliography) -> List<Paragraph> {
  entries = listed.fair_copy().map(it => Paragraph { kind: :paragraph, pieces: [:words(it)] })
  section(listed.style.list_heading, entries)
}

fn section(heading: Str, paragraphs: [Paragraph]) -> List<Paragraph> {
  if paragraphs.is_empty() { return [] }
  [Paragraph { kind: :heading, pieces: [:words(upright(heading))] }] + paragraphs
}

fn clipping(paragraphs: [Paragraph]) -> Clipping {
  Clipping {
    html: Html.join(paragraphs.map(paragraph_html)).into_text(),
    text: paragraphs.map(it => it.pieces.map(piece_text).join("")).join("\n\n"),
  }
}

fn paragraph_html(paragraph: Paragraph) -> Html {
  content = paragraph.pieces.map(piece_html)
  match paragraph.kind {
    :title => "<h1>{content}</h1>"
    :heading => "<h2>{content}</h2>"
    :subheading => "<h3>{content}</h3>"
    :paragraph => "<p>{content}</p>"
    :quotation => "<blockquote>{content}</blockquote>"
  }
}

fn piece_html(piece: Piece) -> Html {
  match piece {
    :words(spans) | :citation(Printed { words: spans, .. }) => Html.join(spans.map(span_html))
    :note(note) => "<sup>{note.number}</sup>"
    :gap => "<sup>,</sup>"
  }
}

fn span_html(span: Span) -> Html {
  var html: Html = "{span.text}"
  if span.is_italic { html = "<i>{html}</i>" }
  if span.is_bold { html = "<b>{html}</b>" }
  html
}

fn piece_text(piece: Piece) -> Text {
  match piece {
    :words(spans) | :citation(Printed { words: spans, .. }) => plain(spans)
    :note(note) => "{note.number}".bytes.map(digit => raised_digits[digit - '0']).join("")
    :gap => ","
  }
}

expect span_html(Span { text: "a<b", is_italic: true }).text() == "<i>a&lt;b</i>"
