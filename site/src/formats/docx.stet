// Writes a paper as a Word document, in which the notes are Word's own footnotes.
import codec { escape_markup }
import ../rules/essay { BlockKind }
import ../rules/paper { Note, Paper, Piece, Printed }
import ../rules/rich { Span, upright }
import ./zip { archive }

pub const content_type = "application/vnd.openxmlformats-officedocument.wordprocessingml.document"

const namespace = "http://schemas.openxmlformats.org/wordprocessingml/2006/main"
const content_types: Str = embed "word/content_types.xml"
const package_links: Str = embed "word/package_links.xml"
const document_links: Str = embed "word/document_links.xml"
const settings: Str = embed "word/settings.xml"
const styles: Str = embed "word/styles.xml"

pub fn write(finished: Paper) -> List<u8> {
  document = part("document", "<w:body>{body(finished)}</w:body>")
  separators = rule(-1, "separator") + rule(0, "continuationSeparator")
  footnotes = part("footnotes", separators + finished.notes().map(footnote).join(""))
  archive([
    ("[Content_Types].xml", content_types),
    ("_rels/.rels", package_links),
    ("word/_rels/document.xml.rels", document_links),
    ("word/document.xml", document[..]),
    ("word/footnotes.xml", footnotes[..]),
    ("word/settings.xml", settings),
    ("word/styles.xml", styles),
  ])
}

fn part(root: Str, content: Str) -> Text {
  "<?xml version='1.0' encoding='UTF-8'?><w:{root} xmlns:w='{namespace}'>{content}</w:{root}>"
}

fn body(finished: Paper) -> Text {
  var xml =
    finished.paragraphs.map(it => paragraph(style_id(it.kind), piece_runs(it.pieces))).join("")
  references = finished.bibliography.fair_copy()
  if not references.is_empty() {
    xml.add(paragraph("Heading1", runs(upright(finished.bibliography.style.list_heading))))
  }

  xml + references.map(it => paragraph("Bibliography", runs(it))).join("")
}

table style_id(kind: BlockKind) -> Str {
  :title      => "Title"
  :heading    => "Heading1"
  :subheading => "Heading2"
  :paragraph  => "Normal"
  :quotation  => "Quote"
}

// Word keeps the lines above its footnotes as two notes of their own.
fn rule(id: Int, kind: Str) -> Text {
  "<w:footnote w:type='{kind}' w:id='{id}'><w:p><w:r><w:{kind}/></w:r></w:p></w:footnote>"
}

fn footnote(note: Note) -> Text {
  content = "{raised("<w:footnoteRef/>")}{runs(upright(" "))}{piece_runs(note.pieces)}"
  "<w:footnote w:id='{note.number}'>{paragraph("FootnoteText", content)}</w:footnote>"
}

fn paragraph(style: Str, content: Str) -> Text {
  "<w:p><w:pPr><w:pStyle w:val='{style}'/></w:pPr>{content}</w:p>"
}

fn piece_runs(pieces: [Piece]) -> Text {
  pieces
    .map(piece => match piece {
      :words(spans) | :citation(Printed { words: spans, .. }) => runs(spans)
      :note(note) => raised("<w:footnoteReference w:id='{note.number}'/>")
      :gap => raised("<w:t>,</w:t>")
    })
    .join("")
}

fn raised(content: Str) -> Text {
  "<w:r><w:rPr><w:rStyle w:val='FootnoteReference'/></w:rPr>{content}</w:r>"
}

fn runs(spans: [Span]) -> Text { spans.map(run).join("") }

fn run(span: Span) -> Text {
  emphasis =
    "{if span.is_bold { "<w:b/>" } else { "" }}{if span.is_italic { "<w:i/>" } else { "" }}"
  texts = span.text.split('\t').list().map(it => "<w:t xml:space='preserve'>{escaped(it)}</w:t>")
  "<w:r><w:rPr>{emphasis}</w:rPr>{texts.join("<w:tab/>")}</w:r>"
}

// Text that's pasted from a PDF can hold characters that XML forbids, and Word would refuse the
// file.
fn escaped(text: Str) -> Text {
  var allowed = ""
  for letter in text.chars {
    allowed.push_char(if letter < ' ' or letter is '\u{fffe}' | '\u{ffff}' { ' ' } else { letter })
  }

  escape_markup(allowed, ascii_set("&<>"))
}

expect escaped("a<b & c\u{c}d") == "a&lt;b &amp; c d"
