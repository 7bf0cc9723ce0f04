// Reads a Word file and a copy back, for the tests that compare them with the preview. It shares no
// code with what writes them.
import ../rules/essay { BlockKind }

pub data Face { is_italic: Bool = false, is_bold: Bool = false, is_raised: Bool = false }
pub data Stretch { text: Text, face: Face }
pub data Line { kind: BlockKind = :paragraph, stretches: List<Stretch> = [] }

// Where the text was cut into spans makes no difference.
pub fn Line.add(edit self, text: Str, face: Face = Face {}) {
  if edit @stretches.last() is some(last) and last.face == face {
    last.text.add(text)
  } else if not text.is_empty() {
    @stretches.push(Stretch { text, face })
  }
}

pub fn Line.text(self) -> Text { @stretches.map(it => it.text).join("") }

// `notes` are in the order that Word numbers them, which is that of their marks in the text.
pub data WordFile { lines: List<Line>, notes: List<Line> }

pub fn read_word_file(archive: [u8]) -> WordFile {
  var marks = List<Text>(), notes = Map<Text, Line>()
  document = read_markup(unzipped(archive, "word/document.xml"))
  lines = document.all("w:p").map(it => word_line(it, edit marks))
  for note in read_markup(unzipped(archive, "word/footnotes.xml")).all("w:footnote") {
    if not note.attribute("w:type").is_empty() { continue }
    [paragraph] = note.all("w:p") else panic("a note is one paragraph")
    expect paragraph.all("w:footnoteRef").size == 1 and not notes.has(note.attribute("w:id"))
    notes[note.attribute("w:id")] = word_line(paragraph, edit marks)
  }

  expect marks.sorted() == notes.keys().sorted()
  WordFile { lines, notes: marks.map(it => notes[it]) }
}

fn word_line(paragraph: Element, edit marks: List<Text>) -> Line {
  var line = Line { kind: kind_named(paragraph.all("w:pStyle")[0].attribute("w:val")) }
  for run in paragraph.all("w:r") {
    face = Face {
      is_italic: run.all("w:i").size == 1,
      is_bold: run.all("w:b").size == 1,
      is_raised: run.all("w:rStyle").any(it => it.attribute("w:val") == "FootnoteReference"),
    }

    for child in run.children {
      match child.name {
        "w:t" => {
          text = child.children.map(it => it.text).join("")
          line.add(
            if child.attribute("xml:space") == "preserve" { text } else { text.trim() },
            face: face,
          )
        }
        "w:tab" => line.add("\t", face: face)
        "w:footnoteReference" => {
          marks.push(child.attribute("w:id"))
          line.add("{marks.size}", face: face)
        }
        else => {}
      }
    }
  }

  line
}

pub fn read_html(html: Str) -> List<Line> {
  read_markup(html).children.map(block => {
    var line = Line { kind: kind_named(block.name) }
    add_html(edit line, block, Face {})
    line
  })
}

fn add_html(edit line: Line, parent: Element, face: Face) {
  for child in parent.children {
    match child.name {
      "" => line.add(child.text, face: face)
      "i" => add_html(edit line, child, Face { ..face, is_italic: true })
      "b" => add_html(edit line, child, Face { ..face, is_bold: true })
      "sup" => add_html(edit line, child, Face { ..face, is_raised: true })
      else => panic("a copy has no other tag")
    }
  }
}

fn kind_named(name: Str) -> BlockKind {
  match name {
    "Title" | "h1" => :title
    "Heading1" | "h2" => :heading
    "Heading2" | "h3" => :subheading
    "Normal" | "Bibliography" | "FootnoteText" | "p" => :paragraph
    "Quote" | "blockquote" => :quotation
    else => panic("there's no other kind of paragraph")
  }
}

// Each file in an archive follows a header of 30 bytes, and its name.
fn unzipped(archive: [u8], name: Str) -> Text {
  expect archive.starts_with("PK\u{3}\u{4}")
  start = 30 + Int(archive.le16(26) else panic("the header is whole"))
  end = start + Int(archive.le32(18) else panic("the header is whole"))
  if archive[30..start] != name.bytes { return unzipped(archive[end..], name) }
  archive[start..end].utf8() else panic("it's text")
}

// One that has no name is the text between two tags.
data Element {
  name: Text = "",
  attributes: Text = "",
  text: Text = "",
  children: List<Element> = [],
}

fn Element.all(self, name: Str) -> List<Element> {
  @children.flat_map(it => if it.name == name { [it] } else { it.all(name) })
}

fn Element.attribute(self, name: Str) -> Text {
  (@attributes.cut_text("{name}='").1 else "").cut('\'').0
}

// The test fails unless the tags nest, and the text is escaped.
fn read_markup(markup: Str) -> Element {
  var open: List<Element> = [Element {}]
  for chunk in markup.split('<').list()[1..] {
    (tag, some(text)) = chunk.cut('>') else panic("each tag ends")
    (name, attributes) = tag.trim_suffix("/").cut(' ')
    if tag.starts_with("?") { continue }
    if not tag.starts_with("/") { open.push(Element { name, attributes: attributes else "" }) }
    if tag.starts_with("/") or tag.ends_with("/") {
      closed = open.pop() else panic("a tag is open")
      expect closed.name == name.trim_prefix("/")
      open[open.size - 1].children.push(closed)
    }

    if not text.is_empty() {
      open[open.size - 1].children.push(Element { text: unescaped(text) })
    }
  }

  [whole] = open else panic("each tag is closed")
  whole
}

const entities: [(Str, Str)] = [
  ("&lt;", "<"), ("&gt;", ">"), ("&quot;", "\""), ("&#39;", "'"), ("&amp;", "&"),
]

fn unescaped(escaped: Str) -> Text {
  expect escaped.count("&") == entities.sum(it => escaped.count(it.0))
  var text: Text = escaped
  for (entity, letter) in entities { text = text.replace(entity, letter) }
  text
}
