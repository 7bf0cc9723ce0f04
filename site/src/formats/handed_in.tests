// The Word file and the copy are what gets handed in, so they have to say what the preview does.
import ../rules/bibliography { Bibliography }
import ../rules/drawn_essay { DrawnEssay }
import ../rules/fixtures { library_of, work }
import ../rules/library { Library }
import ../rules/paper { Paper, Piece }
import ../rules/parse { parse_essay }
import ../rules/source { Detail, Kind }
import ../rules/style { Style }
import ../rules/typeset { typeset }
import ./clipping
import ./docx
import ./read_back { Face, Line, read_html, read_word_file }

table Byline | names: Str {
  lone       | "Ng, Al"
  namesake   | "Ng, Bo"
  pair       | "O'Hara, Di; AT&T"
  many       | "Ng, Al; Ito; Roy; Éluard"
}

type DrawnSource { kind: Kind, byline: Byline, left_out: Detail? }

const details: [(Detail, Str)] = [
  (:title, `Salt & "Ice" <1>: A Life`), (:year, "2020"), (:journal, "Sea"), (:book_title, "Tides"),
  (:site, "Met"), (:editors, "Bo Ito"), (:publisher, "Faber"), (:volume, "7"), (:issue, "2"),
  (:pages, "5-9"), (:link, "met.test/a=1&b='2'"),
]

fn shelf_of(sources: [DrawnSource]) -> Library {
  library_of(List.filled_by(sources.size, at => {
    drawn = sources[at]
    names = if drawn.left_out == :authors { "" } else { drawn.byline.names }
    work(
      "s{at}",
      drawn.kind,
      names,
      details.filter(it => drawn.kind.details().has(it.0) and it.0 != drawn.left_out),
    )
  }))
}

fn paper_of(chosen: Style, sources: [DrawnSource], drawn: DrawnEssay) -> Paper {
  typed = parse_essay(drawn.text())
  typeset(typed, Bibliography(chosen, shelf_of(sources), typed.mentions()))
}

fn line_of(opening: Str, pieces: [Piece]) -> Line {
  var line = Line {}
  line.add(opening)
  for piece in pieces {
    match piece {
      :words(spans) | :citation(_, spans) => for span in spans {
        line.add(span.text, face: Face { is_italic: span.is_italic, is_bold: span.is_bold })
      }
      :note(note) => line.add("{note.number}", face: Face { is_raised: true })
      :gap => line.add(",", face: Face { is_raised: true })
    }
  }

  line
}

fn body_of(finished: Paper) -> List<Line> {
  finished.paragraphs.map(it => Line { ..line_of("", it.pieces), kind: it.kind })
}

fn headed(heading: Str, lines: [Line]) -> List<Line> {
  if lines.is_empty() { [] } else { [Line { ..line_of(heading, []), kind: :heading }] + lines }
}

fn references_of(listed: Bibliography) -> List<Line> {
  headed(listed.style.list_heading, List.filled_by(listed.entries.size, at => {
    number = if listed.style == :numbered { "[{at + 1}]\t" } else { "" }
    line_of(number, [:words(listed.style.reference(listed.entries[at].work))])
  }))
}

// Plain text has digits of its own for a note's number, and no raised comma.
fn as_plain_text(lines: [Line]) -> Text {
  raised = "⁰¹²³⁴⁵⁶⁷⁸⁹".char_list()
  lines
    .map(line => {
      var text = ""
      for stretch in line.stretches {
        if not stretch.face.is_raised {
          text.add(stretch.text)
          continue
        }

        for sign in stretch.text.bytes {
          text.push_char(if sign == ',' { ' ' } else { raised[sign - '0'] })
        }
      }

      text
    })
    .join("\n\n")
}

test "the Word file has the paper's text, citations, notes and bibliography" (
  chosen: Style,
  sources: [DrawnSource; 5],
  drawn: DrawnEssay,
) {
  finished = paper_of(chosen, sources, drawn)
  file = read_word_file(docx.write(finished))
  expect file.lines == body_of(finished) + references_of(finished.bibliography)
  expect file.notes == finished.notes().map(it => line_of(" ", it.pieces))
}

test "a copy has them too, as HTML and as plain text" (
  chosen: Style,
  sources: [DrawnSource; 5],
  drawn: DrawnEssay,
) {
  finished = paper_of(chosen, sources, drawn)
  notes = headed("Notes", finished.notes().map(it => line_of("{it.number}. ", it.pieces)))
  references = references_of(finished.bibliography)
  for (copied, lines) in [
    (clipping.of_paper(finished), body_of(finished) + notes + references),
    (clipping.of_bibliography(finished.bibliography), references),
  ] {
    expect read_html(copied.html) == lines
    expect copied.text == as_plain_text(lines)
  }
}
