// The Word file and the copy are what gets handed in, so they have to say what the preview does.
import json
import test_tabs { BrowserTab, css, open_tab }
import ../rules/bibliography { Bibliography }
import ../rules/drawn_essay { DrawnEssay, seeded_essay }
import ../rules/fixtures { authors, having, library_of, work }
import ../rules/paper { Paper, Piece, Printed }
import ../rules/printed { paper_of }
import ../rules/project { Project }
import ../rules/source { Detail, Kind, Source }
import ../rules/style { Style }
import ./clipping
import ./docx
import ./read_back { Face, Line, read_html, read_word_file }

table Byline | names: Str {
  lone       | "Ng, Al"
  namesake   | "Ng, Bo"
  pair       | "O'Hara, Di; AT&T"
  many       | "Ng, Al; Ito; Roy; Éluard"
}

type DrawnSource { kind: Kind, byline: Byline, left_out: Detail?, has_all_five: Bool }

const details: [(Detail, Str)] = [
  (:title, `Salt & "Ice" <1>: A Life`), (:year, "2020"), (:journal, "Sea"), (:book_title, "Tides"),
  (:site, "Met"), (:editors, "Bo Ito"), (:publisher, "Faber"), (:volume, "7"), (:issue, "2"),
  (:pages, "5-9"), (:link, "met.test/a=1&b='2'"),
]

// There are more than a note would name.
const editors = "Day, Jo; Orr, Bo; Poe; Q&A"
const translators = "Fox, Di; Lee; Voß; Wu; others"

fn sources_of(sources: [DrawnSource]) -> List<Source> {
  List.filled_by(sources.size, at => {
    drawn = sources[at]
    names = if drawn.left_out == :authors { "" } else { drawn.byline.names }
    line = if drawn.kind == :chapter { [Detail.editors].list() } else { [] }
    kept = (drawn.kind.main_details() + line).filter(it => it != drawn.left_out)
    plain = work("s{at}", drawn.kind, names, details.filter(it => kept.has(it.0)))
    if not drawn.has_all_five or not drawn.kind.has_book() { return plain }
    having(
      plain,
      editors: editors,
      translators: translators,
      edition: "21",
      volume: "<34>",
      original_year: "1920",
    )
  })
}

fn line_of(opening: Str, pieces: [Piece]) -> Line {
  var line = Line {}
  line.add(opening)
  for piece in pieces {
    match piece {
      :words(spans) | :citation(Printed { words: spans, .. }) => for span in spans {
        line.add(span.text, face: Face { is_italic: span.is_italic, is_bold: span.is_bold })
      }
      :note(note) => line.add("{note.number}", face: Face { is_raised: true })
      :gap => line.add(",", face: Face { is_raised: true })
    }
  }

  line
}

fn body_of(finished: Paper) -> List<Line> {
  finished.paragraphs.map(it => Line { ..line_of("", it.pieces), kind: it.kind })
}

fn headed(heading: Str, lines: [Line]) -> List<Line> {
  if lines.is_empty() { [] } else { [Line { ..line_of(heading, []), kind: :heading }] + lines }
}

fn references_of(listed: Bibliography) -> List<Line> {
  headed(listed.style.list_heading, List.filled_by(listed.entries.size, at => {
    number = if listed.style == :numbered { "[{at + 1}]\t" } else { "" }
    line_of(number, [:words(listed.style.reference(listed.entries[at].work))])
  }))
}

// Plain text has digits of its own for a note's number, and an ordinary comma between two.
fn as_plain_text(lines: [Line]) -> Text {
  raised = "⁰¹²³⁴⁵⁶⁷⁸⁹".char_list()
  lines
    .map(line => {
      var text = ""
      for stretch in line.stretches {
        if not stretch.face.is_raised {
          text.add(stretch.text)
          continue
        }

        for sign in stretch.text.bytes {
          text.push_char(if sign == ',' { ',' } else { raised[sign - '0'] })
        }
      }

      text
    })
    .join("\n\n")
}

test "the Word file has the paper's text, citations, notes and bibliography" (
  chosen: Style,
  sources: [DrawnSource; 5],
  drawn: DrawnEssay,
) {
  finished = paper_of(chosen, drawn.text(), sources_of(sources))
  file = read_word_file(docx.write(finished))
  expect file.lines == body_of(finished) + references_of(finished.bibliography)
  expect file.notes == finished.notes().map(it => line_of(" ", it.pieces))
}

test "a copy has them too, as HTML and as plain text" (
  chosen: Style,
  sources: [DrawnSource; 5],
  drawn: DrawnEssay,
) {
  finished = paper_of(chosen, drawn.text(), sources_of(sources))
  notes = headed("Notes", finished.notes().map(it => line_of("{it.number}. ", it.pieces)))
  references = references_of(finished.bibliography)
  for (copied, lines) in [
    (clipping.of_paper(finished), body_of(finished) + notes + references),
    (clipping.of_bibliography(finished.bibliography), references),
  ] {
    expect read_html(copied.html) == lines
    expect copied.text == as_plain_text(lines)
  }
}

test "every editor, translator, edition, volume and original year is in the Word file and the copy" (
  byline: Byline,
  left_out: Detail?,
) {
  drawn = DrawnSource { kind: each(Kind.book, :chapter), byline, left_out, has_all_five: true }
  names = authors("{editors}; {translators}").map(it => it.family.replace("others", "et al."))
  for chosen in Style.all {
    finished = paper_of(chosen, "[@s0]", sources_of([drawn]))
    copied = clipping.of_bibliography(finished.bibliography)
    for entry in [
      read_word_file(docx.write(finished)).lines[2].text(),
      read_html(copied.html)[1].text(),
      copied.text,
    ] {
      for wanted in names + ["21st ed.", "ol. <34>", "published 1920"] {
        expect entry.count(wanted) == 1
      }
    }
  }
}

// A browser shows any run of spaces as one.
fn as_shown(text: Str) -> Text { text.words().list().join(" ") }

fn letters_of(text: Str) -> Text { text.bytes.filter(it => not " ,.:()".has(it)).utf8_lossy() }

const prompts: [Str] = [
  "vol. volume?", "In book title?", "in book title?", "volume?", "book title?", "author?",
  "journal?", "publisher?", "pages?", "link?",
]

// A prompt is left out of what's handed in, and takes its punctuation with it.
fn expect_same_entry(shown: Str, handed_in: Str) {
  var bare: Text = shown
  for prompt in prompts { bare = bare.replace(prompt, "") }
  if bare == shown {
    expect handed_in == shown
  } else {
    expect letters_of(handed_in) == letters_of(bare)
  }
}

fn expect_preview_is_handed_in(tab: BrowserTab, chosen: Style) {
  tab.click("Download for Word")
  file = read_word_file(tab.downloads().last()?.body else [])
  paragraphs = tab.texts(css(".block > :first-child"))
  (body, references) = (file.lines[..paragraphs.size], file.lines[paragraphs.size..])
  expect body.map(it => as_shown(it.text())) == paragraphs
  expect file.notes.map(it => as_shown(it.text())) == tab.texts(css(".notes li"))

  entries = tab.texts(css(".reference"))
  numbers = tab.texts(css(".entry-number"))
  expect references.first_items(1).map(it => it.text()) == tab.texts(css(".paper > h3"))
  expect references.count(it => it.kind == :paragraph) == entries.size
  for at, entry in entries {
    number = if chosen == :numbered { "{numbers[at]} " } else { "" }
    expect_same_entry("{number}{entry}", as_shown(references[at + 1].text()))
  }

  tab.click("More")
  tab.click("Copy the essay")
  notes = List.filled_by(file.notes.size, at => line_of("{at + 1}.{file.notes[at].text()}", []))
  expect tab.copied() == as_plain_text(body + headed("Notes", notes) + references)
  tab.click("More")
  tab.click("Copy the bibliography")
  expect tab.copied() == as_plain_text(references)
}

// The clipboard needs Chromium, where an essay takes some seconds, so this draws only a few.
test "the page downloads and copies what its preview shows, after each change of style"
    with test_tabs {
  set_time_limit(120s)
  seed = each(0..8)
  drawn = seeded_essay(seed)
  sources = List.filled_by(5, at => DrawnSource {
    kind: Kind.all[at % 4],
    byline: Byline.all[(seed + at / 2) % 4],
    left_out: Detail.all.get((seed * 5 + at) % 17),
    has_all_five: (seed + at) % 3 == 0,
  })

  tab = open_tab("/")
  tab.store(:unsent, "project", json.encode(Project {
    essay: drawn.text(),
    library: library_of(sources_of(sources)),
  }))

  for chosen in Style.all {
    tab.click(chosen.label)
    finished = paper_of(chosen, drawn.text(), sources_of(sources))
    expect tab.texts(css(".block > :first-child"))
      == body_of(finished).map(it => as_shown(it.text()))
    expect_preview_is_handed_in(tab, chosen)
  }
}

test "citations that are side by side share their punctuation, in all that's handed in" {
  (typed, printed) = each(
    ("Two agree [@s0], [@s1].", "Two agree.¹,²"),
    ("Three agree [@s0], [@s1]; [@s2].", "Three agree.¹,²,³"),
    ("Two agree [@s0], [@s1] that it is.", "Two agree¹,² that it is."),
    ("Two agree [@s0], [@s1], and so on.", "Two agree,¹,² and so on."),
    (`Both say "yes" [@s0], [@s1].`, "Both say “yes.”¹,²"),
    ("Some [@s0], but not all [@s1].", "Some,¹ but not all.²"),
    (`"stop" [@s0]...`, "“stop”...¹"),
  )
  drawn = DrawnSource { kind: :book, byline: :lone, left_out: none, has_all_five: false }
  finished = paper_of(:footnote, typed, sources_of([drawn; 3]))
  copied = clipping.of_paper(finished)
  for line in [
    body_of(finished)[0],
    read_word_file(docx.write(finished)).lines[0],
    read_html(copied.html)[0],
  ] {
    expect line.text() == printed.replace("¹", "1").replace("²", "2").replace("³", "3")
  }

  expect copied.text.lines()[0] == printed
}
