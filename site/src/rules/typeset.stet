// Turns an essay into a paper.
import ./bibliography { Bibliography }
import ./essay { Citation, Essay, Inline, mentions_in, mentions_in_blocks }
import ./ibid { Cite }
import ./in_text {
  author_date_citation, numbered_citation, prints_by_date, prints_by_number, stranded_possessive,
  subject,
}
import ./notes { Notes, note_citation, prints_in_note }
import ./paper {
  Note, Paper, Paragraph, Piece, Printed, citations_among, cites_among, notes_among, pieces_of,
}
import ./rich { Span, joined, plain, punctuated, wrapped }

const closing_marks = ascii_set(".,;:!?")

// A citation's words have all that it cites.
pub spec fn is_faithful(listed: Bibliography, printed: Printed) -> Bool {
  every cite in printed.cites {
    match listed.style {
      :author_date => prints_by_date(listed, printed.words, cite.mention)
      :numbered => prints_by_number(listed, printed.words, cite.mention)
      :footnote => prints_in_note(listed, printed.words, cite)
    }
  }
}

pub fn typeset(typed: Essay, listed: Bibliography) -> Paper {
  var setter = Typesetter { listed }
  paragraphs =
    typed.blocks.map(it => Paragraph { kind: it.kind, pieces: setter.paragraph(it.inlines) })
  Paper { paragraphs, bibliography: setter.listed }
}

type Typesetter { listed: Bibliography, notes: Notes = Notes() }

fn Typesetter.paragraph(edit self, inlines: [Inline]) -> List<Piece> {
  var pieces = List<Piece>()
  for part in inlines {
    match part {
      :words(span) => add_words(edit pieces, span)
      :aside(inside) => add_note(edit pieces, @aside(inside))
      :citation(citation) if @listed.style == :footnote => {
        name = subject(@listed, citation)
        if not name.is_empty() { pieces.push(:words(name)) }
        add_note(edit pieces, @footnote(citation))
      }
      :citation(citation) => pieces.push(:citation(@citation(citation)))
    }

    if stranded_possessive(@listed, part) is some(ending) { add_words(edit pieces, ending) }
  }

  pieces
}

fn Typesetter.footnote(edit self, citation: Citation) -> Note {
  cites = @notes.cite(citation.mentions)
  words = punctuated(note_citation(@listed, cites, begins_sentence: true), ".")
  Note {
    number: @notes.end_note(),
    place: citation.place,
    pieces: [:citation(Printed { place: none, words, cites })],
  }
}

fn Typesetter.aside(edit self, inlines: [Inline]) -> Note {
  var pieces = List<Piece>()
  for part in inlines {
    match part {
      :words(span) => add_words(edit pieces, span)
      :citation(citation) => pieces.push(:citation(@citation(citation)))
      :aside(_) => panic("an aside is never read inside another")
    }

    if stranded_possessive(@listed, part) is some(ending) { add_words(edit pieces, ending) }
  }

  Note { number: @notes.end_note(), place: none, pieces }
}

// Writes a citation where it stands. In the footnote style, that only happens inside an aside,
// whose sentence was written round a citation in parentheses.
fn Typesetter.citation(edit self, citation: Citation) -> Printed {
  cites = if @listed.style == :footnote {
    @notes.cite(citation.mentions)
  } else {
    citation.mentions.map(it => Cite { mention: it })
  }

  words = match @listed.style {
    :author_date => author_date_citation(@listed, citation)
    :numbered => numbered_citation(@listed, citation)
    :footnote => {
      note = note_citation(@listed, cites, begins_sentence: false)
      joined(" ", [subject(@listed, citation), wrapped("(", note, ")")])
    }
  }

  Printed { place: citation.place, words, cites }
}

// Punctuation that was typed just after a note goes before the note's number.
fn add_words(edit pieces: List<Piece>, span: Span) {
  var rest = span.text[..]
  if pieces.last() is some(:note(_))
      and edit pieces.last_where(it => it is not :note(_) | :gap) is some(:words(words)) {
    rest = span.text.trim_start_chars(closing_marks)
    words = punctuated(words, span.text[..span.text.size - rest.size])
  }

  if not rest.is_empty() { pieces.push(:words([Span { ..span, text: rest }])) }
}

// A note's number sits right against the word before it.
fn add_note(edit pieces: List<Piece>, take note: Note) {
  if edit pieces.last() is some(:words(words)) and edit words.last() is some(span) {
    span.text.truncate(span.text.trim_end().size)
    if plain(words).is_empty() { pieces.pop() }
  }

  if pieces.last() is some(:note(_)) { pieces.push(:gap) }
  pieces.push(:note(note))
}
