// Turns an essay into a paper.
import unicode
import ./bibliography { Bibliography }
import ./essay { Citation, Essay, Inline, Mention, mentions_in, mentions_in_blocks }
import ./ibid { Cite }
import ./in_text {
  author_date_citation, numbered_citation, prints_by_date, prints_by_number, stranded_possessive,
  subject,
}
import ./notes { Notes, has_right_forms, note_citation, prints_in_note }
import ./paper {
  Note, Paper, Paragraph, Piece, Printed, citations_among, cites_among, notes_among, pieces_of,
}
import ./rich { Span, joined, plain, punctuated, shows, wrapped }
import ./style { Style }

part proofs/typeset

const closing_marks = ascii_set(".,;:!?")

// A citation's words have all that it cites.
pub spec fn is_faithful(listed: Bibliography, printed: Printed) -> Bool {
  opaque
  every cite in printed.cites {
    match listed.style {
      :author_date => prints_by_date(listed, printed.words, cite.mention)
      :numbered => prints_by_number(listed, printed.words, cite.mention)
      :footnote => prints_in_note(listed, printed.words, cite)
    }
  }
}

// The citations among `pieces` print just these mentions, in order.
spec fn prints_just(listed: Bibliography, pieces: [Piece], mentions: [Mention]) -> Bool {
  cites_among(pieces).map(it => it.mention) == mentions
    and every printed in citations_among(pieces) { is_faithful(listed, printed) }
}

pub fn typeset(typed: Essay, listed: Bibliography) -> Paper {
  claim identical(result.bibliography, listed)

  // The paper prints each mention in the essay, in order, whether or not it's in an aside.
  claim prints_just(listed, pieces_of(result.paragraphs), mentions_in_blocks(typed.blocks))

  // The notes are numbered from 1, as they come.
  claim every at, note in notes_among(pieces_of(result.paragraphs)) { note.number == at + 1 }

  // In the footnote style, each citation is in a note, and is shortened by the notes that are
  // printed before it.
  claim if listed.style == :footnote { are_shortened_rightly(pieces_of(result.paragraphs)) }

  var setter = Typesetter { listed }, paragraphs = List<Paragraph>()
  for at, block in typed.blocks {
    // The paragraphs so far print the blocks so far, and the setter remembers just their notes.
    invariant prints_just(listed, pieces_of(paragraphs), mentions_in_blocks(typed.blocks[..at]))
    invariant remembers(listed.style, [], pieces_of(paragraphs), setter.notes.earlier)

    pieces = setter.paragraph(block.inlines)
    proof printed_in_turn(
      listed,
      pieces_of(paragraphs),
      mentions_in_blocks(typed.blocks[..at]),
      pieces,
      block.inlines.flat_map(it => mentions_in(it)),
    )
    paragraphs.push(Paragraph { kind: block.kind, pieces })
  }

  prove if listed.style == :footnote {
    notes_among(pieces_of(paragraphs)).map(it => cites_among(it.pieces)) == setter.notes.earlier
  }

  Paper { paragraphs, bibliography: setter.listed }
}

spec fn are_shortened_rightly(pieces: [Piece]) -> Bool {
  cited = notes_among(pieces).map(it => cites_among(it.pieces))
  (every piece in pieces { piece is not :citation(_) })
    and every at, note in cited { has_right_forms(note, cited[..at]) }
}

type Typesetter { listed: Bibliography, notes: Notes = Notes() }

fn Typesetter.paragraph(edit self, inlines: [Inline]) -> List<Piece> {
  proved require @notes.current.is_empty()
  claim @notes.current.is_empty()
  claim prints_just(@listed, result, inlines.flat_map(it => mentions_in(it)))
  claim remembers(@listed.style, old @notes.earlier, result, @notes.earlier)

  var pieces = List<Piece>()
  for at, part in inlines {
    invariant @notes.current.is_empty()
    invariant prints_just(@listed, pieces, inlines[..at].flat_map(it => mentions_in(it)))
    invariant remembers(@listed.style, old @notes.earlier, pieces, @notes.earlier)

    spec before = pieces
    match part {
      :words(_) if @listed.style == :footnote and only_separates_citations(inlines, at) => {}
      :words(span) => add_words(edit pieces, span)
      :aside(inside) => add_note(edit pieces, @aside(inside))
      :citation(citation) if @listed.style == :footnote => {
        name = subject(@listed, citation)
        if not name.is_empty() { pieces.push(:words(name)) }
        prove citations_among(pieces) == citations_among(before)
        add_note(edit pieces, @footnote(citation))
      }
      :citation(citation) => pieces.push(:citation(@citation(citation)))
    }

    prove cites_among(pieces).map(it => it.mention)
      == cites_among(before).map(it => it.mention) + mentions_in(part)
    prove every printed in citations_among(pieces) { is_faithful(@listed, printed) }
    if stranded_possessive(@listed, part) is some(ending) { add_words(edit pieces, ending) }
  }

  pieces
}

fn Typesetter.footnote(edit self, citation: Citation) -> Note {
  proved require @notes.current.is_empty() and @listed.style == :footnote
  claim @notes.current.is_empty()
  claim prints_just(@listed, result.pieces, citation.mentions)
  claim remembers(@listed.style, old @notes.earlier, [:note(result)], @notes.earlier)

  cites = @notes.cite(citation.mentions)
  words = punctuated(note_citation(@listed, cites, begins_sentence: true), ".")
  printed = Printed { place: none, words, cites }
  prove is_faithful(@listed, printed)
  prove citations_among([:citation(printed)]) == [printed]
  Note { number: @notes.end_note(), place: citation.place, pieces: [:citation(printed)] }
}

fn Typesetter.aside(edit self, inlines: [Inline]) -> Note {
  proved require @notes.current.is_empty()
  claim @notes.current.is_empty()
  claim prints_just(@listed, result.pieces, inlines.flat_map(it => mentions_in(it)))
  claim remembers(@listed.style, old @notes.earlier, [:note(result)], @notes.earlier)

  var pieces = List<Piece>()
  for part in inlines {
    invariant if @listed.style == :footnote { @notes.current == cites_among(pieces) }

    match part {
      :words(span) => add_words(edit pieces, span)
      :citation(citation) => pieces.push(:citation(@citation(citation)))
      :aside(_) => panic("an aside is never read inside another")
    }

    if stranded_possessive(@listed, part) is some(ending) { add_words(edit pieces, ending) }
  }

  Note { number: @notes.end_note(), place: none, pieces }
}

// Writes a citation where it stands. In the footnote style, that only happens inside an aside,
// whose sentence was written round a citation in parentheses.
fn Typesetter.citation(edit self, citation: Citation) -> Printed {
  claim result.cites.map(it => it.mention) == citation.mentions and is_faithful(@listed, result)
  claim @notes.earlier == old @notes.earlier
  claim if @listed.style == :footnote { @notes.current == old @notes.current + result.cites }

  cites = if @listed.style == :footnote {
    @notes.cite(citation.mentions)
  } else {
    citation.mentions.map(it => Cite { mention: it })
  }

  words = match @listed.style {
    :author_date => author_date_citation(@listed, citation)
    :numbered => numbered_citation(@listed, citation)
    :footnote => {
      note = note_citation(@listed, cites, begins_sentence: false)
      enclosed = joined(" ", [subject(@listed, citation), wrapped("(", note, ")")])
      prove shows(enclosed, note)
      prove every cite in cites { prints_in_note(@listed, enclosed, cite) }
      enclosed
    }
  }

  Printed { place: citation.place, words, cites }
}

// The words at `at` are the comma or the semicolon of "[@ng], [@ito]", or a space beside it.
// Emphasis may have cut those into several spans.
fn only_separates_citations(inlines: [Inline], at: Int) -> Bool {
  before = inlines[..at].find_last_where(it => it is not :words(_)) else return false
  size = inlines[before + 1..].find_where(it => it is not :words(_)) else return false
  if not is_bracketed(inlines[before]) or not is_bracketed(inlines[before + 1 + size]) {
    return false
  }

  between = inlines[before + 1..][..size].map(it => if it is :words(span) { span.text } else { "" })
  unicode.trim(between.join("")) is "," | ";"
}

fn is_bracketed(part: Inline) -> Bool { part is :citation(citation) and not citation.is_narrative }

// Punctuation that was typed just after a note goes before the note's number.
fn add_words(edit pieces: List<Piece>, span: Span) {
  claim citations_among(pieces) == citations_among(old pieces)
  claim cites_among(pieces) == cites_among(old pieces)
  claim notes_among(pieces) == notes_among(old pieces)
  claim every piece in pieces { piece is not :citation(_) or (old pieces).has(piece) }

  var rest = span.text[..]
  if pieces.last() is some(:note(_))
      and edit pieces.last_where(it => it is not :note(_) | :gap) is some(:words(words)) {
    rest = span.text.trim_start_chars(closing_marks)
    words = punctuated(words, span.text[..span.text.size - rest.size])
  }

  if not rest.is_empty() { pieces.push(:words([Span { ..span, text: rest }])) }
}

// A note's number sits right against the word before it.
fn add_note(edit pieces: List<Piece>, take note: Note) {
  claim citations_among(pieces) == citations_among(old pieces) + citations_among(note.pieces)
  claim cites_among(pieces) == cites_among(old pieces) + cites_among(note.pieces)
  claim notes_among(pieces) == notes_among(old pieces) + [note]
  claim every piece in pieces { piece is not :citation(_) or (old pieces).has(piece) }

  if edit pieces.last() is some(:words(words)) and edit words.last() is some(span) {
    span.text.truncate(span.text.trim_end().size)
    if plain(words).is_empty() { pieces.pop() }
  }

  if pieces.last() is some(:note(_)) { pieces.push(:gap) }
  pieces.push(:note(note))
}
