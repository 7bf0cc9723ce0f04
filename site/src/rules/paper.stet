// An essay as it will be read, with its citations written out in one style.
import ./bibliography { Bibliography }
import ./essay { BlockKind }
import ./ibid { Cite }
import ./rich { Rich }

pub data Paper { paragraphs: List<Paragraph>, bibliography: Bibliography }
pub data Paragraph { kind: BlockKind, pieces: List<Piece> }

pub type Piece =
  | words(Rich)
  | citation(Printed)
  | note(Note)
  // This keeps notes 1 and 2 from reading as note 12.
  | gap

// A citation's words, and what they cite. The place is that of the essay's Citation which they
// stand for. It's none if they're a whole footnote, since the note has it.
pub data Printed { place: Int?, words: Rich, cites: List<Cite> }

// A note has a place if it was made for a citation, and not written as an aside.
pub data Note { key number: Int, place: Int?, pieces: List<Piece> }

pub spec fn citations_in(piece: Piece) -> [Printed] {
  match piece {
    :citation(printed) => [printed]
    :note(note) => note.pieces.flat_map(it => citations_in(it))
    :words(_) | :gap => []
  }
}

// These are in reading order, and include those in notes.
pub spec fn citations_among(pieces: [Piece]) -> [Printed] {
  pieces.flat_map(it => citations_in(it))
}

pub spec fn cites_among(pieces: [Piece]) -> [Cite] {
  citations_among(pieces).flat_map(it => it.cites)
}

pub spec fn notes_among(pieces: [Piece]) -> [Note] {
  pieces.flat_map(it => if it is :note(note) { [note] } else { [] })
}

pub spec fn pieces_of(paragraphs: [Paragraph]) -> [Piece] { paragraphs.flat_map(it => it.pieces) }

pub fn Paragraph.notes(self) -> List<Note> {
  claim result == notes_among(@pieces)

  @pieces.filter_map(it => if it is :note(note) { some(note) } else { none })
}

pub fn Paper.notes(self) -> List<Note> {
  claim result == notes_among(pieces_of(@paragraphs))

  @paragraphs.flat_map(it => it.notes())
}
