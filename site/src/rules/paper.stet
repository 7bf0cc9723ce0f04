// An essay as it will be read, with its citations written out in one style.
import ./bibliography { Bibliography }
import ./essay { BlockKind }
import ./rich { Rich }

pub data Paper { paragraphs: List<Paragraph>, bibliography: Bibliography }
pub data Paragraph { kind: BlockKind, pieces: List<Piece> }

pub type Piece =
  | words(Rich)
  // The place is that of the essay's Citation which these words stand for.
  | citation(place: Int, words: Rich)
  | note(Note)
  // This keeps notes 1 and 2 from reading as note 12.
  | gap

// A note has a place if it was made for a citation, and not written as an aside.
pub data Note { key number: Int, place: Int?, pieces: List<Piece> }

pub fn Paragraph.notes(self) -> List<Note> {
  @pieces.filter_map(it => if it is :note(note) { some(note) } else { none })
}

pub fn Paper.notes(self) -> List<Note> { @paragraphs.flat_map(it => it.notes()) }
