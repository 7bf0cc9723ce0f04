// Sets an essay in a style and gives back its printed words, for the other tests.
import ./fixtures { books, library_of, marked }
import ./paper { Paper, Piece, Printed }
import ./parse { parse_essay }
import ./promises { finished_paper }
import ./rich { plain }
import ./source { Source }
import ./style { Style }

pub fn paper_of(chosen: Style, essay: Str, sources: [Source] = books) -> Paper {
  finished_paper(parse_essay(essay), chosen, library_of(sources))
}

// What stands where a note's number is: "^1", "^[Its words.]" or "Its words.".
pub type NoteShown = number | words_in_brackets | words

// A caret shows what the page raises. So the comma between two notes is "^,", and can't be taken
// for one of the writer's.
pub fn printed(pieces: [Piece], notes: NoteShown = :number, is_marked: Bool = false) -> Text {
  pieces
    .map(it => match it {
      :words(spans) | :citation(Printed { words: spans, .. }) => if is_marked {
        marked(spans)
      } else {
        plain(spans)
      }
      :note(note) => match notes {
        :number => "^{note.number}"
        :words_in_brackets => "^[{printed(note.pieces, is_marked: is_marked)}]"
        :words => printed(note.pieces, is_marked: is_marked)
      }
      :gap => "^,"
    })
    .join("")
}

// The essay's first paragraph.
pub fn body(chosen: Style, essay: Str) -> Text {
  printed(paper_of(chosen, essay).paragraphs[0].pieces)
}

pub fn author_date(essay: Str) -> Text { body(:author_date, essay) }

pub fn footnotes(essay: Str) -> List<Text> {
  paper_of(:footnote, essay).notes().map(it => printed(it.pieces))
}

// A citation in the author-date and numbered styles, and then its note.
pub fn in_each_style(essay: Str) -> List<Text> {
  [author_date(essay), body(:numbered, essay), footnotes(essay)[0]]
}
