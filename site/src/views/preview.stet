// The essay as it will be read.
import ../desk
import ../rules/paper { Note, Paragraph, Piece }
import ./checklist { Checklist }
import ./references { References }
import ./tour { TourBar }
import ./words { FixableWords }

// Keeps the paragraph that's being written in sight.
pub fn follow_caret(caret: Int) {
  if desk.essay.block_at(caret) is some(at) { Window.scroll_into_view("block-{at}") }
}

pub view Preview() {
  <section class="column preview">
    <header>
      <h2>"Preview"</h2><small>"Modeled on {desk.chosen_style.model}"</small><Checklist/>
    </header>
    <div class="scroller">
      <article class="paper">
        for at, paragraph in desk.paper.paragraphs key at {
          <div id="block-{at}" class="block"><Block paragraph={paragraph}/></div>
        }
        if desk.paper.paragraphs.is_empty() {
          <p class="blank">"Your essay will appear here, with its citations and bibliography."</p>
        }
        <References/>
      </article>
    </div>
    <TourBar/>
  </section>
}

// A screen has no foot of the page, so each paragraph's notes follow it.
view Block(paragraph: Paragraph) {
  live notes = paragraph.notes()

  match paragraph.kind {
    :title => <h2><Pieces pieces={paragraph.pieces}/></h2>
    :heading => <h3><Pieces pieces={paragraph.pieces}/></h3>
    :subheading => <h4><Pieces pieces={paragraph.pieces}/></h4>
    :paragraph => <p><Pieces pieces={paragraph.pieces}/></p>
    :quotation => <blockquote><Pieces pieces={paragraph.pieces}/></blockquote>
  }
  if not @notes.is_empty() {
    <ol class="notes" start={@notes[0].number}>
      for note in @notes {
        <li class.toured={note.place is some(place) and tour.places.has(place)}>
          <Pieces pieces={note.pieces}/>
        </li>
      }
    </ol>
  }
}

view Pieces(pieces: [Piece]) {
  for at, piece in pieces key at {
    match piece {
      :words(spans) => <FixableWords spans={spans}/>
      :citation(printed) => if printed.place is some(place) {
        <Place place={place}><FixableWords spans={printed.words}/></Place>
      } else {
        <FixableWords spans={printed.words}/>
      }
      :note(note) => if note.place is some(place) {
        <sup><Place place={place}>"{note.number}"</Place></sup>
      } else {
        <sup>"{note.number}"</sup>
      }
      :gap => <sup>","</sup>
    }
  }
}

view Place(place: Int, children: view()) {
  <span
    id="place-{place}"
    class="citation"
    class.toured={tour.places.has(place)}
    class.visited={tour.current_place == place}
  >
    children()
  </span>
}
