// The essay as it will be read.
import ../desk
import ../rules/paper { Note, Paragraph, Piece }
import ./references { References }
import ./words { Words }

pub view Preview() {
  <section class="column preview">
    <header><h2>"Preview"</h2><small>"Modeled on {desk.chosen_style.model}"</small></header>
    <div class="scroller">
      <article class="paper">
        for at, paragraph in desk.paper.paragraphs key at { <Block paragraph={paragraph}/> }
        if desk.paper.paragraphs.is_empty() {
          <p class="blank">"Your essay will appear here, with its citations and bibliography."</p>
        }
        <References/>
      </article>
    </div>
  </section>
}

// A screen has no foot of the page, so each paragraph's notes follow it.
view Block(paragraph: Paragraph) {
  live notes = paragraph.notes()

  match paragraph.kind {
    :title => <h2><Pieces pieces={paragraph.pieces}/></h2>
    :heading => <h3><Pieces pieces={paragraph.pieces}/></h3>
    :subheading => <h4><Pieces pieces={paragraph.pieces}/></h4>
    :paragraph => <p><Pieces pieces={paragraph.pieces}/></p>
    :quotation => <blockquote><Pieces pieces={paragraph.pieces}/></blockquote>
  }
  if not @notes.is_empty() {
    <ol class="notes" start={@notes[0].number}>
      for note in @notes { <li><Pieces pieces={note.pieces}/></li> }
    </ol>
  }
}

view Pieces(pieces: [Piece]) {
  for at, piece in pieces key at {
    match piece {
      :words(spans) => <Words spans={spans}/>
      :citation(_, spans) => <span class="citation"><Words spans={spans}/></span>
      :note(note) => <sup class="citation">"{note.number}"</sup>
      :gap => <sup>","</sup>
    }
  }
}
