// The essay's text, with its keys highlighted and a list that completes them.
import widgets/combobox
import ../desk
import ../rules/citable { Citable }
import ../rules/completion { Ahead, complete, query_at, steps_over_bracket }
import ../rules/search { byline, search, which_book }
import ../rules/source { Source }
import ./essay_field
import ./file_menu { start_afresh }
import ./help { Help }
import ./preview { follow_caret }
import ./tour
import ./words { Words }

const most_offers = 8

pub view Editor() {
  <section class="column editor">
    <header>
      <h2>"Essay"</h2><small>"Type " <kbd>"[@"</kbd> " to cite a source"</small>
      if desk.is_sample {
        <button class="small" on.click={start_afresh()}>"Start your own"</button>
      }
      <Help/>
    </header>
    <div class="scroller">
      <div class="layers">
        <Highlights/>
        <Field/>
      </div>
    </div>
  </section>
}

// A text field can't color its own words, so this copy lies behind it and wraps in the same way.
view Highlights() {
  <div class="layer" aria-hidden="true">
    for citation in desk.citations key citation.place {
      previous_end = desk.citations.get(citation.place - 1)?.end else 0
      {desk.text[previous_end..citation.start]}
      <mark
        id="typed-{citation.place}"
        class.visited={tour.current_place == citation.place}
        class.unknown={citation.mentions.any(it => not desk.shelf.has(it.key))}
      >
        {desk.text[citation.start..citation.end]}
      </mark>
    }
    "{desk.text[(desk.citations.last()?.end else 0)..]}\n"
  </div>
}

view Field() {
  var caret = 0
  var ahead = Ahead {}
  live query = query_at(desk.text, @caret, desk.shelf)
  live offers = if @query is some(query) {
    search(desk.shelf.sources, query.words).first_items(most_offers).list()
  } else {
    []
  }

  live list = combobox.choices(@offers, mode: :in_text, on.pick: pick(value))

  // A task runs before the field is drawn again.
  task keep_caret {
    restart on desk.text

    essay_field.catch_up()
  }

  fn write(text: Str, new_caret: Int) {
    @ahead = @ahead.after_edit(desk.text, text.size - new_caret)
    desk.write(text)
    @caret = new_caret
    @list.start_over()
    tour.end()
    follow_caret(new_caret)
  }

  fn pick(chosen: Source) {
    essay_field.apply(complete(desk.text, @query else return, @ahead, chosen.key))
    @list.close()
  }

  fn press(key: KeyEvent) {
    if @list.press(key) { return }
    (start, end) = key.selection else return
    if key.key == "]" and start == end and steps_over_bracket(desk.text, end) {
      key.prevent_default()
      @list.close()
      Window.place_caret(essay_field.id, desk.text[..end + 1])
    }
  }

  // A second copy finds where the @ is on the screen, for the list to hang from.
  if @query is some(query) {
    <div class="layer ruler" aria-hidden="true">
      {desk.text[..query.start - 1]} <span id="at-sign">"@"</span> {
        desk.text[query.start..].cut('\n').0
      }
    </div>
  }
  <textarea
    id={essay_field.id}
    class="layer"
    aria-label="Essay text"
    placeholder="Write or paste your essay here."
    aria-autocomplete="list"
    aria-controls={@list.id}
    aria-activedescendant={@list.active_id}
    value={desk.text}
    on.input={write(value, event.selection?.1 else 0)}
    on.keydown={press(event)}
    on.focus={essay_field.note_entry()}
    on.pointerdown={@list.close()}
    on.blur={@list.close()}
  ></textarea>
  <combobox.Listbox
    list={@list}
    anchor={:element("#at-sign")}
    popup_label="Matching sources"
    popup_class="completions"
    no_options={
      if @query is some(query) and not query.words.has(' ') { "No source matches." } else { "" }
    }
  >
    view row(offered) { <Offer offered={offered}/> }
  </combobox.Listbox>
}

view Offer(offered: Source) {
  <div class="offer">
    <strong>{byline(offered)}</strong>
    <small class="key">"@{offered.key}"</small>
    <span><Words spans={Citable { source: offered }.title()}/></span>
    if not which_book(offered).is_empty() { <div class="which-book">{which_book(offered)}</div> }
  </div>
}
