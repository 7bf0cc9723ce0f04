// The dialog in which a source is added or edited.
import icons { Icon }
import widgets/dialog
import ../desk
import ../rules/draft { Draft, Mistake, draft_of }
import ../rules/source { Author, Detail, Kind, Source, is_needed }

data Request { start: Draft, focus: Detail }

var request: Request? = none

pub fn add_source(start: Draft = Draft {}) { @request = Request { start, focus: :authors } }

pub fn edit_source(key: Str, focus: Detail = :authors) {
  @request = Request { start: draft_of(desk.shelf.get(key) else return), focus }
}

pub view SourceDialog() {
  if @request is some(request) {
    <SourceForm start={request.start} focus={request.focus}/>
  }
}

view SourceForm(start: Draft, focus: Detail) {
  var typed = start
  var mistake: Mistake? = none
  live heading = if start.replaced is none { "New source" } else { "Edit source" }

  fn refuse(found: Mistake) {
    @mistake = found
    Window.scroll_into_view("mistake")
  }

  fn save() {
    desk.save_form(@typed) catch found { return refuse(found) }
    @request = none
  }

  // Escape is easily pressed by accident, so it asks before anything is lost.
  action escape() {
    skip if running

    if @typed == start
        or await dialog.confirm(
          "Discard what you’ve typed?",
          accept: "Discard",
          decline: "Keep editing",
        ) {
      @request = none
    }
  }

  fn delete(opened: Source) {
    if desk.shelf.still_here(opened) is none { return refuse(:gone) }
    desk.delete_source(opened.key)
    @request = none
  }

  <dialog.AlertDialog class="source-dialog" aria-label={@heading} on.close={escape()}>
    <form autocomplete="off" on.submit={save()} on.input={@mistake = none}>
      <header>
        <h2>{@heading}</h2>
        <div class="segmented" role="group" aria-label="Kind of source">
          for kind in Kind.all {
            <button type="button" aria-pressed={kind == @typed.kind} on.click={@typed.kind = kind}>
              {kind.label}
            </button>
          }
        </div>
      </header>
      <AuthorFields authors={edit @typed.authors} has_focus={focus == :authors}/>
      for detail in @typed.kind.details() {
        <label class.short={detail is :year | :volume | :issue | :pages}>
          <span>
            {detail.label} if not is_needed(@typed.kind, detail) { <small>" (optional)"</small> }
          </span>
          <input
            autofocus={detail == focus}
            placeholder={hint(detail)}
            value={@typed.get(detail)}
            on.input={@typed.details[detail] = value}
          />
        </label>
      }
      <label>
        "Key to cite it by"
        <input
          spellcheck="false"
          autocapitalize="none"
          placeholder={@typed.default_key(desk.shelf)}
          value={edit @typed.key}
        />
      </label>
      <footer>
        if @mistake is some(mistake) {
          <p id="mistake" class="alert danger" role="alert">{mistake.advice}</p>
        }
        if start.replaced is some(opened) {
          <button type="button" class="ghost danger delete" on.click={delete(opened)}>
            "Delete"
          </button>
        }
        <button type="button" on.click={@request = none}>"Cancel"</button>
        <button class="primary">"Save source"</button>
      </footer>
    </form>
  </dialog.AlertDialog>
}

table hint(detail: Detail) -> Str {
  :pages => "12-34"
  :link  => "A web address or a DOI"
  else   => ""
}

view AuthorFields(edit authors: List<Author>, has_focus: Bool) {
  fn add_author() {
    @authors.push(Author { family: "" })
    Window.focus("family-{@authors.size - 1}")
  }

  <div class="authors" role="group" aria-label="Authors" tabindex="-1">
    <span>"Authors"</span>
    for at, _ in @authors key at {
      <div class="author">
        <input
          id="family-{at}"
          aria-label="Family name {at + 1}"
          placeholder="Family name, or organization"
          autofocus={has_focus and at == 0}
          value={edit @authors[at].family}
        />
        <input
          aria-label="Given names {at + 1}"
          placeholder="Given names"
          value={edit @authors[at].given}
        />
        if @authors.size > 1 {
          <button
            type="button"
            class="ghost icon"
            aria-label="Remove author {at + 1}"
            on.click={@authors.remove(at)}
          >
            <Icon name={icons.x}/>
          </button>
        }
      </div>
    }
    <button type="button" class="link" on.click={add_author()}>"Add an author"</button>
  </div>
}
