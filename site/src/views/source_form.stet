// The dialog in which a source is added or edited.
import icons { Icon }
import widgets/dialog
import ../desk
import ../rules/draft { Draft, Mistake, draft_of }
import ../rules/source { Author, Detail, Kind, Source, is_needed }

data Request { start: Draft, focus: Detail }

var request: Request? = none

pub fn add_source(start: Draft = Draft {}) { @request = Request { start, focus: :authors } }

pub fn edit_source(key: Str, focus: Detail = :authors) {
  @request = Request { start: draft_of(desk.shelf.get(key) else return), focus }
}

pub view SourceDialog() {
  if @request is some(request) {
    <SourceForm start={request.start} focus={request.focus}/>
  }
}

view SourceForm(start: Draft, focus: Detail) {
  var typed = start
  var mistake: Mistake? = none

  // Once they're shown they stay, so that clearing the last doesn't take its field away.
  var shows_book_details = start.has_book_details()
  live heading = if start.replaced is none { "New source" } else { "Edit source" }

  // An article's volume becomes the book's.
  fn choose_kind(kind: Kind) {
    @typed.kind = kind
    if kind.has_book() and @typed.has_book_details() { @shows_book_details = true }
  }

  fn show_book_details() {
    @shows_book_details = true
    Window.focus("family-editor-0")
  }

  fn refuse(found: Mistake) {
    @mistake = found
    Window.scroll_into_view("mistake")
  }

  fn save() {
    desk.save_form(@typed) catch found { return refuse(found) }
    @request = none
  }

  // Escape is easily pressed by accident, so it asks before anything is lost.
  action escape() {
    skip if running

    if @typed == start
        or await dialog.confirm(
          "Discard what you’ve typed?",
          accept: "Discard",
          decline: "Keep editing",
        ) {
      @request = none
    }
  }

  fn delete(opened: Source) {
    if desk.shelf.still_here(opened) is none { return refuse(:gone) }
    desk.delete_source(opened.key)
    @request = none
  }

  <dialog.AlertDialog class="source-dialog" aria-label={@heading} on.close={escape()}>
    <form autocomplete="off" on.submit={save()} on.input={@mistake = none}>
      <header>
        <h2>{@heading}</h2>
        <div class="segmented" role="group" aria-label="Kind of source">
          for kind in Kind.all {
            <button type="button" aria-pressed={kind == @typed.kind} on.click={choose_kind(kind)}>
              {kind.label}
            </button>
          }
        </div>
      </header>
      <NameFields role={:author} names={edit @typed.authors} has_focus={focus == :authors}/>
      for detail in @typed.kind.main_details() {
        <DetailField typed={edit @typed} detail={detail} has_focus={detail == focus}/>
      }
      if @typed.kind.has_book() {
        if @shows_book_details {
          <BookFields typed={edit @typed} has_line={not start.as_typed(:editors).is_blank()}/>
        } else {
          <button type="button" class="link more" on.click={show_book_details()}>
            "Add an editor, translator, edition, volume or original year"
          </button>
        }
      }
      <label>
        "Key to cite it by"
        <input
          spellcheck="false"
          autocapitalize="none"
          placeholder={@typed.default_key(desk.shelf)}
          value={edit @typed.key}
        />
      </label>
      <footer>
        if @mistake is some(mistake) {
          <p id="mistake" class="alert danger" role="alert">{mistake.advice}</p>
        }
        if start.replaced is some(opened) {
          <button type="button" class="ghost danger delete" on.click={delete(opened)}>
            "Delete"
          </button>
        }
        <button type="button" on.click={@request = none}>"Cancel"</button>
        <button class="primary">"Save source"</button>
      </footer>
    </form>
  </dialog.AlertDialog>
}

view BookFields(edit typed: Draft, has_line: Bool) {
  if has_line {
    <label>
      "Editors, as one line"
      <input value={@typed.as_typed(:editors)} on.input={@typed.details[:editors] = value}/>
    </label>
    <small class="muted">"Any editors that you name below will replace this line."</small>
  }
  <NameFields role={:editor} names={edit @typed.editors}/>
  <NameFields role={:translator} names={edit @typed.translators}/>
  for detail in [Detail.edition, :volume, :original_year] {
    <DetailField typed={edit @typed} detail={detail}/>
  }
}

view DetailField(edit typed: Draft, detail: Detail, has_focus: Bool = false) {
  <label class.short={detail is :year | :volume | :issue | :pages | :edition | :original_year}>
    <span>
      {detail.label} if not is_needed(@typed.kind, detail) { <small>" (optional)"</small> }
    </span>
    <input
      autofocus={has_focus}
      placeholder={hint(detail)}
      value={@typed.as_typed(detail)}
      on.input={@typed.details[detail] = value}
    />
  </label>
}

table hint(detail: Detail) -> Str {
  :pages   => "12-34"
  :link    => "A web address or a DOI"
  :edition => "2, or Revised"
  else     => ""
}

table Role   | heading: Str  | family: Str                | given: Str                 | add: Str {
  author     | "Authors"     | "Family name"              | "Given names"              | "Add an author"
  editor     | "Editors"     | "Editor’s family name"     | "Editor’s given names"     | "Add an editor"
  translator | "Translators" | "Translator’s family name" | "Translator’s given names" | "Add a translator"
}

view NameFields(role: Role, edit names: List<Author>, has_focus: Bool = false) {
  fn add_name() {
    @names.push(Author { family: "" })
    Window.focus("family-{role.name}-{@names.size - 1}")
  }

  <div class="names" role="group" aria-label={role.heading} tabindex="-1">
    <span>
      {role.heading} if role != :author { <small>" (optional)"</small> }
    </span>
    for at, _ in @names key at {
      <div class="name">
        <input
          id="family-{role.name}-{at}"
          aria-label="{role.family} {at + 1}"
          placeholder="Family name, or organization"
          autofocus={has_focus and at == 0}
          value={edit @names[at].family}
        />
        <input
          aria-label="{role.given} {at + 1}"
          placeholder="Given names"
          value={edit @names[at].given}
        />
        if @names.size > 1 {
          <button
            type="button"
            class="ghost icon"
            aria-label="Remove {role.name} {at + 1}"
            on.click={@names.remove(at)}
          >
            <Icon name={icons.x}/>
          </button>
        }
      </div>
    }
    <button type="button" class="link" on.click={add_name()}>{role.add}</button>
  </div>
}
