// Changes the essay's text field as typing would, so that the browser's own Undo covers it.
import browser
import ../desk
import ../rules/caret { moved_caret }
import ../rules/completion { Change, cite_at }
import ./workspace { show_essay }

pub const id: Literal = "essay"

var has_been_entered = false

pub fn note_entry() { @has_been_entered = true }

// Until the essay has had the caret, a citation goes at its end.
pub action cite(key: Text) {
  queue if running

  show_essay()
  await next_draw()
  caret = if @has_been_entered {
    String.slice(desk.text, 0, field().selection_end).size
  } else {
    desk.text.trim_end().size
  }

  apply(cite_at(desk.text, caret, desk.citations, key))
}

pub fn apply(change: Change) {
  text = copy desk.text
  after = "{text[..change.start]}{change.text}{text[change.end..]}"
  field().set_selection_range(text[..change.start].utf16_size(), text[..change.end].utf16_size())
  field().focus(prevent_scroll: true)
  if not document.exec_command(:insert_text, change.text) { desk.write(after) }
  Window.place_caret(id, after[..change.caret])
}

// A browser sends the caret to the end when a field is given new text, so this gives the field
// that text first, and puts the caret back.
pub fn catch_up() {
  if not @has_been_entered { return }
  shown = field().value
  if shown == desk.text { return }

  (start, end) = (field().selection_start, field().selection_end)
  field().value = desk.text
  field().set_selection_range(moved(shown, start), moved(shown, end))
}

// A field counts its positions in UTF-16.
fn moved(shown: Str, position: Int) -> Int {
  caret = moved_caret(shown, desk.text, String.slice(shown, 0, position).size)
  desk.text[..caret].utf16_size()
}

fn field() -> HTMLTextAreaElement {
  document.get_element_by_id(id)?.as<HTMLTextAreaElement>() else panic("the essay is always drawn")
}
