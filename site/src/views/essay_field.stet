// Changes the essay's text field as typing would, so that the browser's own Undo covers it.
import browser
import ../desk
import ../rules/completion { Change, cite_at }
import ./workspace { show_essay }

pub const id: Literal = "essay"

var has_been_entered = false

pub fn note_entry() { @has_been_entered = true }

// Until the essay has had the caret, a citation goes at its end.
pub action cite(key: Text) {
  queue if running

  show_essay()
  await next_draw()
  caret = if @has_been_entered {
    String.slice(desk.text, 0, field().selection_end).size
  } else {
    desk.text.trim_end().size
  }

  apply(cite_at(desk.text, caret, desk.citations, key))
}

pub fn apply(change: Change) {
  text = copy desk.text
  after = "{text[..change.start]}{change.text}{text[change.end..]}"
  field().set_selection_range(text[..change.start].utf16_size(), text[..change.end].utf16_size())
  field().focus(prevent_scroll: true)
  if not document.exec_command(:insert_text, change.text) { desk.write(after) }
  Window.place_caret(id, after[..change.caret])
}

fn field() -> HTMLTextAreaElement {
  document.get_element_by_id(id)?.as<HTMLTextAreaElement>() else panic("the essay is always drawn")
}
