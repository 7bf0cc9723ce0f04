// The saved essays that couldn't be read, which are kept until the writer discards them.
import storage
import ./desk

// The slot leaves such a text in "project" until it next saves, and then moves it to
// "project.unread", or to "project.unread.2" and so on if that's taken.
fn keys() -> List<Text> {
  moved = Storage.keys(:unsent).filter(it => it.starts_with("project.unread"))
  if desk.is_unreadable { moved + ["project"] } else { moved }
}

pub var texts = List<Text>()

live other_tabs = storage.watch("project.unread", on.outside_change: look_again())

task follow_project {
  restart on desk.is_unreadable

  look_again()
}

fn look_again() {
  @texts.clear()
  for key in keys() { @texts.push_unique(Storage.get(:unsent, key) else continue) }
}

pub fn discard(text: Str) {
  for key in keys() {
    if Storage.get(:unsent, key) != text { continue }

    // If storage was too full to move the text, the page has changes that aren't saved yet.
    shown = copy desk.current
    _ = Storage.set(:unsent, key, none)
    if key == "project" { desk.open(shown) }
  }

  look_again()
}
