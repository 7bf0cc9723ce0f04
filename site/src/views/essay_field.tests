import test_tabs { BrowserTab, css, open_tab, role }
import ../few_books { open_two_books, rename }
import ../import_steps { paste_entries }

with test_tabs

// The bar stands for the caret.
fn open_at(typed: Str) -> BrowserTab {
  tab = open_two_books(typed.replace("|", ""))
  tab.resize(1440, 800)
  tab.press_in("Essay text", "ctrl+end")
  for _ in (typed.cut('|').1 else "").chars { tab.press("left") }
  tab
}

test "Cite goes to the caret after a change of key" {
  set_time_limit(120s)
  tab = open_at("One [@ng]. Two|. Three.")
  rename(tab, "ng", "tides")
  tab.click("Cite ito")
  expect tab.value("Essay text") == "One [@tides]. Two [@ito]. Three."
}

test "the caret and Undo outlast a change of layout" {
  set_time_limit(120s)
  tab = open_at("One [@ng]. Two|. Three.")
  tab.resize(720, 800)
  tab.click(role(:tab, "Sources"))
  tab.click("Cite ito")
  expect tab.value("Essay text") == "One [@ng]. Two [@ito]. Three."
  tab.resize(1440, 800)
  tab.press_in("Essay text", "ctrl+z")
  expect tab.value("Essay text") == "One [@ng]. Two. Three."
}

// What happens between placing the caret and using it, and what that replaces in the essay.
table Interruption             | before: Str | after: Str {
  longer_key                   | "@ng"       | "@ng-tides"
  shorter_key                  | "@ng"       | "@n"
  key_in_another_tab           | "@ng"       | "@tides"
  earlier_words_in_another_tab | "Café"      | "The café"
  later_words_in_another_tab   | "End."      | "End. So."
  narrowed                     | "@ng"       | "@ng"
  narrowed_and_widened         | "@ng"       | "@ng"
}

fn Interruption.happen(self, tab: BrowserTab) {
  match self {
    :longer_key | :shorter_key => rename(tab, "ng", @after[1..])
    :key_in_another_tab => rename(open_tab("/"), "ng", @after[1..])
    :earlier_words_in_another_tab | :later_words_in_another_tab =>
      open_tab("/").type("Essay text", tab.value("Essay text").replace(@before, @after))
    :narrowed | :narrowed_and_widened => {
      tab.resize(720, 800)
      tab.click(role(:tab, "Sources"))
      if self == :narrowed_and_widened { tab.resize(1440, 800) }
    }
  }
}

test "whatever comes between, Cite goes between the words where the caret was left" {
  set_time_limit(120s)
  interruption = each(Interruption.all)
  typed = "Café 🌊 @ng [@ng] says| so [@ng]. End."
  tab = open_at(typed)
  interruption.happen(tab)
  tab.click("Cite ito")
  expect tab.value("Essay text")
    == typed.replace(interruption.before, interruption.after).replace("|", " [@ito]")
}

test "nothing that's typed or open is lost or put out of reach by a change of layout" {
  set_time_limit(120s)
  tab = open_at("One|.")
  tab.press("s")
  tab.resize(720, 800)
  expect tab.is_focused("Essay text") and tab.value("Essay text") == "Ones."
  tab.press("ctrl+z")
  expect tab.value("Essay text") == "One."

  tab.resize(1440, 800)
  tab.type("Find a source", "salt")
  entry = `@book{ng, title=Dunes}`
  paste_entries(tab, [entry])
  tab.resize(720, 800)
  expect tab.is_visible("BibTeX") and tab.value("BibTeX") == entry
  tab.click("Add 1 source")
  expect tab.is_visible(css(".report")) and tab.value("Find a source") == "salt"
}

test "a pane that was shut still fills its tab, and the panes aren't a tab's panel" {
  set_time_limit(120s)
  tab = open_at("|")
  expect tab.count(css("[role=tabpanel]")) == 0
  tab.press_in(css("[role=separator]:nth-child(2)"), "enter")
  expect not tab.is_visible("Cite ito")
  tab.resize(720, 800)
  tab.click(role(:tab, "Sources"))
  expect tab.is_visible("Cite ito") and not tab.is_visible("Essay text")
  expect tab.count(role(:tabpanel, "Sources")) == 1
  expect tab.bounding_box(css(".tools")).width == 720.0
}

test "after a change of key, typing goes on at the caret, and Undo doesn't garble the essay" {
  set_time_limit(120s)
  tab = open_at("[@ng] On|.")
  tab.press("e")
  rename(tab, "ng", "tides")
  tab.press_in("Essay text", "s")
  expect tab.value("Essay text") == "[@tides] Ones."
  for _ in 0..4 {
    tab.press_in("Essay text", "ctrl+z")
    expect tab.value("Essay text") == "[@tides] One."
  }
}
