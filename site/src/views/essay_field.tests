import test_tabs { BrowserTab, css, open_tab, role }
import ../two_books { open_two_books, rename }

with test_tabs

// The bar stands for the caret.
fn open_at(typed: Str) -> BrowserTab {
  tab = open_two_books(typed.replace("|", ""))
  tab.resize(1440, 800)
  tab.press_in("Essay text", "ctrl+end")
  for _ in (typed.cut('|').1 else "").chars { tab.press("left") }
  tab
}

test "Cite goes to the caret after a change of key" {
  set_time_limit(120s)
  tab = open_at("One [@ng]. Two|. Three.")
  rename(tab, "ng", "tides")
  tab.click("Cite ito")
  expect tab.value("Essay text") == "One [@tides]. Two [@ito]. Three."
}

test "the caret and Undo outlast a change of layout" {
  set_time_limit(120s)
  tab = open_at("One [@ng]. Two|. Three.")
  tab.resize(720, 800)
  tab.click(role(:tab, "Sources"))
  tab.click("Cite ito")
  expect tab.value("Essay text") == "One [@ng]. Two [@ito]. Three."
  tab.resize(1440, 800)
  tab.press_in("Essay text", "ctrl+z")
  expect tab.value("Essay text") == "One [@ng]. Two. Three."
}
