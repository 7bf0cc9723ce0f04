import test_tabs { BrowserTab, css, open_tab }
import ../few_books { open_two_books, rename }

with test_tabs

test "a key is completed from an author, and typing goes on through its bracket" {
  set_time_limit(120s)
  tab = open_tab("/")
  tab.type("Essay text", "Café 😀 [@bragg")
  expect tab.texts(css(".offer .key")) == ["@father", "@son"]
  tab.press("down")
  tab.press("enter")
  expect tab.value("Essay text") == "Café 😀 [@son]"
  expect tab.count(css(".offer")) == 0
  for key in [",", "4", "]", "."] { tab.press(key) }
  expect tab.texts(css(".paper p")) == ["Café 😀 (Bragg, 1913, p. 4)."]
}

test "a key is completed from words of a title, and Undo takes that back" {
  set_time_limit(120s)
  tab = open_tab("/")
  tab.type("Essay text", "As @dark lady")
  tab.click(css(".offer"))
  expect tab.texts(css(".paper p")) == ["As Maddox (2002)"]
  tab.press("ctrl+z")
  expect tab.value("Essay text") == "As @dark lady"
}

test "the list goes on Escape or when the caret moves, and says if nothing matches" {
  set_time_limit(120s)
  tab = open_tab("/")
  tab.type("Essay text", "@darwin")
  expect tab.is_visible("No source matches.")
  tab.type("Essay text", "@wat")
  expect tab.texts(css(".offer .key")) == ["@watson", "@genetical", "@helix"]
  tab.press(each("escape", "left", "home"))
  expect tab.count(css(".offer")) == 0 and tab.value("Essay text") == "@wat"
}

test "Cite puts a source at the caret, and a second joins the first" {
  set_time_limit(120s)
  tab = open_tab("/")
  tab.type("Essay text", "Voilà.")
  tab.press("left")
  tab.click("Cite sayre")
  tab.click("Cite cobb")
  tab.click("Cite cobb")
  expect tab.value("Essay text") == "Voilà [@sayre; @cobb]."
  expect tab.is_focused("Essay text")
}

test "citations are highlighted, and those with an unknown key are marked" {
  set_time_limit(120s)
  tab = open_tab("/")
  tab.type("Essay text", "É @son [3] and [@sun], [sic].")
  expect tab.texts(css("mark")) == ["@son [3]", "[@sun]"]
  expect tab.texts(css("mark.unknown")) == ["[@sun]"]
}

test "the preview follows the paragraph that's being written" {
  set_time_limit(120s)
  tab = open_tab("/")
  tab.resize(1200, 600)
  tab.type("Essay text", "")
  tab.paste("Essay text", "{"Filler.\n".repeat(40)}[@sayre]")
  expect 100.0 < tab.bounding_box(css(".citation")).y < 580.0
}

test "at the foot of the window, the list opens above the line and doesn't cover it" {
  set_time_limit(120s)
  tab = open_tab("/")
  tab.resize(1200, 600)
  tab.type("Essay text", "")
  tab.paste("Essay text", "{"\n".repeat(25)}@w")
  list = tab.bounding_box(css(".completions"))
  expect 0.0 <= list.y and list.y + list.height <= tab.bounding_box(css("mark")).y + 1.0
}

test "after a whole key and a colon, Enter begins a new line, and Tab changes nothing" {
  set_time_limit(120s)
  tab = open_tab("/")
  (key, ending) = each(("enter", "\n"), ("tab", ""))
  tab.type("Essay text", "In the words of @franklin:")
  tab.press(key)
  expect tab.value("Essay text") == "In the words of @franklin:{ending}"
  expect tab.texts(css(".paper p")) == ["In the words of Franklin and Gosling (1953):"]
}

test "a search may have a colon in it" {
  set_time_limit(120s)
  tab = open_tab("/")
  tab.type("Essay text", "So [@rosalind franklin: the")
  tab.press("enter")
  expect tab.value("Essay text") == "So [@maddox]"
}

// Writes an essay, goes back to where its bar is, and types there.
fn type_within(tab: BrowserTab, essay: Str, typed: Str) {
  tab.type("Essay text", essay.replace("|", ""))
  for _ in (essay.cut('|').1 else "").chars { tab.press("left") }
  for letter in typed.chars { tab.press("{letter}") }
}

test "completion inside a citation keeps the next word or page, but not the rest of the key" {
  set_time_limit(120s)
  tab = open_tab("/")
  type_within(tab, "So [@cobb; |but see @sayre].", "@madd")
  for key in ["enter", ";", "space"] { tab.press(key) }
  expect tab.texts(css(".paper p"))
    == ["So (Cobb & Comfort, 2023; Maddox, 2002; but see Sayre, 1975)."]

  type_within(tab, "So [|12].", "@madd")
  tab.click(css(".offer"))
  expect tab.texts(css(".paper p")) == ["So (Maddox, 2002, p. 12)."]

  type_within(tab, "So [@m|ddox].", "a")
  tab.press("enter")
  expect tab.value("Essay text") == "So [@maddox]."
}

test "completion keeps a page that the key happens to go on with" {
  set_time_limit(120s)
  tab = open_two_books("")
  rename(tab, "ng", "ng2020")
  type_within(tab, "So [|20].", "@ng")
  tab.press("enter")
  expect tab.texts(css(".paper p")) == ["So (Ng, 2020, p. 20)."]
}
