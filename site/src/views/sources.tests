import test_tabs { css, open_tab }

with test_tabs

test "the list says how often each source is cited, and can be searched" {
  set_time_limit(120s)
  tab = open_tab("/")
  expect tab.texts(css(".tally")) == ["9 of 10 cited"]
  tab.type("Find a source", "rosalind")
  expect tab.texts(css(".summary .key")) == ["@cobb", "@franklin", "@maddox", "@sayre"]
  expect tab.texts(css(".use")) == ["cited 1×", "cited 2×", "cited 2×", "not cited"]
  expect tab.texts(css(".summary .flaw")) == ["no publisher"]
  tab.type("Find a source", "darwin")
  expect tab.is_visible("No source matches that.")
}

test "a new source gets a key, and keeps only the details of its kind" {
  set_time_limit(120s)
  tab = open_tab("/")
  tab.type("Essay text", "[@ng2020]")
  tab.click("Footnotes")
  tab.click("Add a source")
  tab.type("Family name 1", "Ng")
  tab.type("Given names 1", "Al")
  tab.click("Add an author")
  expect tab.is_focused("Family name 2")
  tab.type("Family name 2", "Mistake")
  tab.click("Add an author")
  tab.type("Given names 3", "Plato")
  tab.click("Remove author 2")
  tab.click("Add an author")
  tab.click("Article")
  tab.type("Title", "Tides")
  tab.type("Pages", "1-9")
  tab.click("Book")
  tab.type("Publisher", "Faber")
  tab.type("Year", "2020")
  tab.click("Save source")
  expect tab.texts(css(".notes li")) == ["Al Ng and Plato, Tides (Faber, 2020)."]
}

test "the form explains each mistake, and keeps what was typed" {
  set_time_limit(120s)
  tab = open_tab("/")
  tab.click("Add a source")
  tab.click("Save source")
  expect tab.is_visible("Give an author or a title. The rest can wait.")
  tab.type("Title", "Tides")
  tab.type("Key to cite it by", "two words")
  tab.click("Save source")
  expect tab.is_visible("A key can have letters and digits, but no spaces or accents.")
  tab.type("Key to cite it by", "@watson")
  tab.click("Save source")
  expect tab.is_visible("Another source has that key.")

  tab.press("escape")
  tab.click("Keep editing")
  expect tab.value("Title") == "Tides"
  tab.press("escape")
  tab.click("Discard")
  expect tab.count(css("dialog")) == 0 and tab.texts(css(".tally")) == ["9 of 10 cited"]
}

test "changing a key changes it in the essay" {
  set_time_limit(120s)
  tab = open_tab("/")
  tab.type("Essay text", "@son and [@son, 3]")
  tab.click("Edit son")
  tab.type("Key to cite it by", "bragg")
  tab.click("Save source")
  expect tab.value("Essay text") == "@bragg and [@bragg, 3]"
  expect tab.texts(css(".paper p")) == ["Bragg (1913) and (Bragg, 1913, p. 3)"]
}

test "deleting a namesake drops the other's initials, and can be undone" {
  set_time_limit(120s)
  tab = open_tab("/")
  tab.type("Essay text", "[@father; @son]")
  tab.click("Edit son")
  tab.click("Delete")
  expect tab.texts(css(".paper p")) == ["(Bragg, 1913; @son)"]
  tab.click("Undo")
  expect tab.texts(css(".paper p")) == ["(W. H. Bragg, 1913; W. L. Bragg, 1913)"]
}
