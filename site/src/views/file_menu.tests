import test_tabs { css, open_tab }

with test_tabs

test "the Word file is named after the essay, and is in the chosen style" {
  set_time_limit(120s)
  tab = open_tab("/")
  tab.click("Footnotes")
  tab.click("Download for Word")
  expect tab.downloads().map(it => it.name) == ["Who Saw the Double Helix.docx"]
  expect tab.downloads()[0].body.contains("Ibid.")
  expect tab.is_visible("Downloaded, with 1 thing still to check.")
}

test "a copy has the essay, its notes and its bibliography" {
  set_time_limit(120s)
  tab = open_tab("/")
  tab.type("Essay text", "So [@sayre, 3].")
  tab.click("Footnotes")
  tab.click("More")
  tab.click("Copy the essay")
  listed = "Bibliography\n\nSayre, Anne. Rosalind Franklin and DNA. W. W. Norton, 1975."
  note = "1. Anne Sayre, Rosalind Franklin and DNA (W. W. Norton, 1975), 3."
  expect tab.copied() == "So.¹\n\nNotes\n\n{note}\n\n{listed}"
  tab.click("More")
  tab.click("Copy the bibliography")
  expect tab.copied() == listed
}

test "only the untouched sample is replaced without asking" {
  set_time_limit(120s)
  tab = open_tab("/")
  tab.click("Start your own")
  expect tab.value("Essay text") == "" and tab.texts(css(".tally")) == ["0 of 0 cited"]
  tab.type("Essay text", "Mine.")
  tab.click("More")
  tab.click("Open the sample essay")
  tab.click("Cancel")
  expect tab.value("Essay text") == "Mine."
}

test "a backup brings everything back, and another file changes nothing" {
  set_time_limit(120s)
  tab = open_tab("/")
  tab.type("Essay text", "Mine [@sayre].")
  tab.click("Numbered")
  tab.click("More")
  tab.click("Save a backup")
  tab.click("Footnotes")
  tab.click("More")
  tab.click("Start a new essay")
  tab.click("Replace")

  tab.add_file("mine.json", "application/json", tab.downloads()[0].body)
  tab.type("Backup file", "mine.json")
  tab.add_file("other.json", "application/json", `{"essay": 3}`)
  tab.type("Backup file", "other.json")
  expect tab.is_visible("That file isn’t a backup from this page.")
  expect tab.texts(css(".paper p")) == ["Mine [1]."]
}
