// Opens the page on a project that has just a few books, for the other tests.
import json
import test_tabs { BrowserTab, open_tab }
import ./rules/fixtures { books, library_of }
import ./rules/project { Project }

// The books are as the form saves them, with an empty link.
pub fn open_books(essay: Str, keys: [Str]) -> BrowserTab {
  var saved = books.filter(it => keys.has(it.key))
  for edit listed in saved { listed.details[:link] = "" }
  tab = open_tab("/")
  tab.store(:unsent, "project", json.encode(Project { essay, library: library_of(saved) }))
  tab.reload()
  tab
}

pub fn open_two_books(essay: Str) -> BrowserTab { open_books(essay, ["ng", "ito"]) }

pub fn saved_in(tab: BrowserTab) -> Project {
  json.decode<Project>(tab.stored(:unsent, "project") else "")
}

// Opens a source's form, changes one of its fields and saves it.
pub fn correct(tab: BrowserTab, key: Str, label: Str, typed: Str) {
  tab.click("Edit {key}")
  tab.type(label, typed)
  tab.click("Save source")
}

pub fn rename(tab: BrowserTab, key: Str, new_key: Str) {
  correct(tab, key, "Key to cite it by", new_key)
}
