// The steps of an import on the page, for the other tests.
import test_tabs { BrowserTab }

// This leaves the dialog open.
pub fn paste_entries(tab: BrowserTab, entries: [Text]) {
  tab.click("Import")
  tab.paste("BibTeX", entries.join("\n"))
}

// The test fails unless the dialog can read every entry.
pub fn import_entries(tab: BrowserTab, entries: [Text]) {
  paste_entries(tab, entries)
  tab.click("Add {entries.size.with_noun("source", "sources")}")
}
