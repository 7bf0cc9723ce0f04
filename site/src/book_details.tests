// Editors, translators, editions, volumes and original years, from the form to the preview.
import test_tabs { BrowserTab, css, open_tab, role }
import ./rules/style { Style }

with test_tabs

const more = "Add an editor, translator, edition, volume or original year"

fn open_with(essay: Str) -> BrowserTab {
  tab = open_tab("/")
  tab.click("Start your own")
  tab.type("Essay text", essay)
  tab
}

// The entries in each style. This leaves footnotes chosen.
fn entries_in(tab: BrowserTab) -> List<Text> {
  var entries = List<Text>()
  for chosen in Style.all {
    tab.click(chosen.label)
    entries += tab.texts(css(".reference"))
  }

  entries
}

fn fill_in(tab: BrowserTab, fields: [(Str, Str)]) {
  for (label, typed) in fields { tab.type(label, typed) }
}

const all_five: [(Str, Str)] = [
  ("Editor’s family name 1", "Ito"), ("Editor’s given names 1", "Kei"),
  ("Translator’s family name 1", "Roy"), ("Translator’s given names 1", "Uma"),
  ("Edition (optional)", "2"), ("Volume (optional)", "3"), ("Original year (optional)", "1920"),
]

test "a chapter is given all five in the form" {
  set_time_limit(120s)
  tab = open_with("[@ng2020]")
  tab.click("Add a source")
  tab.click("Chapter")
  fill_in(tab, [
    ("Family name 1", "Ng"), ("Given names 1", "Al"), ("Title", "Ebb"), ("Book title", "Tides"),
    ("Publisher", "Faber"), ("Year", "2020"), ("Pages", "5-9"),
  ])
  tab.click(more)
  expect tab.is_focused("Editor’s family name 1")
  fill_in(tab, all_five)
  tab.click("Save source")
  tab.reload()
  expect entries_in(tab) == [
    "Ng, A. (2020). Ebb. In K. Ito (Ed.), Tides (U. Roy, Trans.; 2nd ed., Vol. 3, pp. 5–9). Faber. (Original work published 1920)",
    "A. Ng, “Ebb,” in Tides, K. Ito, Ed., U. Roy, Trans., 2nd ed., vol. 3. Faber, 2020, pp. 5–9. First published 1920.",
    "Ng, Al. “Ebb.” In Tides, edited by Kei Ito, translated by Uma Roy, 2nd ed., vol. 3, 5–9. Faber, 2020. First published 1920.",
  ]
  expect tab.texts(css(".notes li")) == [
    "Al Ng, “Ebb,” in Tides, ed. Kei Ito, trans. Uma Roy, 2nd ed., vol. 3 (1920; Faber, 2020), 5–9.",
  ]
}

test "a plain book's form is short, but never hides a detail that's filled in" {
  set_time_limit(120s)
  (label, typed) = each(all_five)
  tab = open_tab("/")
  tab.click("Edit sayre")
  expect tab.count(css("dialog input")) == 7
  tab.click(more)
  tab.type(label, typed)
  tab.click("Save source")

  tab.click("Edit sayre")
  expect not tab.is_visible(more) and tab.count(css("dialog input")) == 14
  expect tab.value(
    if label.contains("given") { label.replace("given names", "family name") } else { label }
  ) == typed
  fill_in(tab, all_five.map(it => (it.0, ""[..])))
  expect tab.count(css("dialog input")) == 14
  tab.click("Save source")
  tab.click("Edit sayre")
  expect tab.is_visible(more)
}

test "a volume that was typed for an article is shown if it becomes a book" {
  set_time_limit(120s)
  tab = open_tab("/")
  tab.click("Add a source")
  tab.click("Article")
  expect not tab.is_visible(more)
  tab.type("Volume", "3")
  tab.click("Book")
  expect tab.value("Volume (optional)") == "3"
}

test "on a phone, a plain book's form needs no scrolling, and a full one fits across" {
  set_time_limit(120s)
  tab = open_tab("/")
  tab.resize(360, 740)
  tab.click(role(:tab, "Sources"))
  tab.click("Add a source")
  save = tab.bounding_box("Save source")
  expect save.y + save.height <= 740.0
  tab.click(more)
  tab.click("Add a translator")

  // At this width, the header's buttons reach a pixel into the dialog's padding.
  expect not tab.overflows_horizontally(css("html, dialog, dialog form > :not(header)"))
}

// The page wrote this before a source had a list of editors.
const old_backup = `{"essay":"[@ebb]","library":{"sources":[{"key":"ebb","kind":"chapter","authors":[{"family":"Ng","given":"Al"}],"details":[["title","Ebb"],["book_title","Tides"],["editors","Kei Ito and Uma Roy"],["publisher","Faber"],["year","2020"],["pages","5-9"],["link",""]]}]},"style":"author_date"}`

test "a chapter's editors that were saved as one line stay as typed, until they're replaced" {
  set_time_limit(120s)
  tab = open_tab("/")
  tab.add_file("old.json", "application/json", old_backup)
  tab.type("Backup file", "old.json")
  as_typed = "Ng, A. (2020). Ebb. In Kei Ito and Uma Roy (Eds.), Tides (pp. 5–9). Faber."
  expect tab.texts(css(".reference")) == [as_typed]
  tab.click("Edit ebb")
  expect tab.value("Editors, as one line") == "Kei Ito and Uma Roy"
  tab.click("Save source")
  expect tab.texts(css(".reference")) == [as_typed]

  tab.click("Edit ebb")
  fill_in(tab, all_five[..2])
  tab.click("Add an editor")
  fill_in(tab, [("Editor’s family name 2", "Roy"), ("Editor’s given names 2", "Uma")])
  tab.click("Save source")
  expect tab.texts(css(".reference"))
    == ["Ng, A. (2020). Ebb. In K. Ito & U. Roy (Eds.), Tides (pp. 5–9). Faber."]
  tab.click("Edit ebb")
  expect not tab.is_visible("Editors, as one line")
}
