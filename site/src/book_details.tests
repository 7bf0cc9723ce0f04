// Editors, translators, editions, volumes and original years, from the form to the preview.
import test_tabs { BrowserTab, css, open_tab, role }
import ./import_steps { import_entries }
import ./rules/style { Style }

with test_tabs

const more = "Add an editor, translator, edition, volume or original year"

fn open_with(essay: Str) -> BrowserTab {
  tab = open_tab("/")
  tab.click("Start your own")
  tab.type("Essay text", essay)
  tab
}

// The entries in each style. This leaves footnotes chosen.
fn entries_in(tab: BrowserTab) -> List<Text> {
  var entries = List<Text>()
  for chosen in Style.all {
    tab.click(chosen.label)
    entries += tab.texts(css(".reference"))
  }

  entries
}

fn faber_book(key: Str, fields: Str) -> Text { "@book\{{key}, publisher=\{Faber}, {fields}}" }

fn fill_in(tab: BrowserTab, fields: [(Str, Str)]) {
  for (label, typed) in fields { tab.type(label, typed) }
}

const all_five: [(Str, Str)] = [
  ("Editor’s family name 1", "Ito"), ("Editor’s given names 1", "Kei"),
  ("Translator’s family name 1", "Roy"), ("Translator’s given names 1", "Uma"),
  ("Edition (optional)", "2"), ("Volume (optional)", "3"), ("Original year (optional)", "1920"),
]

test "a book is imported with all five, and three are then cleared" {
  set_time_limit(120s)
  tab = open_with("@ng [12] argues")
  import_entries(tab, [
    faber_book(
      "ng",
      `author={Ng, Al}, title={Tides}, editor={Ito, Kei}, translator={Roy, Uma}, edition=2, volume=3, origdate={1920-05-01}, year=2020`,
    ),
  ])
  expect tab.texts(css(".paper p")) == ["Ng (1920/2020, p. 12) argues"]
  expect entries_in(tab) == [
    "Ng, A. (2020). Tides (K. Ito, Ed.; U. Roy, Trans.; 2nd ed., Vol. 3). Faber. (Original work published 1920)",
    "A. Ng, Tides, K. Ito, Ed., U. Roy, Trans., 2nd ed., vol. 3. Faber, 2020. First published 1920.",
    "Ng, Al. Tides. Edited by Kei Ito. Translated by Uma Roy. 2nd ed. Vol. 3. Faber, 2020. First published 1920.",
  ]
  expect tab.texts(css(".notes li"))
    == ["Al Ng, Tides, ed. Kei Ito, trans. Uma Roy, 2nd ed., vol. 3 (1920; Faber, 2020), 12."]

  tab.click("Edit ng")
  fill_in(tab, [
    ("Editor’s family name 1", ""),
    ("Editor’s given names 1", ""),
    ("Edition (optional)", ""),
    ("Original year (optional)", ""),
  ])
  tab.click("Save source")
  expect entries_in(tab) == [
    "Ng, A. (2020). Tides (U. Roy, Trans.; Vol. 3). Faber.",
    "A. Ng, Tides, U. Roy, Trans., vol. 3. Faber, 2020.",
    "Ng, Al. Tides. Translated by Uma Roy. Vol. 3. Faber, 2020.",
  ]
}

test "an edited book is offered and cited by its editors" {
  set_time_limit(120s)
  tab = open_with("")
  import_entries(tab, [
    faber_book(
      "salt",
      `editor={Ito, Kei and Roy, Uma}, title={Salt}, edition={Revised edition}, year=1999`,
    ),
  ])
  tab.type("Essay text", "[@roy")
  expect tab.texts(css(".offer > *")) == ["Ito and Roy 1999", "@salt", "Salt", "Revised ed."]
  tab.type("Essay text", "[@salt, 4] [@salt]")
  expect tab.texts(css(".citation"))[0] == "(Ito & Roy, 1999, p. 4)"
    and tab.count(css(".flaw")) == 0
  expect entries_in(tab) == [
    "Ito, K., & Roy, U. (Eds.). (1999). Salt (Revised ed.). Faber.",
    "K. Ito and U. Roy, Eds., Salt, Revised ed. Faber, 1999.",
    "Ito, Kei, and Uma Roy, eds. Salt. Revised ed. Faber, 1999.",
  ]
  expect tab.texts(css(".notes li"))
    == ["Kei Ito and Uma Roy, eds., Salt, Revised ed. (Faber, 1999), 4.", "Ito and Roy, Salt."]
}

test "a second volume under the same key is added, and each list shows which is which" {
  set_time_limit(120s)
  tab = open_with("[@roy, 5] [@roy2001, 5] [@roy, 5] [@roy, 5]")
  for volume in [10, 2] {
    import_entries(tab, [
      faber_book("roy", "author=\{Roy, Uma}, title=Reeds, volume={volume}, year=2001"),
    ])
  }

  expect tab.texts(css(".report li")) == ["Reeds, vol. 2 came as roy, and is now roy2001."]
  expect tab.texts(css(".summary .which-book, .summary .key"))
    == ["vol. 10", "@roy", "vol. 2", "@roy2001"]
  expect tab.is_visible("Nothing missing")
  expect tab.texts(css(".citation"))[..2] == ["(Roy, 2001b, p. 5)", "(Roy, 2001a, p. 5)"]
  tab.click("Footnotes")
  expect tab.texts(css(".notes li")) == [
    "Uma Roy, Reeds, vol. 10 (Faber, 2001), 5.",
    "Uma Roy, Reeds, vol. 2 (Faber, 2001), 5.",
    "Roy, Reeds, vol. 10, 5.",
    "Ibid.",
  ]
  tab.type("Essay text", "[@reeds")
  expect tab.texts(css(".offer .key, .offer .which-book"))
    == ["@roy", "vol. 10", "@roy2001", "vol. 2"]
}

test "an edition that's worded another way is already here" {
  set_time_limit(120s)
  tab = open_with("[@ng] [@later] [@ng, 7]")
  for (key, edition, year) in [
    ("ng", "11", 2020), ("later", "21", 2024), ("ng", "11th ed.", 2020),
  ] {
    import_entries(tab, [
      faber_book(key, "author=\{Ng, Al}, title=Tides, volume=3, edition=\{{edition}}, year={year}"),
    ])
  }

  expect tab.texts(css(".report li"))
    == ["Tides, 11th ed., vol. 3 came as ng, and was left out because it’s here as ng."]
  tab.click("Footnotes")
  expect tab.texts(css(".notes li")) == [
    "Al Ng, Tides, 11th ed., vol. 3 (Faber, 2020).",
    "Al Ng, Tides, 21st ed., vol. 3 (Faber, 2024).",
    "Ng, Tides, vol. 3 (2020), 7.",
  ]
}

test "a chapter is given all five in the form" {
  set_time_limit(120s)
  tab = open_with("[@ng2020]")
  tab.click("Add a source")
  tab.click("Chapter")
  fill_in(tab, [
    ("Family name 1", "Ng"), ("Given names 1", "Al"), ("Title", "Ebb"), ("Book title", "Tides"),
    ("Publisher", "Faber"), ("Year", "2020"), ("Pages", "5-9"),
  ])
  tab.click(more)
  expect tab.is_focused("Editor’s family name 1")
  fill_in(tab, all_five)
  tab.click("Save source")
  tab.reload()
  expect entries_in(tab) == [
    "Ng, A. (2020). Ebb. In K. Ito (Ed.), Tides (U. Roy, Trans.; 2nd ed., Vol. 3, pp. 5–9). Faber. (Original work published 1920)",
    "A. Ng, “Ebb,” in Tides, K. Ito, Ed., U. Roy, Trans., 2nd ed., vol. 3. Faber, 2020, pp. 5–9. First published 1920.",
    "Ng, Al. “Ebb.” In Tides, edited by Kei Ito, translated by Uma Roy, 2nd ed., vol. 3, 5–9. Faber, 2020. First published 1920.",
  ]
  expect tab.texts(css(".notes li")) == [
    "Al Ng, “Ebb,” in Tides, ed. Kei Ito, trans. Uma Roy, 2nd ed., vol. 3 (1920; Faber, 2020), 5–9.",
  ]
}

test "a plain book's form is short, but never hides a detail that's filled in" {
  set_time_limit(120s)
  (label, typed) = each(all_five)
  tab = open_tab("/")
  tab.click("Edit sayre")
  expect tab.count(css("dialog input")) == 7
  tab.click(more)
  tab.type(label, typed)
  tab.click("Save source")

  tab.click("Edit sayre")
  expect not tab.is_visible(more) and tab.count(css("dialog input")) == 14
  expect tab.value(
    if label.contains("given") { label.replace("given names", "family name") } else { label }
  ) == typed
  fill_in(tab, all_five.map(it => (it.0, ""[..])))
  expect tab.count(css("dialog input")) == 14
  tab.click("Save source")
  tab.click("Edit sayre")
  expect tab.is_visible(more)
}

test "a volume that was typed for an article is shown if it becomes a book" {
  set_time_limit(120s)
  tab = open_tab("/")
  tab.click("Add a source")
  tab.click("Article")
  expect not tab.is_visible(more)
  tab.type("Volume", "3")
  tab.click("Book")
  expect tab.value("Volume (optional)") == "3"
}

test "on a phone, a plain book's form needs no scrolling, and a full one fits across" {
  set_time_limit(120s)
  tab = open_tab("/")
  tab.resize(360, 740)
  tab.click(role(:tab, "Sources"))
  tab.click("Add a source")
  save = tab.bounding_box("Save source")
  expect save.y + save.height <= 740.0
  tab.click(more)
  tab.click("Add a translator")

  // At this width, the header's buttons reach a pixel into the dialog's padding.
  expect not tab.overflows_horizontally(css("html, dialog, dialog form > :not(header)"))
}

// The page wrote this before a source had a list of editors.
const old_backup = `{"essay":"[@ebb]","library":{"sources":[{"key":"ebb","kind":"chapter","authors":[{"family":"Ng","given":"Al"}],"details":[["title","Ebb"],["book_title","Tides"],["editors","Kei Ito and Uma Roy"],["publisher","Faber"],["year","2020"],["pages","5-9"],["link",""]]}]},"style":"author_date"}`

test "a chapter's editors that were saved as one line stay as typed, until they're replaced" {
  set_time_limit(120s)
  tab = open_tab("/")
  tab.add_file("old.json", "application/json", old_backup)
  tab.type("Backup file", "old.json")
  as_typed = "Ng, A. (2020). Ebb. In Kei Ito and Uma Roy (Eds.), Tides (pp. 5–9). Faber."
  expect tab.texts(css(".reference")) == [as_typed]
  tab.click("Edit ebb")
  expect tab.value("Editors, as one line") == "Kei Ito and Uma Roy"
  tab.click("Save source")
  expect tab.texts(css(".reference")) == [as_typed]

  import_entries(tab, [
    `@incollection{ebb, author={Ng, Al}, title={Ebb}, booktitle={Tides}, editor={Ito, Kei and Roy, Uma}, pages={5-9}, publisher={Faber}, year=2020}`,
  ])
  expect tab.texts(css(".report li"))
    == ["Ebb came as ebb, and was left out because it’s here as ebb."]
  expect tab.texts(css(".reference")) == [as_typed]

  tab.click("Edit ebb")
  fill_in(tab, all_five[..2])
  tab.click("Add an editor")
  fill_in(tab, [("Editor’s family name 2", "Roy"), ("Editor’s given names 2", "Uma")])
  tab.click("Save source")
  expect tab.texts(css(".reference"))
    == ["Ng, A. (2020). Ebb. In K. Ito & U. Roy (Eds.), Tides (pp. 5–9). Faber."]
  tab.click("Edit ebb")
  expect not tab.is_visible("Editors, as one line")
}
