import random
import test_tabs { css, open_tab, role, wait }
import ../few_books { open_two_books, saved_in }
import ../import_steps { import_entries, paste_entries }

const dunes = `@book{ng, author={Ng, Bo}, title={Dunes}, publisher={Faber}, year=2020}`
const salt = `@book{salt, author={Ito, Kei}, title={Salt}, publisher={Faber}, year=1999}`
const reeds = `@book{roy, author={Roy, Uma}, title={Reeds}, publisher={Faber}, year=2001}`

test "an import lists the keys that it changed and the entries that it left out" with test_tabs {
  set_time_limit(120s)
  tab = open_two_books("")
  import_entries(tab, [dunes, salt, reeds])
  expect tab.texts(css(".tally")) == ["0 of 4 cited"]
  wait(1m)
  expect tab.texts(css(".report li")) == [
    "Dunes came as ng, and is now ng2020.",
    "Salt came as salt, and was left out because it’s here as ito.",
  ]
}

test "the list outlasts another import and a reload, until it's dismissed" with test_tabs {
  set_time_limit(120s)
  tab = open_two_books("")
  import_entries(tab, [reeds])
  expect tab.texts(css(".toast")).any(it => it.starts_with("Added 1 source."))
    and tab.count(css(".report")) == 0
  import_entries(tab, [dunes])
  import_entries(tab, [`@book{ito, author={Fox, Di}, year=1990}`])
  tab.reload()
  expect tab.texts(css(".report li"))
    == ["An entry by Fox came as ito, and is now fox1990.", "Dunes came as ng, and is now ng2020."]
  tab.click("Dismiss the list")
  tab.reload()
  expect tab.count(css(".report")) == 0
}

const fox = `@book{fox, author={Fox, Di}, title={On {DNA}, publisher={Faber}, year=1990}`

test "an import lists the entries that it can't read, and adds those after them" with test_tabs {
  set_time_limit(120s)
  entries: List<Text> = [
    `@comment{from the catalog}`,
    fox,
    `@book{roy, author={Roy, Uma}, title={Reeds}, publisher={Faber}, year=2001, note={see notes\\}}`,
    `@book(kay, author={Kay, Bo}, title={Dew (Again)}, publisher={Faber}, year=1991)`,
    `@book{lee, author={Lee, Jo}, title={Moss}, publisher={Faber}, year=1995`,
  ]
  tab = open_two_books("")
  paste_entries(tab, entries)
  expect tab.texts(css("dialog .unread")) == ["fox and 1 other entry couldn’t be read."]
  tab.click("Add 2 sources")
  tab.reload()
  expect saved_in(tab).library.sources[2..].map(it => "{it.key}: {it.get(:title)}")
    == ["roy: Reeds", "kay: Dew (Again)"]
  expect tab.texts(css(".report p, .report li")) == [
    "Added 2 sources. Couldn’t read 2 entries.",
    "fox couldn’t be read, and was left out.",
    "lee couldn’t be read, and was left out.",
  ]
}

test "the list has the unread entries first, and then the others as they came" with test_tabs {
  set_time_limit(120s)
  tab = open_two_books("[@ng]")
  paste_entries(tab, [
    `@book{ng, author={Ng, Bo}, title={Dunes}, publisher={Faber}, year=2021}`,
    salt,
    `@book{blank, year=1990}`,
    `@book{lee, author={Lee, Jo}, title={Moss}`,
  ])
  tab.click("Add 3 sources")
  expect tab.texts(css(".citation")) == ["(Ng, 2020)"]
  expect tab.texts(css(".report p, .report li")) == [
    "Added 1 source. Left out 2, as blank or already here. Couldn’t read 1 entry.",
    "lee couldn’t be read, and was left out.",
    "Dunes came as ng, and is now ng2021.",
    "Salt came as salt, and was left out because it’s here as ito.",
    "An entry came as blank, and was left out because it has no author or title.",
  ]
}

test "an import says so if no entry can be read" with test_tabs {
  set_time_limit(120s)
  (entry, name) = each((fox, "fox"), (`@book{title={Dew}`, "An entry with no key"))
  tab = open_two_books("")
  paste_entries(tab, [entry])
  expect tab.texts(css("dialog .unread")) == ["{name} couldn’t be read."]
  tab.click("Add 0 sources")
  expect tab.texts(css(".report p, .report li")) == [
    "No entry could be read, so nothing was added.",
    "{name} couldn’t be read, and was left out.",
  ]
  expect tab.texts(css(".tally")) == ["0 of 2 cited"]
}

test "a list of a hundred entries can be read to its end on a phone" with test_tabs {
  set_time_limit(120s)
  tab = open_two_books("")
  (width, height) = each((360, 640), (740, 360))
  tab.resize(width, height)
  tab.click(role(:tab, "Sources"))
  long_key = "an.unbroken.key".repeat(5)
  import_entries(
    tab,
    List.filled_by(100, at => "@book\{{long_key}{at}, author=Fox, title=Dew {at}}"),
  )
  expect tab.count(css(".report li")) == 100
  expect not tab.overflows_horizontally(css("html, .report .scroller"))

  tab.scroll_by(css(".report .scroller"), 0.0, 100000.0)
  frame = tab.bounding_box(css(".report .scroller"))
  last = tab.bounding_box(css(".report li:last-child"))
  expect last.y + last.height <= frame.y + frame.height <= F64(height) and frame.height >= 72.0
  tab.click("Dismiss the list")
  expect tab.count(css(".report")) == 0
}

// Tides is here already, and the last is blank.
const works: [(Str, Str)] = [
  ("Ng, Al", "Tides"), ("Ng, Bo", "Dunes"), ("Roy, Uma", "Reeds"), ("", ""),
]

test "each entry is here under the key that it came with, or the list says what became of it"
    with test_tabs {
  set_time_limit(120s)
  keys: [Str] = ["ng", "ito", "roy", "ng2020", "Ng.2020", ""]
  var entries = keys.flat_map(key => works.map(it => (key, it.0, it.1)))
  var dice = random.new(each(0..6))
  dice.shuffle(edit entries)
  tab = open_two_books("")
  import_entries(
    tab,
    entries.map(
      ((
        key,
        name,
        title,
      )) => "@book\{{key}, author=\{{name}}, title=\{{title}}, publisher=Faber, year=2020}"
    ),
  )

  shelf = saved_in(tab).library
  var lines = tab.texts(css(".report li")), new_keys = List<Text>()
  for (key, _, title) in entries {
    opening = "{if title.is_empty() { "An entry" } else { title }} came {if key.is_empty() { "with no key" } else { "as {key}" }}, and "
    if lines.first()?.starts_with(opening) != true {
      expect shelf.get(key)?.get(:title) == title
      new_keys.push(key)
      continue
    }

    told = lines.remove(0)[opening.size..].trim_suffix(".")
    if told.strip_prefix("is now ") is some(new_key) {
      expect new_key != key and shelf.get(new_key)?.get(:title) == title
      new_keys.push(new_key)
    } else if told.strip_prefix("was left out because it’s here as ") is some(other_key) {
      expect shelf.get(other_key)?.get(:title) == title
    } else {
      expect title.is_empty() and told == "was left out because it has no author or title"
    }
  }

  expect lines.is_empty()
  expect (new_keys + ["ng", "ito"]).sorted() == shelf.sources.map(it => "{it.key}").sorted()
}

test "imported sources never replace others, and importing twice adds nothing" with test_tabs {
  set_time_limit(120s)
  pasted = `@book{origin, author={Charles Darwin}, year=1859} @book{watson, author={Watson, John}, year=1887}`
  tab = open_tab("/")
  tab.click("Import")
  tab.type("BibTeX", "Darwin, C. (1859).")
  expect tab.is_disabled("Add 0 sources")
  tab.type("BibTeX", pasted)
  tab.click("Add 2 sources")
  tab.type("Essay text", "@origin, @watson, @watson1887")
  expect tab.texts(css(".paper p")) == ["Darwin (1859), Watson (1968), Watson (1887)"]

  tab.click("Import")
  tab.add_file("same.bib", "text/plain", pasted)
  tab.drop_files("BibTeX", ["same.bib"])
  tab.click("Add 2 sources")
  expect tab.is_visible("Added 0 sources. Left out 2, as blank or already here.")
  expect tab.texts(css(".tally")) == ["3 of 12 cited"]
}

test "a list of authors that ends in others is cited with et al." with test_tabs {
  set_time_limit(120s)
  tab = open_tab("/")
  import_entries(tab, [
    `@book{lecun, author={LeCun, Yann and others}, title={Nets}, publisher={Faber}, year=1998}`,
  ])
  tab.type("Essay text", "[@lecun]")
  tab.reload()
  expect tab.texts(css(".citation, .reference"))
    == ["(LeCun et al., 1998)", "LeCun, Y., et al. (1998). Nets. Faber."]
  tab.click("Numbered")
  expect tab.texts(css(".citation, .reference")) == ["[1]", "Y. LeCun et al., Nets. Faber, 1998."]
  tab.click("Footnotes")
  expect tab.texts(css(".notes li, .reference"))
    == ["Yann LeCun et al., Nets (Faber, 1998).", "LeCun, Yann, et al. Nets. Faber, 1998."]
}

test "an original date before the year 1 is cited as BCE" with test_tabs {
  set_time_limit(120s)
  tab = open_two_books("[@plato]")
  import_entries(tab, [
    `@book{plato, author={Plato}, title={Republic}, year=1992, origdate={-0374}}`,
  ])
  expect tab.texts(css(".citation")) == ["(Plato, 375 BCE/1992)"]
}
