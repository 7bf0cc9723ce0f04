import ./draft { draft_of }
import ./fixtures { authors, book, having, library_of, work }
import ./source { Kind }

test "a change of key reaches its citations, and nothing that only resembles one" {
  var open = Project {
    essay: `é @a [4], [@ab; @a] me@a \@a @a-b ^[@a]`,
    library: library_of([book("a", "Ng", "2020")]),
  }

  expect open.save_source(book("ng", "Ng", "2020"), "a")
  expect open.essay == `é @ng [4], [@ab; @ng] me@a \@a @a-b ^[@ng]`
  expect open.library.sources == [book("ng", "Ng", "2020")]
}

test "a change of key reaches a key after a slash, and not a web address" {
  var open = Project {
    essay: "@a/@a [@b/@a] a.org/@a/@a",
    library: library_of([book("a", "Ng", "2020")]),
  }

  expect open.save_source(book("ng", "Ng", "2020"), "a")
  expect open.essay == "@ng/@ng [@b/@ng] a.org/@a/@a"
}

test "a source can't take another's key" {
  before = Project {
    essay: "@a @b",
    library: library_of([book("a", "Ng", "1"), book("b", "Ito", "2")]),
  }

  var after = copy before
  expect not after.save_source(book("b", "Ng", "1"), each(some("a"), none))
  expect after == before
}

test "a form isn't saved over a like work that has since been given its key" {
  (tides, fog) = (book("ng", "Ng, Al", "2020"), book("fog", "Ng, Al", "2020", "Fog"))
  var open = Project { essay: "", library: library_of([tides, fog]) }
  expect open.save_source(Source { ..tides, key: "tides" }, "ng")
  expect open.save_source(Source { ..fog, key: "ng" }, "fog")
  expect open.save_form(draft_of(tides)) fails Mistake.gone
}

test "nor is it when saving has dropped an older chapter's blank line of editors" {
  older = work("ng", :chapter, "Ng", [(:title, "Ebb"), (:editors, "")])
  shelf = library_of([
    work("ebb", :chapter, "Ng", [(:title, "Ebb")]),
    work("ng", :chapter, "Ng", [(:title, "Flow")]),
  ])
  expect shelf.still_here(older) is none
}

test "where two tabs correct one detail, the later save wins, and other corrections are kept" {
  var corrected = book("ng", "Ng, Alan", "2020")
  corrected.details[:publisher] = "Picador"
  var open = Project { essay: "@ng", library: library_of([corrected]) }
  var typed = Draft { ..draft_of(book("ng", "Ng, Al", "2020")), key: "tides" }
  typed.details[:publisher] = "Penguin"
  open.save_form(typed)
  expect open.library.sources.map(it => (it.key, it.authors[0].given, it.get(:publisher)))
    == [("tides", "Alan", "Penguin")]
  expect open.essay == "@tides"
}

test "an edited book's key is suggested from its editors, and it needs no title" {
  typed = Draft { editors: authors("Ito, Kei"), translators: authors("Roy") }
  expect typed.finish(Library()).key == "ito"
  expect Draft { ..typed, kind: :chapter }.finish(Library()) fails Mistake.blank
}

test "an article or a web page keeps none of a book's details" {
  full = having(
    book("a", "Ng", "2020"),
    editors: "Ito",
    translators: "Roy",
    edition: "2",
    original_year: "1920",
  )
  saved = Draft { ..draft_of(full), kind: each(Kind.article, :web_page) }.finish(Library())
  expect saved.editors.is_empty() and saved.translators.is_empty()
  expect saved.details.keys() == saved.kind.main_details()
}

test "two tabs' corrections to a book's editors, translators and edition are all kept" {
  tides = book("ng", "Ng, Al", "2020")
  theirs = having(tides, editors: "Ito", translators: "Roy", edition: "2")
  var open = Project { essay: "", library: library_of([theirs]) }
  var typed = draft_of(tides)
  typed.details[:volume] = "3"
  (editors, translators) = each(("", ""), ("Fox", ""), ("", "Day"))
  if not editors.is_empty() { typed.editors = authors(editors) }
  if not translators.is_empty() { typed.translators = authors(translators) }
  open.save_form(typed)
  saved = open.library.sources[0]
  expect (saved.get(:edition), saved.get(:volume)) == ("2", "3")
  expect saved.editors == authors(if editors.is_empty() { "Ito" } else { editors })
  expect saved.translators == authors(if translators.is_empty() { "Roy" } else { translators })
}

test "a line of editors that another tab has replaced only comes back if it's corrected here" {
  opened = work("ebb", :chapter, "Ng", [(:editors, "Kei Ito")])
  theirs = having(work("ebb", :chapter, "Ng", []), editors: "Ito, Kei")
  var open = Project { essay: "", library: library_of([theirs]) }
  var typed = draft_of(opened)
  (line, expected) = each(("Kei Ito", "Ito, Kei"), ("Ken Ito", "Ken Ito"))
  typed.details[:editors] = line
  open.save_form(typed)
  expect open.library.sources[0].all_editors() == authors(expected)
}
