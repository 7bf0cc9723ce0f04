import ../formats/bibtex { read_entries }
import ./draft { draft_of }
import ./fixtures { authors, book, having, library_of, work }
import ./source { Kind }

test "a change of key reaches its citations, and nothing that only resembles one" {
  var open = Project {
    essay: `é @a [4], [@ab; @a] me@a \@a @a-b ^[@a]`,
    library: library_of([book("a", "Ng", "2020")]),
  }

  expect open.save_source(book("ng", "Ng", "2020"), "a")
  expect open.essay == `é @ng [4], [@ab; @ng] me@a \@a @a-b ^[@ng]`
  expect open.library.sources == [book("ng", "Ng", "2020")]
}

test "a change of key reaches a key after a slash, and not a web address" {
  var open = Project {
    essay: "@a/@a [@b/@a] a.org/@a/@a",
    library: library_of([book("a", "Ng", "2020")]),
  }

  expect open.save_source(book("ng", "Ng", "2020"), "a")
  expect open.essay == "@ng/@ng [@b/@ng] a.org/@a/@a"
}

test "a source can't take another's key" {
  before = Project {
    essay: "@a @b",
    library: library_of([book("a", "Ng", "1"), book("b", "Ito", "2")]),
  }

  var after = copy before
  expect not after.save_source(book("b", "Ng", "1"), each(some("a"), none))
  expect after == before
}

test "a form isn't saved over a like work that has since been given its key" {
  (tides, fog) = (book("ng", "Ng, Al", "2020"), book("fog", "Ng, Al", "2020", "Fog"))
  var open = Project { essay: "", library: library_of([tides, fog]) }
  expect open.save_source(Source { ..tides, key: "tides" }, "ng")
  expect open.save_source(Source { ..fog, key: "ng" }, "fog")
  expect open.save_form(draft_of(tides)) fails Mistake.gone
}

test "nor is it when saving has dropped an older chapter's blank line of editors" {
  older = work("ng", :chapter, "Ng", [(:title, "Ebb"), (:editors, "")])
  shelf = library_of([
    work("ebb", :chapter, "Ng", [(:title, "Ebb")]),
    work("ng", :chapter, "Ng", [(:title, "Flow")]),
  ])
  expect shelf.still_here(older) is none
}

test "where two tabs correct one detail, the later save wins, and other corrections are kept" {
  var corrected = book("ng", "Ng, Alan", "2020")
  corrected.details[:publisher] = "Picador"
  var open = Project { essay: "@ng", library: library_of([corrected]) }
  var typed = Draft { ..draft_of(book("ng", "Ng, Al", "2020")), key: "tides" }
  typed.details[:publisher] = "Penguin"
  open.save_form(typed)
  expect open.library.sources.map(it => (it.key, it.authors[0].given, it.get(:publisher)))
    == [("tides", "Alan", "Penguin")]
  expect open.essay == "@tides"
}

fn imported(entries: [Str]) -> Library {
  var open = Project { essay: "", library: Library() }
  _ = open.import_sources(read_entries(entries.join("\n")))
  open.library
}

test "two articles with one key, author, title and year are both imported" {
  shelf = imported([
    `@article{ng2020editorial, author={Ng, Al}, title={Editorial}, journal={Sea}, year=2020}`,
    `@article{ng2020editorial, author={Ng, Al}, title={Editorial}, journal={Land}, year=2020}`,
  ])
  expect shelf.sources.map(it => it.get(:journal)) == ["Sea", "Land"]
}

test "two volumes of a book are both imported, though a book keeps no volume" {
  shelf = imported([
    `@book{one, author={Feynman, Richard}, title={Lectures}, volume=1, year=1963}`,
    `@book{two, author={Feynman, Richard}, title={Lectures}, volume=2, year=1963}`,
  ])
  expect shelf.has("one") and shelf.has("two")
}

test "an entry that needs a new key doesn't take a later entry's" {
  shelf = imported([
    `@book{Ng.2020, author={Ng, Al}, title={Fog}, year=2020}`,
    `@book{ng2020, author={Ng, Al}, title={Tides}, year=2020}`,
  ])
  expect shelf.get("ng2020")?.get(:title) == "Tides"
}

// These all have one family name, title and year, and some have the keys that would be suggested.
const entry_keys: [Str] = ["a", "b", "ng2020", "ng2020-2", "Ng.2020"]

type EntryKey = Int where 0 <= it < 5
type Work { is_chapter: Bool, is_by_al: Bool, is_at_sea: Bool, is_short: Bool }
type Entries = List<(EntryKey, Work)> where it.size <= 6

fn Work.draft(self, key: Str) -> Draft {
  venue = if @is_at_sea { "Sea" } else { "Land" }
  fields = [
    "author=\{Ng, {if @is_by_al { "Al" } else { "Bo" }}}, title=Editorial, year=2020",
    "journal={venue}, booktitle={venue}, pages={if @is_short { "1" } else { "1--9" }}",
  ]
  entry_type = if @is_chapter { "incollection" } else { "article" }
  read_entries("@{entry_type}\{{key}, {fields.join(", ")}}")[0]
}

fn Work.matches(self, listed: Source) -> Bool {
  wanted = @draft("")
  (listed.kind, listed.authors) == (wanted.kind, wanted.authors)
    and listed.kind.details().all(it => listed.get(it) == wanted.get(it))
}

test "an import has every work, under its own key if that's free, and a repeat adds nothing" (
  imports: [Entries; 3],
) {
  var open = Project { essay: "", library: Library() }
  for entries in imports {
    before = copy open.library
    drafts = entries.map(it => it.1.draft(entry_keys[it.0]))
    fates = open.import_sources(drafts)
    after = copy open.library

    for at, (pick, drawn) in entries {
      expect fates[at] is :added(told) | :taken_for(told)
        and after.get(told) is some(here)
        and drawn.matches(here)
      expect open.library.sources.any(it => drawn.matches(it))
      key = entry_keys[pick]
      is_free = is_key(key) and not before.has(key) and not entries[..at].any(it => it.0 == pick)
      if is_free and not before.sources.any(it => drawn.matches(it)) {
        expect open.library.get(key) is some(cited) and drawn.matches(cited)
      }
    }

    expect open.import_sources(drafts).all(it => it is :taken_for(_))
    expect open.library == after
  }
}

test "a source that was renamed or had its gaps filled isn't imported again" {
  drafts = read_entries(`@book{ng, author={Ng, A.}, title={tides}, year=2020}`)
  var open = Project { essay: "", library: Library() }
  expect open.import_sources(drafts) == [:added("ng")]
  renamed = Source { ..open.library.sources[0], key: "mine" }
  here = each(renamed, book("ng", "Ng, Al Bo", "2020"))
  expect open.save_source(here, "ng")
  expect open.import_sources(drafts) == [:taken_for(here.key)] and open.library.sources == [here]
}

test "an edited book's key is suggested from its editors, and it needs no title" {
  typed = Draft { editors: authors("Ito, Kei"), translators: authors("Roy") }
  expect typed.finish(Library()).key == "ito"
  expect Draft { ..typed, kind: :chapter }.finish(Library()) fails Mistake.blank
}

test "an article or a web page keeps none of a book's details" {
  full = having(
    book("a", "Ng", "2020"),
    editors: "Ito",
    translators: "Roy",
    edition: "2",
    original_year: "1920",
  )
  saved = Draft { ..draft_of(full), kind: each(Kind.article, :web_page) }.finish(Library())
  expect saved.editors.is_empty() and saved.translators.is_empty()
  expect saved.details.keys() == saved.kind.main_details()
}

test "two tabs' corrections to a book's editors, translators and edition are all kept" {
  tides = book("ng", "Ng, Al", "2020")
  theirs = having(tides, editors: "Ito", translators: "Roy", edition: "2")
  var open = Project { essay: "", library: library_of([theirs]) }
  var typed = draft_of(tides)
  typed.details[:volume] = "3"
  (editors, translators) = each(("", ""), ("Fox", ""), ("", "Day"))
  if not editors.is_empty() { typed.editors = authors(editors) }
  if not translators.is_empty() { typed.translators = authors(translators) }
  open.save_form(typed)
  saved = open.library.sources[0]
  expect (saved.get(:edition), saved.get(:volume)) == ("2", "3")
  expect saved.editors == authors(if editors.is_empty() { "Ito" } else { editors })
  expect saved.translators == authors(if translators.is_empty() { "Roy" } else { translators })
}

test "a line of editors that another tab has replaced only comes back if it's corrected here" {
  opened = work("ebb", :chapter, "Ng", [(:editors, "Kei Ito")])
  theirs = having(work("ebb", :chapter, "Ng", []), editors: "Ito, Kei")
  var open = Project { essay: "", library: library_of([theirs]) }
  var typed = draft_of(opened)
  (line, expected) = each(("Kei Ito", "Ito, Kei"), ("Ken Ito", "Ken Ito"))
  typed.details[:editors] = line
  open.save_form(typed)
  expect open.library.sources[0].all_editors() == authors(expected)
}
