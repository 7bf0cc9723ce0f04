import ../formats/bibtex { read_entries }
import ./draft { draft_of }
import ./fixtures { authors, book, having, library_of, work }
import ./names { inverted }
import ./source { Kind }

test "a change of key reaches its citations, and nothing that only resembles one" {
  var open = Project {
    essay: `é @a [4], [@ab; @a] me@a \@a @a-b ^[@a]`,
    library: library_of([book("a", "Ng", "2020")]),
  }

  expect open.save_source(book("ng", "Ng", "2020"), "a")
  expect open.essay == `é @ng [4], [@ab; @ng] me@a \@a @a-b ^[@ng]`
  expect open.library.sources == [book("ng", "Ng", "2020")]
}

test "a change of key reaches a key after a slash, and not a web address" {
  var open = Project {
    essay: "@a/@a [@b/@a] a.org/@a/@a",
    library: library_of([book("a", "Ng", "2020")]),
  }

  expect open.save_source(book("ng", "Ng", "2020"), "a")
  expect open.essay == "@ng/@ng [@b/@ng] a.org/@a/@a"
}

test "a source can't take another's key" {
  before = Project {
    essay: "@a @b",
    library: library_of([book("a", "Ng", "1"), book("b", "Ito", "2")]),
  }

  var after = copy before
  expect not after.save_source(book("b", "Ng", "1"), each(some("a"), none))
  expect after == before
}

test "a form isn't saved over a like work that has since been given its key" {
  (tides, fog) = (book("ng", "Ng, Al", "2020"), book("fog", "Ng, Al", "2020", "Fog"))
  var open = Project { essay: "", library: library_of([tides, fog]) }
  expect open.save_source(Source { ..tides, key: "tides" }, "ng")
  expect open.save_source(Source { ..fog, key: "ng" }, "fog")
  expect open.save_form(draft_of(tides)) fails Mistake.gone
}

test "nor is it when saving has dropped an older chapter's blank line of editors" {
  older = work("ng", :chapter, "Ng", [(:title, "Ebb"), (:editors, "")])
  shelf = library_of([
    work("ebb", :chapter, "Ng", [(:title, "Ebb")]),
    work("ng", :chapter, "Ng", [(:title, "Flow")]),
  ])
  expect shelf.still_here(older) is none
}

test "where two tabs correct one detail, the later save wins, and other corrections are kept" {
  var corrected = book("ng", "Ng, Alan", "2020")
  corrected.details[:publisher] = "Picador"
  var open = Project { essay: "@ng", library: library_of([corrected]) }
  var typed = Draft { ..draft_of(book("ng", "Ng, Al", "2020")), key: "tides" }
  typed.details[:publisher] = "Penguin"
  open.save_form(typed)
  expect open.library.sources.map(it => (it.key, it.authors[0].given, it.get(:publisher)))
    == [("tides", "Alan", "Penguin")]
  expect open.essay == "@tides"
}

fn imported(entries: [Str]) -> Library {
  var open = Project { essay: "", library: Library() }
  _ = open.import_sources(read_entries(entries.join("\n")).drafts)
  open.library
}

test "two articles with one key, author, title and year are both imported" {
  shelf = imported([
    `@article{ng2020editorial, author={Ng, Al}, title={Editorial}, journal={Sea}, year=2020}`,
    `@article{ng2020editorial, author={Ng, Al}, title={Editorial}, journal={Land}, year=2020}`,
  ])
  expect shelf.sources.map(it => it.get(:journal)) == ["Sea", "Land"]
}

test "two volumes of a book are both imported" {
  shelf = imported([
    `@book{one, author={Feynman, Richard}, title={Lectures}, volume=1, year=1963}`,
    `@book{two, author={Feynman, Richard}, title={Lectures}, volume=2, year=1963}`,
  ])
  expect (shelf.get("one")?.get(:volume), shelf.get("two")?.get(:volume)) == ("1", "2")
}

test "an entry that needs a new key doesn't take a later entry's" {
  shelf = imported([
    `@book{Ng.2020, author={Ng, Al}, title={Fog}, year=2020}`,
    `@book{ng2020, author={Ng, Al}, title={Tides}, year=2020}`,
  ])
  expect shelf.get("ng2020")?.get(:title) == "Tides"
}

// These all have one family name, title and year, and some have the keys that would be suggested.
const entry_keys: [Str] = ["a", "b", "ng2020", "ng2020-2", "Ng.2020"]

type EntryKey = Int where 0 <= it < 5
type Work { is_chapter: Bool, is_by_al: Bool, is_at_sea: Bool, is_short: Bool }
type Entries = List<(EntryKey, Work)> where it.size <= 6

fn Work.draft(self, key: Str) -> Draft {
  venue = if @is_at_sea { "Sea" } else { "Land" }
  fields = [
    "author=\{Ng, {if @is_by_al { "Al" } else { "Bo" }}}, title=Editorial, year=2020",
    "journal={venue}, booktitle={venue}, pages={if @is_short { "1" } else { "1--9" }}",
  ]
  entry_type = if @is_chapter { "incollection" } else { "article" }
  read_entries("@{entry_type}\{{key}, {fields.join(", ")}}").drafts[0]
}

fn Work.matches(self, listed: Source) -> Bool {
  wanted = @draft("")
  (listed.kind, listed.authors) == (wanted.kind, wanted.authors)
    and listed.kind.details().all(it => listed.get(it) == wanted.get(it))
}

test "an import has every work, under its own key if that's free, and a repeat adds nothing" (
  imports: [Entries; 3],
) {
  var open = Project { essay: "", library: Library() }
  for entries in imports {
    before = copy open.library
    drafts = entries.map(it => it.1.draft(entry_keys[it.0]))
    fates = open.import_sources(drafts)
    after = copy open.library

    for at, (pick, drawn) in entries {
      expect fates[at] is :added(told) | :taken_for(told)
        and after.get(told) is some(here)
        and drawn.matches(here)
      expect open.library.sources.any(it => drawn.matches(it))
      key = entry_keys[pick]
      is_free = is_key(key) and not before.has(key) and not entries[..at].any(it => it.0 == pick)
      if is_free and not before.sources.any(it => drawn.matches(it)) {
        expect open.library.get(key) is some(cited) and drawn.matches(cited)
      }
    }

    expect open.import_sources(drafts).all(it => it is :taken_for(_))
    expect open.library == after
  }
}

test "a source that was renamed or had its gaps filled isn't imported again" {
  drafts = read_entries(`@book{ng, author={Ng, A.}, title={tides}, year=2020}`).drafts
  var open = Project { essay: "", library: Library() }
  expect open.import_sources(drafts) == [:added("ng")]
  renamed = Source { ..open.library.sources[0], key: "mine" }
  here = each(renamed, book("ng", "Ng, Al Bo", "2020"))
  expect open.save_source(here, "ng")
  expect open.import_sources(drafts) == [:taken_for(here.key)] and open.library.sources == [here]
}

test "an edited book's key is suggested from its editors, and it needs no title" {
  typed = Draft { editors: authors("Ito, Kei"), translators: authors("Roy") }
  expect typed.finish(Library()).key == "ito"
  expect Draft { ..typed, kind: :chapter }.finish(Library()) fails Mistake.blank
}

test "an article or a web page keeps none of a book's details" {
  full = having(
    book("a", "Ng", "2020"),
    editors: "Ito",
    translators: "Roy",
    edition: "2",
    original_year: "1920",
  )
  saved = Draft { ..draft_of(full), kind: each(Kind.article, :web_page) }.finish(Library())
  expect saved.editors.is_empty() and saved.translators.is_empty()
  expect saved.details.keys() == saved.kind.main_details()
}

test "two tabs' corrections to a book's editors, translators and edition are all kept" {
  tides = book("ng", "Ng, Al", "2020")
  theirs = having(tides, editors: "Ito", translators: "Roy", edition: "2")
  var open = Project { essay: "", library: library_of([theirs]) }
  var typed = draft_of(tides)
  typed.details[:volume] = "3"
  (editors, translators) = each(("", ""), ("Fox", ""), ("", "Day"))
  if not editors.is_empty() { typed.editors = authors(editors) }
  if not translators.is_empty() { typed.translators = authors(translators) }
  open.save_form(typed)
  saved = open.library.sources[0]
  expect (saved.get(:edition), saved.get(:volume)) == ("2", "3")
  expect saved.editors == authors(if editors.is_empty() { "Ito" } else { editors })
  expect saved.translators == authors(if translators.is_empty() { "Roy" } else { translators })
}

test "a line of editors that another tab has replaced only comes back if it's corrected here" {
  opened = work("ebb", :chapter, "Ng", [(:editors, "Kei Ito")])
  theirs = having(work("ebb", :chapter, "Ng", []), editors: "Ito, Kei")
  var open = Project { essay: "", library: library_of([theirs]) }
  var typed = draft_of(opened)
  (line, expected) = each(("Kei Ito", "Ito, Kei"), ("Ken Ito", "Ken Ito"))
  typed.details[:editors] = line
  open.save_form(typed)
  expect open.library.sources[0].all_editors() == authors(expected)
}

// Returns what becomes of entries for Roy's Reeds, which have these keys and further fields.
fn import_reeds(edit open: Project, entries: [(Str, Str)]) -> List<Fate> {
  reeds = `author={Roy, Uma}, title=Reeds, publisher=Faber, year=2001`
  open.import_sources(
    entries.flat_map(it => read_entries("@book\{{it.0}, {reeds}, {it.1}}").drafts)
  )
}

test "a book with no volume is taken for one under its key, but never for two" {
  older = book("roy", "Roy, Uma", "2001", "Reeds")
  var open = Project { essay: "", library: library_of([older]) }
  expect import_reeds(edit open, [("roy", "volume=2")]) == [:taken_for("roy")]
  expect import_reeds(edit open, [("roy", "volume=1"), ("roy", "volume=2")])
    == [:added("roy2001"), :added("roy2001-2")]
  expect import_reeds(edit open, [("roy", "volume=2")]) == [:taken_for("roy2001-2")]
  expect open.library.get("roy") == older
}

test "an edited book is known again, though its editors were dropped or typed as authors" {
  older = book("salt", each("", "Ito, K."), "1999", "Salt")
  var open = Project { essay: "", library: library_of([older]) }
  entries = read_entries(`@book{salt, editor={Ito, Kei}, title=Salt, year=1999}`).drafts
  expect open.import_sources(entries) == [:taken_for("salt")] and open.library.sources == [older]
}

test "a chapter with a line of editors is known again under any key, unless they're others" {
  older = work("ebb", :chapter, "Ng, Al", [
    (:title, "Ebb"),
    (:editors, "Kei Ito and Uma Roy"),
    (:link, ""),
  ])
  var open = Project { essay: "", library: library_of([older]) }
  opening = "@incollection\{{each("ebb", "other")}, author=\{Ng, Al}, title=Ebb"
  expect open.import_sources(read_entries("{opening}, editor=\{Ito, Kei and Roy, Uma}}").drafts)
    == [:taken_for("ebb")]
  expect open.import_sources(read_entries("{opening}, editor=\{Ito, Kei}}").drafts) is [:added(_)]
}

// Each of the five details is left out, or is the first or the second of two that disagree.
type Choice = Int where 0 <= it < 3
type Printing { choices: [Choice; 5], is_reworded: Bool }
type Printings = List<(Choice, Printing)> where it.size <= 5

const five_fields: [(Str, [Str])] = [
  ("editor", ["", "Ito, Kei", "Ito, Ken"]),
  ("translator", ["", "Fox, Di", "Fox, Di and others"]),
  ("edition", ["", "2", "21"]),
  ("volume", ["", "12", "1-2"]),
  ("origyear", ["", "1920", "1950"]),
]

fn Printing.fields(self) -> Text {
  fields =
    List.filled_by(5, at => "{five_fields[at].0}=\{{five_fields[at].1[@choices[at]]}}").join(",")
  if not @is_reworded { return fields }
  fields
    .replace("Ito, Kei", "Kei Ito")
    .replace("\{2}", "\{2nd edition}")
    .replace("origyear", "origdate")
}

fn choices_of(listed: Source) -> List<Int> {
  saved = [
    listed.editors.map(it => inverted(it, :in_full)).join(""),
    listed.translators.map(it => inverted(it, :in_full)).join(" and "),
    listed.get(:edition).replace("2nd edition", "2"),
    listed.get(:volume),
    listed.get(:original_year),
  ]
  List.filled_by(5, at => five_fields[at].1.find(saved[at]) else panic("it was changed"))
}

fn clash(a: [Int], b: [Int]) -> Bool {
  List.filled_by(5, at => a[at] != b[at] and a[at] > 0 and b[at] > 0).has(true)
}

test "an import never takes one volume, edition or translation for another" (
  imports: [Printings; 3],
) {
  keys: [Str] = ["roy", "roy2001", ""]
  var open = Project { essay: "", library: Library() }
  for drawn in imports {
    fields = drawn.map(it => it.1.fields())
    entries = List.filled_by(drawn.size, at => (keys[drawn[at].0], fields[at][..]))
    before = copy open.library
    fates = import_reeds(edit open, entries)
    after = copy open.library
    expect after.sources.starts_with(before.sources)

    var taken = List<(Text, List<Int>)>()
    for at, fate in fates {
      wanted = drawn[at].1.choices.map(it => Int(it))
      (:added(key) | :taken_for(key)) = fate else panic("none is blank")
      here = choices_of(after.get(key) else panic("it should be here"))
      expect if fate is :added(_) or key != entries[at].0 {
        here == wanted
      } else {
        not clash(here, wanted)
      }

      expect not taken.any(it => it.0 == key and clash(it.1, wanted))
      taken.push((key, wanted))
    }

    expect import_reeds(edit open, entries).all(it => it is :taken_for(_)) and open.library == after
  }
}

test "a repeat adds nothing, though an entry's key has since gone to another volume" {
  var open = Project { essay: "", library: library_of([book("roy", "Roy, Uma", "2001", "Reeds")]) }
  entries: [(Str, Str)] = [("roy2001", ""), ("roy", "volume=1"), ("roy", "volume=2")]
  expect import_reeds(edit open, entries)
    == [:taken_for("roy"), :added("roy2001"), :added("roy2001-2")]
  expect import_reeds(edit open, entries)
    == [:taken_for("roy"), :taken_for("roy2001"), :taken_for("roy2001-2")]
}
