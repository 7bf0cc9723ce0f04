import ../formats/bibtex { read_entries }
import ./fixtures { book, library_of, work }
import ./names { inverted }
import ./project { Project }

fn project_with(sources: [Source]) -> Project {
  Project { essay: "", library: library_of(sources) }
}

fn import_bibtex(edit open: Project, entries: [Text]) -> List<Fate> {
  open.import_sources(read_entries(entries.join("\n")).drafts)
}

fn imported(entries: [Text]) -> Library {
  var open = project_with([])
  _ = import_bibtex(edit open, entries)
  open.library
}

test "two articles with one key, author, title and year are both imported" {
  shelf = imported([
    `@article{ng2020editorial, author={Ng, Al}, title={Editorial}, journal={Sea}, year=2020}`,
    `@article{ng2020editorial, author={Ng, Al}, title={Editorial}, journal={Land}, year=2020}`,
  ])
  expect shelf.sources.map(it => it.get(:journal)) == ["Sea", "Land"]
}

test "two volumes of a book are both imported" {
  shelf = imported([
    `@book{one, author={Feynman, Richard}, title={Lectures}, volume=1, year=1963}`,
    `@book{two, author={Feynman, Richard}, title={Lectures}, volume=2, year=1963}`,
  ])
  expect (shelf.get("one")?.get(:volume), shelf.get("two")?.get(:volume)) == ("1", "2")
}

test "an entry that needs a new key doesn't take a later entry's" {
  shelf = imported([
    `@book{Ng.2020, author={Ng, Al}, title={Fog}, year=2020}`,
    `@book{ng2020, author={Ng, Al}, title={Tides}, year=2020}`,
  ])
  expect shelf.get("ng2020")?.get(:title) == "Tides"
}

// These all have one family name, title and year, and some have the keys that would be suggested.
const entry_keys: [Str] = ["a", "b", "ng2020", "ng2020-2", "Ng.2020"]

type EntryKey = Int where 0 <= it < 5
type Work { is_chapter: Bool, is_by_al: Bool, is_at_sea: Bool, is_short: Bool }
type Entries = List<(EntryKey, Work)> where it.size <= 6

fn Work.draft(self, key: Str) -> Draft {
  venue = if @is_at_sea { "Sea" } else { "Land" }
  fields = [
    "author=\{Ng, {if @is_by_al { "Al" } else { "Bo" }}}, title=Editorial, year=2020",
    "journal={venue}, booktitle={venue}, pages={if @is_short { "1" } else { "1--9" }}",
  ]
  entry_type = if @is_chapter { "incollection" } else { "article" }
  read_entries("@{entry_type}\{{key}, {fields.join(", ")}}").drafts[0]
}

fn Work.matches(self, listed: Source) -> Bool {
  wanted = @draft("")
  (listed.kind, listed.authors) == (wanted.kind, wanted.authors)
    and listed.kind.details().all(it => listed.get(it) == wanted.as_typed(it))
}

test "an import has every work, under its own key if that's free, and a repeat adds nothing" (
  imports: [Entries; 3],
) {
  var open = project_with([])
  for entries in imports {
    before = copy open.library
    drafts = entries.map(it => it.1.draft(entry_keys[it.0]))
    fates = open.import_sources(drafts)
    after = copy open.library

    for at, (pick, drawn) in entries {
      expect fates[at] is :added(told) | :taken_for(told)
        and after.get(told) is some(here)
        and drawn.matches(here)
      expect open.library.sources.any(it => drawn.matches(it))
      key = entry_keys[pick]
      is_free = is_key(key) and not before.has(key) and not entries[..at].any(it => it.0 == pick)
      if is_free and not before.sources.any(it => drawn.matches(it)) {
        expect open.library.get(key) is some(cited) and drawn.matches(cited)
      }
    }

    expect open.import_sources(drafts).all(it => it is :taken_for(_))
    expect open.library == after
  }
}

test "a source that was renamed or had its gaps filled isn't imported again" {
  entry = `@book{ng, author={Ng, A.}, title={tides}, year=2020}`
  var open = project_with([])
  expect import_bibtex(edit open, [entry]) == [:added("ng")]
  renamed = Source { ..open.library.sources[0], key: "mine" }
  here = each(renamed, book("ng", "Ng, Al Bo", "2020"))
  expect open.save_source(here, "ng")
  expect import_bibtex(edit open, [entry]) == [:taken_for(here.key)]
    and open.library.sources == [here]
}

// Returns what becomes of entries for Roy's Reeds, which have these keys and further fields.
fn import_reeds(edit open: Project, entries: [(Str, Str)]) -> List<Fate> {
  reeds = `author={Roy, Uma}, title=Reeds, publisher=Faber, year=2001`
  import_bibtex(edit open, entries.map(it => "@book\{{it.0}, {reeds}, {it.1}}"))
}

test "a book with no volume is taken for one under its key, but never for two" {
  older = book("roy", "Roy, Uma", "2001", "Reeds")
  var open = project_with([older])
  expect import_reeds(edit open, [("roy", "volume=2")]) == [:taken_for("roy")]
  expect import_reeds(edit open, [("roy", "volume=1"), ("roy", "volume=2")])
    == [:added("roy2001"), :added("roy2001-2")]
  expect import_reeds(edit open, [("roy", "volume=2")]) == [:taken_for("roy2001-2")]
  expect open.library.get("roy") == older
}

test "an edited book is known again, though its editors were dropped or typed as authors" {
  older = book("salt", each("", "Ito, K."), "1999", "Salt")
  var open = project_with([older])
  entry = `@book{salt, editor={Ito, Kei}, title=Salt, year=1999}`
  expect import_bibtex(edit open, [entry]) == [:taken_for("salt")]
    and open.library.sources == [older]
}

test "a chapter with a line of editors is known again under any key, unless they're others" {
  older = work("ebb", :chapter, "Ng, Al", [
    (:title, "Ebb"),
    (:editors, "Kei Ito and Uma Roy"),
    (:link, ""),
  ])
  var open = project_with([older])
  opening = "@incollection\{{each("ebb", "other")}, author=\{Ng, Al}, title=Ebb"
  expect import_bibtex(edit open, ["{opening}, editor=\{Ito, Kei and Roy, Uma}}"])
    == [:taken_for("ebb")]
  expect import_bibtex(edit open, ["{opening}, editor=\{Ito, Kei}}"]) is [:added(_)]
}

// Each of the five details is left out, or is the first or the second of two that disagree.
type Choice = Int where 0 <= it < 3
type Printing { choices: [Choice; 5], is_reworded: Bool }
type Printings = List<(Choice, Printing)> where it.size <= 5

const five_fields: [(Str, [Str])] = [
  ("editor", ["", "Ito, Kei", "Ito, Ken"]),
  ("translator", ["", "Fox, Di", "Fox, Di and others"]),
  ("edition", ["", "2", "21"]),
  ("volume", ["", "12", "1-2"]),
  ("origyear", ["", "1920", "1950"]),
]

fn Printing.fields(self) -> Text {
  fields =
    List.filled_by(5, at => "{five_fields[at].0}=\{{five_fields[at].1[@choices[at]]}}").join(",")
  if not @is_reworded { return fields }
  fields
    .replace("Ito, Kei", "Kei Ito")
    .replace("\{2}", "\{2nd edition}")
    .replace("origyear", "origdate")
}

fn choices_of(listed: Source) -> List<Int> {
  saved = [
    listed.editors.map(it => inverted(it, :in_full)).join(""),
    listed.translators.map(it => inverted(it, :in_full)).join(" and "),
    listed.get(:edition).replace("2nd edition", "2"),
    listed.get(:volume),
    listed.get(:original_year),
  ]
  List.filled_by(5, at => five_fields[at].1.find(saved[at]) else panic("it was changed"))
}

fn clash(a: [Int], b: [Int]) -> Bool {
  List.filled_by(5, at => a[at] != b[at] and a[at] > 0 and b[at] > 0).has(true)
}

test "an import never takes one volume, edition or translation for another" (
  imports: [Printings; 3],
) {
  keys: [Str] = ["roy", "roy2001", ""]
  var open = project_with([])
  for drawn in imports {
    fields = drawn.map(it => it.1.fields())
    entries = List.filled_by(drawn.size, at => (keys[drawn[at].0], fields[at][..]))
    before = copy open.library
    fates = import_reeds(edit open, entries)
    after = copy open.library
    expect after.sources.starts_with(before.sources)

    var taken = List<(Text, List<Int>)>()
    for at, fate in fates {
      wanted = drawn[at].1.choices.map(it => Int(it))
      (:added(key) | :taken_for(key)) = fate else panic("none is blank")
      here = choices_of(after.get(key) else panic("it should be here"))
      expect if fate is :added(_) or key != entries[at].0 {
        here == wanted
      } else {
        not clash(here, wanted)
      }

      expect not taken.any(it => it.0 == key and clash(it.1, wanted))
      taken.push((key, wanted))
    }

    expect import_reeds(edit open, entries).all(it => it is :taken_for(_)) and open.library == after
  }
}

test "a repeat adds nothing, though an entry's key has since gone to another volume" {
  var open = project_with([book("roy", "Roy, Uma", "2001", "Reeds")])
  entries: [(Str, Str)] = [("roy2001", ""), ("roy", "volume=1"), ("roy", "volume=2")]
  expect import_reeds(edit open, entries)
    == [:taken_for("roy"), :added("roy2001"), :added("roy2001-2")]
  expect import_reeds(edit open, entries)
    == [:taken_for("roy"), :taken_for("roy2001"), :taken_for("roy2001-2")]
}
