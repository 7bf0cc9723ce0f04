import ../formats/bibtex { read_entries }
import ./fixtures { book, library_of }

test "a change of key reaches its citations, and nothing that only resembles one" {
  var open = Project {
    essay: `é @a [4], [@ab; @a] me@a \@a @a-b ^[@a]`,
    library: library_of([book("a", "Ng", "2020")]),
  }

  expect open.save_source(book("ng", "Ng", "2020"), "a")
  expect open.essay == `é @ng [4], [@ab; @ng] me@a \@a @a-b ^[@ng]`
  expect open.library.sources == [book("ng", "Ng", "2020")]
}

test "a source can't take another's key" {
  before = Project {
    essay: "@a @b",
    library: library_of([book("a", "Ng", "1"), book("b", "Ito", "2")]),
  }

  var after = copy before
  expect not after.save_source(book("b", "Ng", "1"), each(some("a"), none))
  expect after == before
}

fn imported(entries: [Str]) -> Library {
  var open = Project { essay: "", library: Library() }
  _ = open.import_sources(read_entries(entries.join("\n")))
  open.library
}

test "two articles with one key, author, title and year are both imported" {
  shelf = imported([
    `@article{ng2020editorial, author={Ng, Al}, title={Editorial}, journal={Sea}, year=2020}`,
    `@article{ng2020editorial, author={Ng, Al}, title={Editorial}, journal={Land}, year=2020}`,
  ])
  expect shelf.sources.map(it => it.get(:journal)) == ["Sea", "Land"]
}

test "two volumes of a book are both imported, though a book keeps no volume" {
  shelf = imported([
    `@book{one, author={Feynman, Richard}, title={Lectures}, volume=1, year=1963}`,
    `@book{two, author={Feynman, Richard}, title={Lectures}, volume=2, year=1963}`,
  ])
  expect shelf.has("one") and shelf.has("two")
}

test "an entry that needs a new key doesn't take a later entry's" {
  shelf = imported([
    `@book{Ng.2020, author={Ng, Al}, title={Fog}, year=2020}`,
    `@book{ng2020, author={Ng, Al}, title={Tides}, year=2020}`,
  ])
  expect shelf.get("ng2020")?.get(:title) == "Tides"
}
