import ./fixtures { book, library_of }

test "a change of key reaches its citations, and nothing that only resembles one" {
  var open = Project {
    essay: `é @a [4], [@ab; @a] me@a \@a @a-b ^[@a]`,
    library: library_of([book("a", "Ng", "2020")]),
  }

  expect open.save_source(book("ng", "Ng", "2020"), "a")
  expect open.essay == `é @ng [4], [@ab; @ng] me@a \@a @a-b ^[@ng]`
  expect open.library.sources == [book("ng", "Ng", "2020")]
}

test "a source can't take another's key" {
  before = Project {
    essay: "@a @b",
    library: library_of([book("a", "Ng", "1"), book("b", "Ito", "2")]),
  }

  var after = copy before
  expect not after.save_source(book("b", "Ng", "1"), each(some("a"), none))
  expect after == before
}
