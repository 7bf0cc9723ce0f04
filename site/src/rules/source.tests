import ./fixtures { book, work }

test "each kind of source needs its own details" {
  expect work("a", :book, "", []).missing() == [:authors, :title, :publisher, :year]
  expect work("a", :article, "Ng", []).missing() == [:title, :journal, :year, :volume, :pages]
  expect work("a", :chapter, "Ng", []).missing() == [:title, :book_title, :publisher, :year, :pages]
  expect work("a", :web_page, "Ng", []).missing() == [:title, :year, :link]
  expect book("a", "Ng", "2020").missing().is_empty()
}

test "a detail that's only spaces is missing" {
  expect book("a", "Ng", " \u{a0}\t").missing() == [:year]
}
