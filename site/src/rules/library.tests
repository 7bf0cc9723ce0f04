import ./fixtures { authors, book, library_of }

test "a key is suggested from the author and the year, and is never one that's taken" {
  shelf = library_of([book("ng2020", "Ng", "2020"), book("ng2020-2", "Ng", "2020")])
  expect shelf.suggest_key(authors("Ng, Al"), "Tides", "2020") == "ng2020-3"
  expect shelf.suggest_key(authors("García Márquez, G"), "", "1967") == "garciamarquez1967"
  expect shelf.suggest_key([], "The Cloud of Unknowing", "") == "cloud"
  expect shelf.suggest_key(authors("鲁迅"), "", "1918") == "source1918"
}

test "a saved library with a repeated or malformed key isn't read" {
  expect json.try_decode<Library>(`{"sources":[{"key":"a"},{"key":"b"}]}`) is not none
  expect json.try_decode<Library>(`{"sources":[{"key":"a"},{"key":"a"}]}`) is none
  expect json.try_decode<Library>(`{"sources":[{"key":"a b"}]}`) is none
}
