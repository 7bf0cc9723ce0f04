import ./fixtures { book, having }

fn found(query: Str) -> Text {
  sources = [
    book("a", "Abel", "1990", "Smart Gold"),
    book("b", "Baker", "2001", "Mars Rising"),
    book("m", "Márquez, Gabriel", "1967", "Solitude"),
  ]
  search(sources, query).map(it => "{it.key}").join(" ")
}

test "a whole key comes first, then an author, a title's word and a part of a word" {
  expect found("") == "a b m"
  expect found("MAR") == "m b a"
  expect found("g") == "a m b"
  expect found("b") == "b a m"
  expect found("sol gab 1967") == "m"
  expect found("baker gold") == ""
}

test "the end of a list that was cut short isn't a name to find" {
  cut = book("a", "Ng; others", "2020")
  expect byline(cut) == "Ng et al. 2020"
  expect search([cut], "others").is_empty()
}

test "an edited book is found by its editors, and listed under them" {
  salt = having(book("salt", "", "1999", "Salt"), editors: "Ito, Kei; Roy, Uma", translators: "Fox")
  expect byline(salt) == "Ito and Roy 1999"
  expect search([salt], each("roy", "kei")) == [salt] and search([salt], "fox").is_empty()
}

test "one of many volumes is found by its number" {
  volumes =
    List.filled_by(12, at => having(book("k{at}", "Roy", "1999", "Reeds"), volume: "{at + 1}"))
  expect search(volumes, "reeds 12").map(which_book) == ["vol. 12"]
}
