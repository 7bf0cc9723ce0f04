import ./fixtures { book, having, work }

fn tides() -> Source { book("a", "Ng, Al", "2020") }

fn differ(a: Source, b: Source) -> Bool {
  expect are_different_works(a, b) == are_different_works(b, a)
  are_different_works(a, b)
}

test "editions, volumes and original years disagree unless they print alike, or one is blank" {
  (one, other, expected) = each(
    ("2", "3", true),
    ("12", "1-2", true),
    ("2", "Second", true),
    ("2", "2", false),
    ("Revised", "revised", false),
    ("2", "", false),
  )
  expect differ(having(tides(), edition: one), having(tides(), edition: other)) == expected
  expect differ(having(tides(), volume: one), having(tides(), volume: other)) == expected
  expect differ(having(tides(), original_year: one), having(tides(), original_year: other))
    == expected
}

expect are_copies(having(tides(), edition: "11"), having(tides(), edition: "11th ed."))

test "editors and translators disagree unless they may be the same people" {
  (one, other, expected) = each(
    ("Roy, Uma", "Roy, Ulf", true),
    ("Roy, Uma", "Fox, Uma", true),
    ("Roy, Al", "Roy, Alan", true),
    ("Roy, U. A.", "Roy, Uma Bo", true),
    ("Roy", "Roy; Fox", true),
    ("Roy", "Roy; others", true),
    ("Roy, Uma", "ROY, Úma", false),
    ("Roy, U.", "Roy, Uma Bo", false),
    ("Roy", "Roy, Uma", false),
    ("Roy, J.-P.", "Roy, Jean-Paul", false),
    ("Roy", "", false),
  )
  expect differ(having(tides(), editors: one), having(tides(), editors: other)) == expected
  expect differ(having(tides(), translators: one), having(tides(), translators: other)) == expected
}

test "a line of editors agrees with the same names, and with no others" {
  (line, names, expected) = each(
    ("Kei Ito and Uma Roy", "Ito, Kei; Roy, Uma", false),
    ("Kei Ito, Andy Fox, and Uma Roy", "Ito, Kei; Fox, Andy; Roy, Uma", false),
    ("Kei Ito, Uma Roy", "Ito, Kei; Roy, Uma", false),
    ("Ito, K. & Roy, U.", "Ito, Kei; Roy, Uma", false),
    ("Kei Ito and others", "Ito, Kei; others", false),
    ("Kei Ito et al.", "Ito, Kei; others", false),
    ("Kei Ito and Uma Roy", "Ito, Kei", true),
    ("Kei Ito", "Ito, Kei; Roy, Uma", true),
    ("Kei Ito", "Ito, Ken", true),
    ("Kei Roy and Uma Ito", "Ito, Kei; Roy, Uma", true),
  )
  older = work("a", :chapter, "Ng", [(:editors, line)])
  expect differ(older, having(work("b", :chapter, "Ng", []), editors: names)) == expected
}

test "an article's volume isn't one of the five" {
  volumes = ["1", "2"].map(it => work("a", :article, "Ng", [(:volume, it)]))
  expect not differ(volumes[0], volumes[1]) and not are_copies(volumes[0], volumes[1])
}
