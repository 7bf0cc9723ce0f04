// Sources, and short ways to make more, for the other tests.
import ./library { Library }
import ./rich { Span }
import ./source { Author, Detail, Kind, Source }

// `names` is written as in "Smith, Jane; Jones, Al".
pub fn authors(names: Str) -> List<Author> {
  names.split(';').list().filter(it => not it.is_blank()).map(name => {
    (family, given) = name.cut(',')
    Author { family: family.trim(), given: (given else "").trim() }
  })
}

pub fn work(key: Str, kind: Kind, names: Str, details: [(Detail, Str)]) -> Source {
  Source {
    key: "{key}",
    kind,
    authors: authors(names),
    details: Map.of(details, it => (it.0, "{it.1}")),
  }
}

pub fn book(key: Str, names: Str, year: Str, title: Str = "Tides") -> Source {
  work(key, :book, names, [(:title, title), (:year, year), (:publisher, "Faber")])
}

// Gives a source any of the five details that only books and chapters have.
pub fn having(
  plain: Source,
  editors: Str = "",
  translators: Str = "",
  edition: Str = "",
  volume: Str = "",
  original_year: Str = "",
) -> Source {
  var more = Source { ..plain, editors: authors(editors), translators: authors(translators) }
  for (detail, text) in [
    (Detail.edition, edition),
    (Detail.volume, volume),
    (Detail.original_year, original_year),
  ] {
    if not text.is_empty() { more.details[detail] = text }
  }

  more
}

// Most tests cite these. One that an essay doesn't cite makes no difference to it.
pub const books: List<Source> = [
  book("ng", "Ng, Al", "2020"),
  book("ng2", "Ng, Al", "2021", "Fog"),
  book("war", "Ng, Al", "2000", "War"),
  having(book("dunes", "Ng, Al", "2021", "Dunes"), original_year: "1950"),
  book("other_ng", "Ng, Bo", "2022", "Ice"),
  book("ito", "Ito, Kei", "1999", "Salt"),
  book("kelp", "Ito, Kei", "2020", "Kelp"),
  book("fen", "Ito, K.", "2005", "Fen"),
  having(book("brine", "", "2003", "Brine"), editors: "Ito, Kei"),
  book("roy", "Roy, Uma", "2001", "Reeds"),
  book("mud", "Roy, Uma", "", "Mud"),
  book("jones", "Jones, Al", "2000", "Fog"),
  book("pair", "Ito, Bo; Roy, Cy", "1999", "The Mist: A Life"),
  book("beo", "", "1998", "Beowulf"),
  book("dew", "Fox, Di", "2001", "Dew"),
  having(
    book("ebb", "Ng, Al", "1990", "Ebb"),
    editors: "King, Martin Luther, Jr.",
    translators: "Tolkien, JRR",
  ),
  work("fox", :article, "Fox, Di", [
    (:title, "Dew"), (:journal, "Sea"), (:year, "2001"), (:pages, "5-9"),
  ]),
]

pub fn library_of(sources: [Source]) -> Library {
  var all = Library()
  for added in sources { _ = all.add(added) }
  all
}

// Shows italics between stars, and whatever is underlined between underscores.
pub fn marked(spans: [Span]) -> Text {
  spans
    .map(span => {
      sign = if span.flaw is not none { "_" } else if span.is_italic { "*" } else { "" }
      "{sign}{span.text}{sign}"
    })
    .join("")
}

// Turns a number that a test has drawn into one of the choices.
pub fn one_of(choices: [Str], pick: u8) -> Text { choices[Int(pick) % choices.size] }

pub fn jumble_of(scraps: [Str], picks: [u8]) -> Text {
  picks.map(it => one_of(scraps, it)).join("")
}
