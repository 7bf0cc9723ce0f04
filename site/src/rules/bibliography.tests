import ./fixtures { book, having, library_of, marked, work }
import ./source { Kind }

fn mentions(keys: [Text]) -> List<Mention> { keys.map(it => Mention { key: it }) }

// Cites all the sources, and returns how each is cited again, in the order that they were given.
fn citations(chosen: Style, sources: [Source]) -> List<Text> {
  listed = Bibliography(chosen, library_of(sources), sources.map(it => Mention { key: it.key }))
  sources.map(it => listed.entry(it.key)?.later.text else "unlisted")
}

test "nothing is added where sources already differ" {
  expect citations(:author_date, [book("a", "Ng, Al", "2020"), book("b", "Ng, Bo", "2021")])
    == ["Ng, 2020", "Ng, 2021"]
}

test "namesakes get initials, and one author's works get letters in the order of their titles" {
  sources = [
    book("a", "Ng, Al", "2020", "Mist"), book("b", "Ng, Bo", "2020"),
    book("c", "Ng, Al", "2020", "The Fog"),
  ]
  expect citations(:author_date, sources) == ["A. Ng, 2020b", "B. Ng, 2020", "A. Ng, 2020a"]
}

test "given names are spelled out only if they show that there are two people" {
  expect citations(:author_date, [book("a", "Ng, Al", "2020"), book("b", "Ng, Amy", "2020")])
    == ["Al Ng, 2020", "Amy Ng, 2020"]
  expect citations(:author_date, [book("a", "Ng, A.", "2020"), book("b", "Ng, Amy", "2020")])
    == ["Ng, 2020a", "Ng, 2020b"]
}

test "a suffix tells a father from his son, and initials that are run together aren't a name" {
  kings = [book("a", "King, Martin, Jr.", "1963"), book("b", "King, Martin, Sr.", "1963")]
  expect citations(:author_date, kings) == ["M. King, Jr., 1963", "M. King, Sr., 1963"]
  expect citations(:author_date, [book("a", "Ng, AB", "2020"), book("b", "Ng, Al Bo", "2020")])
    == ["Ng, 2020a", "Ng, 2020b"]
}

test "et al. gives way to as many names as it takes" {
  sources = [book("a", "Ng; Ito; Roy; Fox", "2020"), book("b", "Ng; Day; Roy; Fox", "2020")]
  expect citations(:author_date, sources) == ["Ng, Ito, et al., 2020", "Ng, Day, et al., 2020"]
}

test "a list that was cut short keeps its et al., however many names it has to give" {
  sources = [
    book("a", "Ng; others", "2020"), book("b", "Ng; Ito; others", "2020"),
    book("c", "Ng; Ito; Roy", "2020"),
  ]
  expect citations(:author_date, sources)
    == ["Ng et al., 2020", "Ng, Ito, et al., 2020", "Ng, Ito, & Roy, 2020"]
  expect citations(:author_date, [book("a", "Ng; others", "2020"), book("b", "Ng; others", "2020")])
    == ["Ng et al., 2020a", "Ng et al., 2020b"]
}

test "sources with no date or no author are told apart too" {
  sources = [book("a", "Ng", ""), book("b", "Ng", ""), book("c", "", "", ""), book("d", "", "", "")]
  expect citations(:author_date, sources)
    == ["Ng, n.d.-a", "Ng, n.d.-b", "Untitled, n.d.-a", "Untitled, n.d.-b"]
}

test "capitals, spaces and the way that an accent was typed don't count as a difference" {
  sources = [
    book("a", "de Bré", "2020", "A"),
    book("b", each("De  Bré", "de Bre\u{301}", "de Bré\u{200b}"), "2020", "B"),
  ]
  expect citations(:author_date, sources).map(it => "{it.last_bytes(5)}").sorted()
    == ["2020a", "2020b"]
}

test "a letter that was typed as part of a year isn't given out twice" {
  sources = [book("a", "Ng", "2020"), book("b", "Ng", "2020"), book("c", "Ng", "2020a")]
  expect citations(:author_date, sources) == ["Ng, 2020a", "Ng, 2020b", "Ng, 2020a-a"]
}

test "short notes gain initials, the whole title, the year, and at last a letter" {
  expect citations(:footnote, [book("a", "Ng, Al", "1990"), book("b", "Ng, Bo", "2020")])
    == ["A. Ng, Tides", "B. Ng, Tides"]
  expect citations(:footnote, [
    book("a", "Ng", "1990", "Tides: East"), book("b", "Ng", "2020", "Tides: West"),
  ]) == ["Ng, Tides: East", "Ng, Tides: West"]
  expect citations(:footnote, [
    book("a", "Ng", "1990"), book("b", "Ng", "2020"), book("c", "Ng", "2020"),
  ]) == ["Ng, Tides (1990)", "Ng, Tides (2020a)", "Ng, Tides (2020b)"]
}

test "a source that isn't cited changes no citation" {
  shelf = library_of([book("a", "Ng", "2020"), book("b", "Ng", "2020")])
  expect Bibliography(:author_date, shelf, mentions(["b", "typo", "b"])).entries
      .map(it => it.first.text)
    == ["Ng, 2020"]
}

test "each style has its own order" {
  shelf = library_of([
    book("late", "Ng, Al", "2020", "The Fog"),
    book("early", "Ng, Al", "999", "Mist"),
    book("pair", "Ng, Al; Ito, Bo", "900"),
    book("anon", "", "2000", "A Guide"),
    book("accent", "Éluard", "2000"),
  ])
  cited = mentions(["pair", "late", "pair", "anon", "early", "accent"])
  orders = Style.all.map(
    it => Bibliography(it, shelf, cited).entries.map(entry => "{entry.key()}").join(" ")
  )
  expect orders
    == ["accent anon early late pair", "pair late anon early accent", "accent anon late early pair"]
}

test "whatever tells two citations apart can be found in their entries" {
  shelf = library_of([
    book("a", "Ng, Al", "2020"), book("b", "Ng, Amy", "2020"), book("c", "Ng, Amy", "2020", "Fog"),
  ])
  entries =
    Bibliography(:author_date, shelf, mentions(["a", "b", "c"])).fair_copy().map(it => marked(it))
  expect entries == [
    "Ng, Al. (2020). *Tides*. Faber.",
    "Ng, Amy. (2020a). *Fog*. Faber.",
    "Ng, Amy. (2020b). *Tides*. Faber.",
  ]
}

test "a book's short note has its volume before any year, and a chapter's has none" {
  expect citations(:footnote, [
    having(book("a", "Ng", "2020"), edition: "11", volume: "3"),
    having(book("b", "Ng", "2024"), edition: "21", volume: "3"),
    having(work("c", :chapter, "Ng", [(:title, "Ebb")]), volume: "3"),
  ]) == ["Ng, Tides, vol. 3 (2020)", "Ng, Tides, vol. 3 (2024)", "Ng, “Ebb”"]
}

fn order_of(chosen: Style, sources: [Source]) -> Text {
  listed = Bibliography(chosen, library_of(sources), sources.map(it => Mention { key: it.key }))
  listed.entries.map(it => "{it.key()}").join(" ")
}

test "a tie goes by edition and then by volume, with a blank before 2, and 2 before 10" {
  kind = each(Kind.book, :chapter)
  sources = [
    ("a", "Revised", ""), ("b", "10", ""), ("c", "2", "10"), ("d", "2nd edition", "2"),
    ("e", "2", ""), ("f", "", "10"), ("g", "", "2"), ("h", "", ""), ("i", "", ""),
  ].map(it => having(work(it.0, kind, "Ng", []), edition: it.1, volume: it.2))
  expect order_of(each(Style.author_date, :footnote), sources) == "h i g f e d c b a"
  expect order_of(:numbered, sources) == "a b c d e f g h i"
}

test "a volume doesn't outrank a title, or move an article" {
  chosen = each(Style.author_date, :footnote)
  expect order_of(chosen, [
    having(book("a", "Ng", "2020"), volume: "1"),
    having(book("b", "Ng", "2020", "Fog"), volume: "2"),
  ]) == "b a"
  expect order_of(chosen, [
    work("a", :article, "Ng", [(:volume, "9")]),
    work("b", :article, "Ng", [(:volume, "2")]),
  ]) == "a b"
}
