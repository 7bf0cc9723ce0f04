import ./fixtures { authors, book, having, marked, work }
import ./rich { Flaw }
import ./source { Detail, Kind, Source }

// The reference in each of the three styles, and then the first footnote.
fn written(cited: Source, shows_gaps: Bool = false) -> List<Text> {
  references = Style.all.map(it => marked(it.reference(Citable { source: cited, shows_gaps })))
  references + [marked(Style.footnote.first_citation(Citable { source: cited }, 1))]
}

test "a book" {
  expect written(book("a", "Ng, Al Bo; O'Hara, Di", "2020")) == [
    "Ng, A. B., & O’Hara, D. (2020). *Tides*. Faber.",
    "A. B. Ng and D. O’Hara, *Tides*. Faber, 2020.",
    "Ng, Al Bo, and Di O’Hara. *Tides*. Faber, 2020.",
    "Al Bo Ng and Di O’Hara, *Tides* (Faber, 2020)",
  ]
}

test "an article" {
  article = work("a", :article, "Ng, Al; Ito, Bo; Roy, Cy; Fox, Di", [
    (:title, "Why Tides?"), (:journal, "Sea"), (:year, "1999"), (:volume, "7"), (:issue, "2"),
    (:pages, "10-19"), (:link, "10.1/x"),
  ])
  expect written(article) == [
    "Ng, A., Ito, B., Roy, C., & Fox, D. (1999). Why Tides? *Sea*, *7*(2), 10–19. https://doi.org/10.1/x",
    "A. Ng, B. Ito, C. Roy, and D. Fox, “Why Tides?,” *Sea*, vol. 7, no. 2, pp. 10–19, 1999. https://doi.org/10.1/x",
    "Ng, Al, Bo Ito, Cy Roy, and Di Fox. “Why Tides?” *Sea* 7, no. 2 (1999): 10–19. https://doi.org/10.1/x.",
    "Al Ng et al., “Why Tides?,” *Sea* 7, no. 2 (1999)",
  ]
}

test "a chapter" {
  chapter = work("a", :chapter, "Ng, Al", [
    (:title, "Neaps"), (:book_title, "Tides"), (:editors, "Bo Ito"), (:publisher, "Faber"),
    (:year, "2001"), (:pages, "5--9"),
  ])
  expect written(chapter) == [
    "Ng, A. (2001). Neaps. In Bo Ito (Ed.), *Tides* (pp. 5–9). Faber.",
    "A. Ng, “Neaps,” in *Tides*, Bo Ito, Ed. Faber, 2001, pp. 5–9.",
    "Ng, Al. “Neaps.” In *Tides*, edited by Bo Ito, 5–9. Faber, 2001.",
    "Al Ng, “Neaps,” in *Tides*, ed. Bo Ito (Faber, 2001)",
  ]
}

test "an organization's web page, which has no date" {
  expect written(work("a", :web_page, "Met Office", [(:title, "Fog"), (:link, "met.test/fog")]))
    == [
      "Met Office. (_n.d._). *Fog*. met.test/fog",
      "Met Office, “Fog,” _n.d._ met.test/fog",
      "Met Office. “Fog.” _n.d._ met.test/fog.",
      "Met Office, “Fog,” _n.d._, met.test/fog",
    ]
}

test "gaps are underlined in the preview, and close up neatly in what's handed in" {
  article = work("a", :article, "", [(:title, "Fog"), (:year, "1999")])
  expect written(article, shows_gaps: true)[..3] == [
    "_author?_ Fog. (1999). _journal?_, _volume?_, _pages?_",
    "_author?_, “Fog,” _journal?_, vol. _volume?_, _pages?_, 1999.",
    "_author?_ “Fog.” _journal?_ _volume?_ (1999): _pages?_",
  ]
  expect written(article) == ["Fog. (1999).", "“Fog,” 1999.", "“Fog.” (1999).", "“Fog,” (1999)"]
}

const needed: [(Kind, [Detail])] = [
  (:book, [:authors, :title, :year, :publisher]),
  (:article, [:authors, :title, :year, :journal, :volume, :pages]),
  (:chapter, [:authors, :title, :year, :book_title, :publisher, :pages]),
  (:web_page, [:authors, :title, :year, :link]),
]

test "whichever details are left out, each style underlines just those that are needed" {
  (kind, wanted) = each(needed)
  details = [Detail.authors] + kind.details()
  for choice in 0..1 << details.size {
    var given = List<Detail>()
    for at, detail in details {
      if ((choice >> at) & 1) == 1 { given.push(detail) }
    }

    names = if given.has(:authors) { "Ng" } else { "" }
    cited = work("a", kind, names, given.map(it => (it, "7"[..])))
    if kind == :book and given.has(:editors) { given.push(:authors) }
    expected = wanted.filter(it => not given.has(it)).map(it => Flaw.missing("a", it))
    for chosen in Style.all {
      spans = chosen.reference(Citable { source: cited, shows_gaps: true })
      expect Set.of(spans.filter_map(it => it.flaw)) == Set.of(expected)
      expect not marked(chosen.reference(Citable { source: cited })).has('?')
    }
  }
}

// "others" is how a library has always held the end of a list that was cut short.
test "a list that was cut short names its authors with no conjunction, and then says et al." {
  expect written(book("a", "LeCun, Yann; Ng, Al; others", "1998", "Nets")) == [
    "LeCun, Y., Ng, A., et al. (1998). *Nets*. Faber.",
    "Y. LeCun, A. Ng, et al., *Nets*. Faber, 1998.",
    "LeCun, Yann, Al Ng, et al. *Nets*. Faber, 1998.",
    "Yann LeCun et al., *Nets* (Faber, 1998)",
  ]
  expect written(book("a", "Ng, Al; Others, Pat", "1998"))[3]
    == "Al Ng and Pat Others, *Tides* (Faber, 1998)"
}

test "a list that was cut short is cited as a long one is" {
  chosen = each(Style.all)
  kind = each(Kind.all)
  named = each("Met Office", "Ng, Al", "Ng, Al; Ito, Bo", "Ng; Ito; Roy", "Ng; Ito; Roy; Fox")
  cut = Citable { source: work("a", kind, "{named}; others", []) }
  long = Citable { source: work("a", kind, "{named}; Day; Orr; Poe", []) }
  expect chosen.first_citation(cut, 1) == chosen.first_citation(long, 1)
  expect chosen.later_citation(cut, 1) == chosen.later_citation(long, 1)
  expect cut.subject() == long.subject()

  entry = marked(chosen.reference(cut))
  (byline, rest) = entry.cut_text(" et al.")
  expect rest is not none and authors(named).all(it => byline.contains(it.family))
  expect not ["others", " and ", "&"].any(it => entry.contains(it))
}

fn with_all_five(plain: Source) -> Source {
  having(
    plain,
    editors: "Ito, Kei",
    translators: "Roy, Uma",
    edition: "2",
    volume: "3",
    original_year: "1920",
  )
}

test "a book with an editor, a translator, an edition, a volume and an original year" {
  expect written(with_all_five(book("a", "Ng, Al", "2020"))) == [
    "Ng, A. (2020). *Tides* (K. Ito, Ed.; U. Roy, Trans.; 2nd ed., Vol. 3). Faber. (Original work published 1920)",
    "A. Ng, *Tides*, K. Ito, Ed., U. Roy, Trans., 2nd ed., vol. 3. Faber, 2020. First published 1920.",
    "Ng, Al. *Tides*. Edited by Kei Ito. Translated by Uma Roy. 2nd ed. Vol. 3. Faber, 2020. First published 1920.",
    "Al Ng, *Tides*, ed. Kei Ito, trans. Uma Roy, 2nd ed., vol. 3 (1920; Faber, 2020)",
  ]
}

test "a chapter with all five, whose link stays last" {
  chapter = work("a", :chapter, "Ng, Al", [
    (:title, "Ebb"), (:book_title, "Tides"), (:publisher, "Faber"), (:year, "2020"),
    (:pages, "5-9"), (:link, "sea.test"),
  ])
  expect written(with_all_five(chapter)) == [
    "Ng, A. (2020). Ebb. In K. Ito (Ed.), *Tides* (U. Roy, Trans.; 2nd ed., Vol. 3, pp. 5–9). Faber. (Original work published 1920) sea.test",
    "A. Ng, “Ebb,” in *Tides*, K. Ito, Ed., U. Roy, Trans., 2nd ed., vol. 3. Faber, 2020, pp. 5–9. First published 1920. sea.test",
    "Ng, Al. “Ebb.” In *Tides*, edited by Kei Ito, translated by Uma Roy, 2nd ed., vol. 3, 5–9. Faber, 2020. First published 1920. sea.test.",
    "Al Ng, “Ebb,” in *Tides*, ed. Kei Ito, trans. Uma Roy, 2nd ed., vol. 3 (1920; Faber, 2020)",
  ]
}

test "several editors or translators are joined as each style joins authors" {
  tides = book("a", "Ng, Al", "2020")
  expect written(having(tides, editors: "Ito, Kei; O'Hara, Di", translators: "Roy, Uma; others"))
    == [
      "Ng, A. (2020). *Tides* (K. Ito & D. O’Hara, Eds.; U. Roy et al., Trans.). Faber.",
      "A. Ng, *Tides*, K. Ito and D. O’Hara, Eds., U. Roy et al., Trans. Faber, 2020.",
      "Ng, Al. *Tides*. Edited by Kei Ito and Di O’Hara. Translated by Uma Roy et al. Faber, 2020.",
      "Al Ng, *Tides*, ed. Kei Ito and Di O’Hara, trans. Uma Roy et al. (Faber, 2020)",
    ]
  expect written(having(tides, editors: "Food and Drug", translators: "Roy; Fox; Day; Orr")) == [
    "Ng, A. (2020). *Tides* (Food and Drug, Ed.; Roy, Fox, Day, & Orr, Trans.). Faber.",
    "A. Ng, *Tides*, Food and Drug, Ed., Roy, Fox, Day, and Orr, Trans. Faber, 2020.",
    "Ng, Al. *Tides*. Edited by Food and Drug. Translated by Roy, Fox, Day, and Orr. Faber, 2020.",
    "Al Ng, *Tides*, ed. Food and Drug, trans. Roy et al. (Faber, 2020)",
  ]
}

test "whichever of the five a source has is printed once, and the rest leave no trace" (
  has: [Bool; 8],
) {
  kind = each(Kind.book, :chapter)
  typed = ["Ito", "Roy", "2nd", "33", "1920", "Ng", "Tides", "Faber"]
  given = List.filled_by(8, at => if has[at] { typed[at] } else { "" })
  cited = work("a", kind, given[5], [
    (:edition, given[2]),
    (:volume, given[3]),
    (:original_year, given[4]),
    (:title, given[6]),
    (:publisher, given[7]),
  ])

  for text in written(having(cited, editors: given[0], translators: given[1])) {
    for at in 0..5 { expect text.count(typed[at]) == Int(has[at]) }
    words = text.lower_ascii().replace("2nd ed.", "").replace("untitled", "")
    expect ["ed.", "edited"].any(it => words.contains(it)) == has[0]
    expect (words.contains("trans"), words.contains("vol.")) == (has[1], has[3])
    expect has[4] or not words.contains("published")
    expect not ["..", ",,", " ,", " .", "()", "(;", "(,", ";)", ",)", "  "].any(
      it => text.contains(it)
    )
  }
}

test "an edited book names its editors once, at the front, and has nothing underlined" {
  salt = book("a", "", "1999", "Salt")
  by_two = having(salt, editors: "Ito, Kei; Roy, Uma", edition: "Revised edition")
  expect written(by_two, shows_gaps: true) == [
    "Ito, K., & Roy, U. (Eds.). (1999). *Salt* (Revised ed.). Faber.",
    "K. Ito and U. Roy, Eds., *Salt*, Revised ed. Faber, 1999.",
    "Ito, Kei, and Uma Roy, eds. *Salt*. Revised ed. Faber, 1999.",
    "Kei Ito and Uma Roy, eds., *Salt*, Revised ed. (Faber, 1999)",
  ]
  expect by_two.missing().is_empty()
  expect written(having(salt, editors: "Ito, Kei")) == [
    "Ito, K. (Ed.). (1999). *Salt*. Faber.",
    "K. Ito, Ed., *Salt*. Faber, 1999.",
    "Ito, Kei, ed. *Salt*. Faber, 1999.",
    "Kei Ito, ed., *Salt* (Faber, 1999)",
  ]
}

test "translators and a chapter's editors don't stand in for authors" {
  chapter = work("a", :chapter, "", [(:title, "Ebb"), (:year, "1999")])
  cited = each(having(book("a", "", "1999"), translators: "Ito"), having(chapter, editors: "Ito"))
  expect cited.missing().has(:authors)
  expect written(cited, shows_gaps: true)[..3].all(it => it.starts_with("_author?_"))
  expect not marked(each(Style.all).later_citation(Citable { source: cited }, 1)).contains("Ito")
}
