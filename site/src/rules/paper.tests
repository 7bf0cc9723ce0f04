// The proofs cover the decisions. This follows the brief's rules all the way from the typed text to
// the printed words, with sources that are drawn from so few details that most of them clash.
import ./fixtures { book, having, library_of, work }
import ./parse { parse_essay }
import ./printed { paper_of, printed }
import ./rich { plain }
import ./source { Kind, Source }
import ./style { Style }
import ./typeset { typeset }

type Pick = Int where 0 <= it < 6
type NamePick = Int where 0 <= it < 9
type Clashing { kind: Kind, names: NamePick, year: Pick, title: Pick, more: Pick, is_edited: Bool }

const names: [Str] = [
  "Ng, Al", "Ng, A.", "Ng, Amy; Ito; Roy", "Ng; Ito", "Ng and Ito", "Ng, Al; others",
  "Ng; Ito; others", "Ng et al.", "",
]

const years: [Str] = ["2020", "2020", "2020a", "2020b", "n.d.", ""]
const titles: [Str] = ["Tides", "Tides.", "The Tides: East", "Ng", "Untitled", ""]

// An edition, a volume and an original year.
const more_details: [(Str, Str, Str)] = [
  ("", "", ""), ("2", "", ""), ("", "12", ""), ("", "1-2", "1920"), ("2", "12", "1950"),
  ("", "", "1920"),
]

const between_keys: [Str] = ["; ", ", ", " and ", " with ", ", as cited in ", ", ch. 2, quoted in "]

fn sources_of(sources: [Clashing]) -> List<Source> {
  List.filled_by(sources.size, at => {
    drawn = sources[at]
    (authors, editors) = if drawn.is_edited {
      ("", names[drawn.names])
    } else {
      (names[drawn.names], "")
    }

    cited = work("s{at}", drawn.kind, authors, [
      (:year, years[drawn.year]),
      (:title, titles[drawn.title]),
    ])
    if not drawn.kind.has_book() { return cited }
    (edition, volume, original) = more_details[drawn.more]
    having(cited, editors: editors, edition: edition, volume: volume, original_year: original)
  })
}

// Each group is a citation. An empty one is an aside, and a pick past the sources is an unknown
// key.
fn clashing_paper(
  chosen: Style,
  sources: [Clashing],
  groups: [List<Pick>],
  between: Pick = 0,
) -> Paper {
  lines = groups.map(group => if group.is_empty() {
    "^[So.]"
  } else {
    "[{group.map(it => "@s{it}").join(between_keys[between])}]"
  })

  paper_of(chosen, lines.join("\n"), sources_of(sources))
}

// With footnotes, a citation's words are those of its note.
fn words_of(piece: Piece) -> Text { printed([piece], notes: :words) }

test "two different sources are never printed alike" (chosen: Style, sources: [Clashing; 6]) {
  // Each is cited twice, to see both its first and its later form.
  groups = List.filled_by(12, at => List.filled(1, Pick(at % 6)))
  citations = clashing_paper(chosen, sources, groups).paragraphs.map(it => words_of(it.pieces[0]))
  for j in 0..12 {
    for i in 0..j {
      expect citations[i] != citations[j] or groups[i] == groups[j]
    }
  }
}

test "the bibliography has each cited source once, and no other" (
  chosen: Style,
  sources: [Clashing; 5],
  groups: List<List<Pick>>,
  between: Pick,
) {
  listed = clashing_paper(chosen, sources, groups, between: between).bibliography.entries
    .map(it => "{it.key()}")
  var expected = List<Text>()
  for pick in groups.flatten() {
    if pick < sources.size { expected.push_unique("s{pick}") }
  }

  expect listed.sorted() == expected.sorted()
  if chosen == :numbered { expect listed == expected }
}

test "ibid. is printed just where the previous note cites that source alone" (
  sources: [Clashing; 5],
  groups: List<List<Pick>>,
  between: Pick,
) {
  for at, note in clashing_paper(:footnote, sources, groups, between: between).notes() {
    previous = groups.get(at - 1) else []
    is_same_again = groups[at].first() is some(first)
      and first < sources.size
      and not previous.is_empty()
      and previous.all(it => it == first)
    words = words_of(:note(note))
    expect note.number == at + 1
    expect words.starts_with("Ibid.") == is_same_again and not words.contains("ibid.")
  }
}

test "authors who are named in a sentence are told apart too" (sources: [Clashing; 6]) {
  listed = clashing_paper(:author_date, sources, [[0, 1, 2, 3, 4, 5]]).bibliography
  narrative = typeset(parse_essay("@s0\n@s1\n@s2\n@s3\n@s4\n@s5"), listed)
  expect Set.of(narrative.paragraphs.map(it => words_of(it.pieces[0]))).size == 6
}

// Cites @a and @b once, and returns how each of the `later` citations is then printed.
fn cited_again(chosen: Style, sources: [Source], later: [Str]) -> List<Text> {
  finished = paper_of(chosen, "[@a; @b]\n{later.join("\n")}", sources)
  finished.paragraphs[1..].map(it => words_of(it.pieces[0]))
}

fn by_ng(title: Str, other_title: Str) -> List<Source> {
  [book("a", "Ng, Al", "2020", title), book("b", "Ng, Al", "2021", other_title)]
}

test "a page, a place or a remark doesn't turn one title into another" {
  ending = each("1914", "1914–18", "Part 2", "1914 and After")
  title = "War{each(", ", " ")}{ending}"
  expect cited_again(:footnote, by_ng("War", title), ["[@a, {ending}]", "[@b]"])
    == ["Ng, War (2020), {ending}.", "Ng, {title} (2021)."]
  expect cited_again(:footnote, by_ng("War", title), ["[@a, {ending}]", "[@b, 5]"])
    == ["Ng, War (2020), {ending}.", "Ng, {title} (2021), 5."]
}

test "sources that a page makes alike are told apart in the usual order" {
  war = book("a", "Ng, Al", "2020", "War")
  later: [Str] = ["[@a, 1914]", "[@b]"]
  expect cited_again(:footnote, [war, book("b", "Ng, Bo", "2020", "War, 1914")], later)
    == ["A. Ng, War, 1914.", "B. Ng, War, 1914."]
  expect cited_again(:footnote, [war, book("b", "Ng, Al", "2020", "War, 1914")], later)
    == ["Ng, War (2020), 1914.", "Ng, War, 1914 (2020)."]
}

test "a place doesn't turn one year into another" {
  sources = [book("a", "Ng", "2020"), book("b", "Ng", "2020, May 4")]
  expect cited_again(:author_date, sources, ["[@a, May 4]", "[@b]"])
    == ["(Ng, 2020a, May 4)", "(Ng, 2020, May 4b)"]
}

test "a page doesn't turn a short note into another source's first" {
  sources = [
    work("a", :web_page, "NASA", [(:title, "Moon"), (:year, "2001")]),
    work("b", :web_page, "NASA", [(:title, "Moon, 12"), (:year, "1969")]),
  ]
  listed =
    Bibliography(:footnote, library_of(sources), parse_essay("[@a, 12, 1969; @b]").mentions())
  expect listed.entries.map(it => it.first.text)
    == ["NASA, “Moon,” 2001", "NASA, “Moon, 12,” 1969a"]
}

test "nothing is added for pages that leave two sources apart" {
  expect cited_again(:footnote, by_ng("War", "War, 1914"), ["[@a, 191]", "[@b]"])
    == ["Ng, War, 191.", "Ng, War, 1914."]
  expect cited_again(:footnote, by_ng("Letters 1", "Letters 12"), ["[@a, 23]", "[@b, 3]"])
    == ["Ng, Letters 1, 23.", "Ng, Letters 12, 3."]
}

// A number can't take a letter, so the search for a free citation would never end.
test "section 2 of source 1 isn't taken for source 12" {
  sources = List.filled_by(12, at => book("s{at}", "Ng", "2020"))
  essay = "[{sources.map(it => "@{it.key}").join("; ")}]\n[@s0, §2; @s11]"
  finished = paper_of(:numbered, essay, sources)
  expect words_of(finished.paragraphs[1].pieces[0]) == "[1, §2; 12]"
}

test "a book that's called Ibid isn't taken for the source before it" {
  sources = [book("a", "Ng", "2020"), book("b", "", "2004", "Ibid: A Life")]
  expect cited_again(:footnote, sources, ["[@a]", "[@a]", "[@b]"])
    == ["Ng, Tides.", "Ibid.", "Ibid (2004a)."]
}

// Each of these is another with a page, a place or a remark after it.
const endings: [Str] = ["", ", 12", ", 12, 14", ", ch. 2", ", 12, my italics", ", 2020"]

type Extended { kind: Kind, has_given_name: Bool, title_ending: Pick, year_ending: Pick }

test "two different sources are never printed alike with their pages" (
  chosen: Style,
  sources: [Extended; 4],
  cited_at: [[Pick; 3]; 4],
) {
  shelf = List.filled_by(sources.size, at => {
    drawn = sources[at]
    work("s{at}", drawn.kind, if drawn.has_given_name { "Ng, Al" } else { "Ng" }, [
      (:title, "Tides{endings[drawn.title_ending]}"),
      (:year, "2020{endings[drawn.year_ending]}"),
    ])
  })

  for form in [
    "[KEY, PLACE]",
    "[see KEY, PLACE]",
    "KEY [PLACE]",
    "^[So [KEY, PLACE].]",
    "[-KEY, PLACE]",
  ] {
    lines = List.filled_by(12, at => {
      place = endings[cited_at[at % 4][at / 4]].trim_prefix(", ")
      form.replace("KEY", "@s{at % 4}").replace("PLACE", place).replace(" []", "")
    })

    var cited_by = Map<List<u8>, Int>()
    for at, paragraph in paper_of(chosen, lines.join("\n"), shelf).paragraphs {
      citation = words_of(paragraph.pieces[paragraph.pieces.size - 1])
      unpunctuated = citation.bytes.filter(it => it is 'a'..='z' | 'A'..='Z' | '0'..='9')
      expect cited_by.get_or_insert(unpunctuated, at % 4) == at % 4
    }
  }
}

// The essay's lines, and then the bibliography's.
fn as_printed(chosen: Style, sources: [Source], essay: Str) -> List<Text> {
  finished = paper_of(chosen, essay, sources)
  finished.paragraphs.map(it => printed(it.pieces, notes: :words))
    + finished.bibliography.fair_copy().map(it => plain(it))
}

test "an editor's books are sorted and lettered with those that they wrote" {
  sources = [
    book("ito", "Ito, Kei", "1999", "Salt"),
    having(book("brine", "", "1999", "Brine"), editors: "Ito, Kei"),
    having(book("many", "", "1999", "Reeds"), editors: "Ito, Kei; others"),
  ]
  expect as_printed(:author_date, sources, "[@many; @ito; @brine]") == [
    "(Ito, 1999a, 1999b; Ito et al., 1999)",
    "Ito, K. (Ed.). (1999a). Brine. Faber.",
    "Ito, K. (1999b). Salt. Faber.",
    "Ito, K., et al. (Eds.). (1999). Reeds. Faber.",
  ]
}

test "editors who stand in are cited and sorted just as authors would be" (
  chosen: Style,
  sources: [(NamePick, Pick, Pick, Bool); 6],
) {
  var written = List<Source>(), edited = List<Source>()
  for at, (name, year, title, is_edited) in sources {
    written.push(book("s{at}", names[name], years[year], titles[title]))
    anonymous = Source { ..written[at], authors: [] }
    edited.push(if is_edited { having(anonymous, editors: names[name]) } else { written[at] })
  }

  // The first line has the first notes, which say who is an editor.
  all = "[@s0; @s1; @s2; @s3; @s4; @s5]"
  essay = "{all}\n{all}\n@s0, @s1's [4] and @s2"
  expect as_printed(chosen, edited, essay)[1..3] == as_printed(chosen, written, essay)[1..3]
}

test "two volumes are lettered in their order, and a short note gives its volume" {
  sources = [
    having(book("roy", "Roy, Uma", "2001", "Reeds"), volume: "10"),
    having(book("roy2001", "Roy, Uma", "2001", "Reeds"), volume: "2"),
  ]
  expect as_printed(:author_date, sources, "[@roy, 5] [@roy2001, 5]") == [
    "(Roy, 2001b, p. 5) (Roy, 2001a, p. 5)",
    "Roy, U. (2001a). Reeds (Vol. 2). Faber.",
    "Roy, U. (2001b). Reeds (Vol. 10). Faber.",
  ]
  expect as_printed(:footnote, sources, "[@roy, 5]\n[@roy2001, 5]\n[@roy, 5]\n[@roy, 5]") == [
    "Uma Roy, Reeds, vol. 10 (Faber, 2001), 5.",
    "Uma Roy, Reeds, vol. 2 (Faber, 2001), 5.",
    "Roy, Reeds, vol. 10, 5.",
    "Ibid.",
    "Roy, Uma. Reeds. Vol. 2. Faber, 2001.",
    "Roy, Uma. Reeds. Vol. 10. Faber, 2001.",
  ]
}

test "a volume that's typed as a place doesn't turn one book into another" {
  sources = [book("a", "Ng", "2020"), having(book("b", "Ng", "2021"), volume: "3")]
  expect cited_again(:footnote, sources, ["[@a, vol. 3]", "[@b]"])
    == ["Ng, Tides (2020), vol. 3.", "Ng, Tides, vol. 3 (2021)."]
}

test "an original year is cited, but sources are sorted and lettered by their own" {
  sources = [
    having(book("ng", "Ng, Al", "2020"), original_year: "1920"),
    having(book("dunes", "Ng, Al", "2020", "Dunes"), original_year: "1950"),
    book("war", "Ng, Al", "2000", "War"),
  ]
  expect as_printed(:author_date, sources, "[@ng; @dunes; @war]\n@ng [12] argues") == [
    "(Ng, 2000, 1950/2020a, 1920/2020b)",
    "Ng (1920/2020b, p. 12) argues",
    "Ng, A. (2000). War. Faber.",
    "Ng, A. (2020a). Dunes. Faber. (Original work published 1950)",
    "Ng, A. (2020b). Tides. Faber. (Original work published 1920)",
  ]
}

test "an original year doesn't stand in for initials, or pass for a year that was typed so" {
  reprint = having(book("b", "Ng, Al", "2020"), original_year: "1920")
  expect cited_again(:author_date, [book("a", "Ng, Bo", "2020"), reprint], ["[@a]", "[@b]"])
    == ["(B. Ng, 2020)", "(A. Ng, 1920/2020)"]
  expect cited_again(:author_date, [book("a", "Ng, Al", "1920/2020"), reprint], ["[@a]", "[@b]"])
    == ["(Ng, 1920/2020)", "(Ng, 1920/2020a)"]
}

test "no two citations differ only in their original years" (sources: [Clashing; 6]) {
  lines = clashing_paper(:author_date, sources, [[0], [1], [2], [3], [4], [5]]).paragraphs
  looked_up = lines.map(it => words_of(it.pieces[0]).replace("1920/", "").replace("1950/", ""))
  expect Set.of(looked_up).size == 6
}

fn letters_of(text: Str) -> List<u8> { text.bytes.filter(it => not " ,.()-".has(it)) }

test "a minus leaves the name out just where no other source with one has that year" (
  sources: [Clashing; 6],
  has_minus: [Bool; 6],
) {
  lines = List.filled_by(6, at => "[{if has_minus[at] { "-" } else { "" }}@s{at}]")
  cited = paper_of(:author_date, lines.join("\n"), sources_of(sources)).paragraphs
    .map(it => words_of(it.pieces[0]))
  named = clashing_paper(:author_date, sources, [[0], [1], [2], [3], [4], [5]]).paragraphs
    .map(it => words_of(it.pieces[0]))

  // The date is a citation's last word, and any original year comes before a slash.
  dates = named.map(it => "({it.cut_last(' ').1 else ""}")
  looked_up = dates.map(it => letters_of(it.cut('/').1 else it))
  for at in 0..6 {
    is_shared = List
      .filled_by(6, other => other)
      .any(other => other != at and has_minus[other] and looked_up[other] == looked_up[at])
    expect cited[at] == if has_minus[at] and not is_shared { dates[at] } else { named[at] }
  }

  expect Set.of(cited.map(it => letters_of(it.replace("1920/", "").replace("1950/", "")))).size == 6
}
