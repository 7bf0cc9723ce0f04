// Reads a drawn essay's paper as a person would, from its printed words alone. Each citation is
// looked up in the bibliography, and has to lead to the source and the page that were typed.
import ./drawn_essay { DrawnCitation, DrawnEssay, DrawnMention, DrawnPart }
import ./fixtures { book, library_of }
import ./paper { Paper, Piece, Printed }
import ./parse { parse_essay }
import ./promises { finished_paper }
import ./rich { plain }
import ./style { Style }

// These are s0 to s4, and s5 is unknown. A title or a year is enough to find one.
const works: [(Str, Str, Str)] = [
  ("Ng, Al", "2020", "Tides"), ("Ng, Al", "2021", "Fog"), ("Roy, Uma", "2001", "Reeds"),
  ("Ito, Kei", "1999", "Salt"), ("Ng, Bo", "2022", "Ice"),
]

fn paper_of(chosen: Style, drawn: DrawnEssay) -> Paper {
  sources = List.filled_by(works.size, at => book("s{at}", works[at].0, works[at].1, works[at].2))
  shelf = library_of(sources + [book("uncited", "Fox, Di", "1990", "Dew")])
  finished_paper(parse_essay(drawn.text()), chosen, shelf)
}

// Where a mention sends its reader.
data Lookup { title: Text, page: Text = "" }

fn meant(citation: DrawnCitation) -> List<Lookup> {
  citation.mentions()
    .map(it => Lookup { title: works.get(it.source)?.2 else "unknown", page: it.place.number })
}

fn family_of(name: Str) -> Text { name.cut(',').0 }

fn works_in(citation: DrawnCitation, has_minus: Bool) -> List<(Str, Str, Str)> {
  citation.mentions().filter(it => it.has_minus == has_minus).filter_map(it => works.get(it.source))
}

fn words_of(text: Str) -> List<Text> {
  words = text.split_in(ascii_set(" \t,;.()[]")).list().map(it => "{it.trim_suffix("’s")}")
  words.filter(it => not it.is_empty())
}

fn words_in(pieces: [Piece]) -> List<Text> {
  pieces.flat_map(piece => match piece {
    :words(spans) | :citation(Printed { words: spans, .. }) => words_of(plain(spans))
    :note(_) | :gap => []
  })
}

// Each citation's place and words, in reading order.
fn citations_in(pieces: [Piece]) -> List<(Int, List<Text>)> {
  pieces.flat_map(piece => match piece {
    :citation(printed) => [
      (printed.place else panic("only a footnote has its place instead"), words_in([piece])),
    ]
    :note(note) => if note.place is some(place) {
      [(place, words_in(note.pieces))]
    } else {
      citations_in(note.pieces)
    }
    :words(_) | :gap => []
  })
}

fn entries_of(finished: Paper) -> List<List<Text>> {
  finished.bibliography.fair_copy().map(it => words_of(plain(it)))
}

fn title_in(entry: [Text]) -> Text {
  works.first_where(it => entry.has(it.2))?.2 else "a work that isn't cited"
}

fn stands_for_a_source(chosen: Style, word: Str) -> Bool {
  match chosen {
    :author_date => works.any(it => it.1 == word)
    :numbered => word.cut_text("–").0.to_int() is some(0..=9)
    :footnote => works.any(it => it.2 == word)
  }
}

// A year or a title is looked for under the last `author` who was named.
fn leads_to(chosen: Style, author: Str, word: Str, entry: [Text]) -> Bool {
  if chosen != :numbered { return entry[0] == author and entry.has(word) }
  (low, high) = word.cut_text("–")
  low <= entry[0] <= (high else low)
}

// `previous` is what the reader made of the note before, if these words are a note. `unnamed` has
// the works whose authors the sentence is taken to name, until the citation names anyone.
fn look_up(
  finished: Paper,
  words: [Text],
  previous: [Lookup] = [],
  unnamed: [(Str, Str, Str)] = [],
) -> List<Lookup> {
  chosen = finished.bibliography.style
  entries = entries_of(finished)
  var found = List<Lookup>(), author = ""
  for word in words {
    if word is "Ibid" | "ibid" {
      found.push(found.last() else previous.last() else Lookup { title: "nothing" })
    } else if word == "@s5" {
      found.push(Lookup { title: "unknown" })
    } else if entries.any(it => it[0] == word) and chosen != :numbered {
      author = word
    } else if stands_for_a_source(chosen, word) {
      in_sentence = unnamed.first_where(it => it.1 == word).map(it => family_of(it.0)) else ""
      name = if author.is_empty() { in_sentence } else { author }
      titles = entries.filter(it => leads_to(chosen, name, word, it)).map(it => title_in(it))
      if titles.is_empty() { found.push(Lookup { title: "a work that isn't listed" }) }
      for title in titles { found.push(Lookup { title }) }
    } else if word[0].is_digit() and not works.any(it => it.1 == word) {
      found[found.size - 1].page = word
    }
  }

  found
}

test "a citation in the text leads to just the sources and pages that were typed" (
  drawn: DrawnEssay,
) {
  for chosen in [Style.author_date, :numbered] {
    finished = paper_of(chosen, drawn)
    printed = finished.paragraphs.flat_map(it => citations_in(it.pieces))

    // These styles may sort a citation, and give a repeat once.
    expect printed.size == drawn.citations().size
    for at, citation in drawn.citations() {
      found = look_up(finished, printed[at].1, unnamed: works_in(citation, true))
      expect Set.of(found) == Set.of(meant(citation))
    }
  }
}

fn families_of(mentions: [DrawnMention]) -> Set<Text> {
  Set.of(mentions.map(it => family_of(works[it.source].0)))
}

test "author-date names the authors of just the keys from the first that has no minus" (
  drawn: DrawnEssay,
) {
  printed = paper_of(:author_date, drawn).paragraphs.flat_map(it => citations_in(it.pieces))
  for at, citation in drawn.citations() {
    known = citation.mentions().filter(it => it.source < works.size)
    first = known.find_where(it => not it.has_minus) else known.size

    // An exact repeat that has no minus gives its name to the earlier key.
    repeated =
      known.find_where(one => known.any(it => it.source == one.source and not it.has_minus))
    named = printed[at].1.filter(word => works.any(it => family_of(it.0) == word))
    expect List
      .filled_by(first + 1, from => from)[(repeated else first)..]
      .any(from => Set.of(named) == families_of(known[from..]))
  }
}

test "an author-date citation with a minus is in its typed order" (drawn: DrawnEssay) {
  finished = paper_of(:author_date, drawn)
  printed = finished.paragraphs.flat_map(it => citations_in(it.pieces))
  for at, citation in drawn.citations() {
    if not citation.mentions().any(it => it.has_minus) { continue }
    found = look_up(finished, printed[at].1, unnamed: works_in(citation, true))
    expect without_repeats(found) == without_repeats(meant(citation))
  }
}

fn without_repeats(lookups: [Lookup]) -> List<Lookup> {
  var firsts = List<Lookup>()
  for lookup in lookups { firsts.push_unique(lookup) }
  firsts
}

test "a note leads to just the sources and pages that were typed, through ibid. too" (
  drawn: DrawnEssay,
) {
  finished = paper_of(:footnote, drawn)
  var read_so_far = List<List<Lookup>>()
  for at, note in finished.notes() {
    expect note.number == at + 1
    read_so_far.push(look_up(finished, words_in(note.pieces), read_so_far.last() else []))
  }

  expect read_so_far == drawn.parts().map(part => part.citations().flat_map(meant))
}

// Each mention's source, and whether it has a place. A chapter that runs on into joining words is
// a part of those.
fn mentions_in(part: DrawnPart) -> List<(Int, Bool)> {
  part.citations().flat_map(citation => {
    mentions = citation.mentions()
    List.filled_by(mentions.size, at => {
      runs_on = mentions[at].place == :chapter and mentions.get(at + 1)?.between == :joining
      (Int(mentions[at].source), mentions[at].place != :whole and not runs_on)
    })
  })
}

test "a note says ibid. just where it may, and gives each source in full once" (drawn: DrawnEssay) {
  typed = drawn.parts().map(mentions_in)
  var given = Set<Int>()
  for at, note in paper_of(:footnote, drawn).notes() {
    previous = typed.get(at - 1) else []
    is_same_again = typed[at].first() is some((first, has_place))
      and first < works.size
      and not previous.is_empty()
      and previous.all(it => it.0 == first and (has_place or not it.1))
    words = words_in(note.pieces)
    expect words.count(it => it is "Ibid" | "ibid") == Int(is_same_again)

    given_before = given.size
    for (cited, _) in typed[at] {
      if cited < works.size { given.add(cited) }
    }

    expect words.count(it => it == "Faber") == given.size - given_before
  }
}

test "the printed bibliography has each source once, wherever it's cited, and no other" (
  chosen: Style,
  drawn: DrawnEssay,
) {
  var cited = List<Text>()
  for lookup in drawn.citations().flat_map(meant) {
    if lookup.title != "unknown" { cited.push_unique(lookup.title) }
  }

  listed = entries_of(paper_of(chosen, drawn)).map(it => title_in(it))
  expect listed.sorted() == cited.sorted()
  if chosen == :numbered { expect listed == cited }
}

test "the words before a citation's first key are printed first" (
  chosen: Style,
  drawn: DrawnEssay,
) {
  printed = paper_of(chosen, drawn).paragraphs.flat_map(it => citations_in(it.pieces))
  for at, citation in drawn.citations() {
    if citation is :single(opening, _) | :group(opening, _) | :bare_group(opening, _) {
      expect printed[at].1.map(it => it.lower_ascii()).starts_with(words_of(opening.typed))
    }
  }
}

test "a source's visits are to the printed citations that have it, in order" (
  chosen: Style,
  drawn: DrawnEssay,
) {
  printed = paper_of(chosen, drawn).paragraphs.flat_map(it => citations_in(it.pieces))
  visits = parse_essay(drawn.text()).places_by_key()
  expect Set.of(printed.map(it => it.0)).size == printed.size
  for visited in 0..works.size {
    var places = List<Int>()
    for at, citation in drawn.citations() {
      if citation.mentions().any(it => it.source == visited) { places.push(printed[at].0) }
    }

    expect (visits.get("s{visited}") else []) == places
  }
}
