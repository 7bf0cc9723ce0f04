// A minus before a key, from the typed text to the printed words.
import ./fixtures { book, books, having, one_of }
import ./parse { parse_essay }
import ./printed { paper_of, printed }
import ./source { Source }
import ./style { Style }

// The whole essay, with its italics, its underlines and the words of its notes.
fn set_in(chosen: Style, text: Str, more: [Source] = []) -> Text {
  paper_of(chosen, text, books + more).paragraphs
    .map(it => printed(it.pieces, notes: :words_in_brackets, is_marked: true))
    .join("\n")
}

test "the numbered and footnote styles ignore a minus" {
  twice = "Al Ng calls it slow [-@ng, 12]. Ng goes on [-@ng, 14, my italics]."
  expect set_in(:numbered, twice)
    == "Al Ng calls it slow [1, p. 12]. Ng goes on [1, p. 14, my italics]."
  expect set_in(:footnote, twice)
    == "Al Ng calls it slow.^[Al Ng, *Tides* (Faber, 2020), 12.] Ng goes on.^[Ibid., 14, my italics.]"
  expect set_in(:numbered, "Ng agrees [see -@ng].") == "Ng agrees [see 1]."
  expect set_in(:footnote, "Ng agrees [see -@ng].")
    == "Ng agrees.^[See Al Ng, *Tides* (Faber, 2020).]"
  expect set_in(:numbered, "Ng says so twice [-@war; -@ng].") == "Ng says so twice [1, 2]."
  expect set_in(:footnote, "So.^[Ng disagrees [-@ng, 12].]")
    == "So.^[Ng disagrees (Al Ng, *Tides* (Faber, 2020), 12).]"
}

test "author-date leaves out the name, and prints the rest as it would" {
  expect set_in(:author_date, "Al Ng calls it slow [-@ng, 12]. Ng goes on [-@ng, 14, my italics].")
    == "Al Ng calls it slow (2020, p. 12). Ng goes on (2020, p. 14, my italics)."
  expect set_in(:author_date, "Ng agrees [see -@ng].") == "Ng agrees (see 2020)."
  expect set_in(:author_date, "Roy agrees [-@roy, 4; @ito].")
    == "Roy agrees (2001, p. 4; Ito, 1999)."
  expect set_in(:author_date, "Ng agrees [-@ng, as cited in @ito, 4].")
    == "Ng agrees (2020, as cited in Ito, 1999, p. 4)."
  expect set_in(:author_date, "Ng says so twice [-@war; -@ng].") == "Ng says so twice (2000, 2020)."
  expect set_in(
    :author_date,
    "*Beowulf* opens at sea [-@beo, 4]. Roy agrees [-@mud]. Ng does too [-@dunes].",
  ) == "*Beowulf* opens at sea (1998, p. 4). Roy agrees (_n.d._). Ng does too (1950/2021)."
  expect set_in(:author_date, "So.^[Ng disagrees [-@ng, 12].]")
    == "So.^[Ng disagrees (2020, p. 12).]"
  expect set_in(:author_date, "[-@nobody, 4]") == "(_@nobody_, p. 4)"
}

test "a minus leaves out every author, their initials, and editors who stand in" {
  more = [
    book("three", "Fox; Day; Orr", "1980"),
    having(book("edited", "", "1981"), editors: "Fox; Day"),
    book("bo", "Ng, Bo", "2020"),
    book("fog", "Ng, Al", "2000", "Fog"),
  ]
  expect set_in(:author_date, "[-@three] [-@edited] [-@ng] [@bo] [-@war] [-@fog]", more: more)
    == "(1980) (1981) (2020) (B. Ng, 2020) (2000b) (2000a)"
}

test "dates by the same authors are joined, but a key with no minus is always named" {
  expect set_in(:author_date, "[@war; -@ng; @dunes]") == "(Ng, 2000, 2020, 1950/2021)"
  expect set_in(:author_date, "[-@war; @ng; @dunes]") == "(2000; Ng, 2020, 1950/2021)"
  expect set_in(:author_date, "[-@war; -@ng; @dunes]") == "(2000, 2020; Ng, 1950/2021)"
  expect set_in(:author_date, "[@war, 4; -@ng; @dunes]") == "(Ng, 2000, p. 4; 2020; Ng, 1950/2021)"
  expect set_in(:author_date, "[-@war, 4; -@ng]") == "(2000, p. 4; 2020)"
  expect set_in(:author_date, "[-@ng; -@ito]") == "(2020; 1999)"
}

test "a date may follow its author's name with initials, but isn't joined to it" {
  expect set_in(:author_date, "[@ng; -@war] [@bo]", more: [book("bo", "Ng, Bo", "2020")])
    == "(A. Ng, 2020; 2000) (B. Ng, 2020)"
}

test "a citation with a minus keeps its order, and gives a repeat once" {
  expect set_in(:author_date, "[@roy; @ito; -@ng; -@war]")
    == "(Roy, 2001; Ito, 1999; Ng, 2020, 2000)"
  expect set_in(:author_date, "[-@ng; @ito; -@ng]") == "(2020; Ito, 1999)"
  expect set_in(:author_date, each("[-@ng; @ito; @ng]", "[@ng; -@ng; @ito]"))
    == "(Ng, 2020; Ito, 1999)"
  expect set_in(:author_date, "[-@nobody; @ito; @nobody]") == "(_@nobody_; Ito, 1999)"
}

test "a key with a minus keeps its name after another author's" {
  expect set_in(:author_date, "[@ito; -@ng]") == "(Ito, 1999; Ng, 2020)"
  expect set_in(:author_date, "[@ito, 4; -@ng, 12]") == "(Ito, 1999, p. 4; Ng, 2020, p. 12)"
  expect set_in(:author_date, "[@ito, as cited in -@ng]") == "(Ito, 1999, as cited in Ng, 2020)"
  expect set_in(:author_date, "[@war; -@ito; -@ng]") == "(Ng, 2000; Ito, 1999; Ng, 2020)"
  expect set_in(:author_date, "[@ito; @nobody; -@ng]") == "(Ito, 1999; _@nobody_; Ng, 2020)"
  expect set_in(:author_date, "[-@ng; -@ito; @ng]") == "(Ng, 2020; Ito, 1999)"
  expect set_in(:author_date, "[@ito; -@ng] [-@ng]") == "(Ito, 1999; Ng, 2020) (2020)"
  expect set_in(:author_date, "[@beo; -@edda]", more: [book("edda", "", "1270", "Edda")])
    == "(*Beowulf*, 1998; *Edda*, 1270)"
}

test "it doesn't if no name comes before it, or if the last one is its own" {
  expect set_in(:author_date, "[-@ng; @ito]") == "(2020; Ito, 1999)"
  expect set_in(:author_date, "[-@ito; -@ng]") == "(1999; 2020)"
  expect set_in(:author_date, "[@ito; @war; -@ng]") == "(Ito, 1999; Ng, 2000, 2020)"
}

fn beside_ito(year: Str, text: Str) -> Text {
  set_in(:author_date, text, more: [book("ice", "Ito, Kei", year, "Ice")])
}

test "two sources keep their names if their dates alone would look alike" {
  expect beside_ito("2020", "[-@ng, 12]\n^[[-@ice, 4]] [-@war]")
    == "(Ng, 2020, p. 12)\n^[(Ito, 2020, p. 4)] (2000)"
  expect beside_ito("2020", "[-@war; -@ng] [-@ice]") == "(2000; Ng, 2020) (Ito, 2020)"
  expect beside_ito("", "[-@mud] [-@ice]") == "(Roy, _n.d._) (Ito, _n.d._)"
  expect beside_ito("2021", "[-@dunes] [-@ice]") == "(Ng, 1950/2021) (Ito, 2021)"
  expect beside_ito("2020, May 4", "[-@ng, May 4] [-@ice]")
    == "(Ng, 2020, May 4) (Ito, 2020, May 4)"
}

test "a date may stand alone if the other source of that year is named, or isn't cited" {
  expect beside_ito("2020", "[-@ng] [@ice] @ice [12]") == "(2020) (Ito, 2020) Ito (2020, p. 12)"
  expect beside_ito("2020", "[-@ng] [-@ng, 4] [@ng]") == "(2020) (2020, p. 4) (Ng, 2020)"
}

test "a date doesn't stand alone if it would look like another source's whole citation" {
  expect set_in(:author_date, "[-@dunes] [@year]", more: [book("year", "", "2021", "1950")])
    == "(Ng, 1950/2021) (*1950*, 2021)"
}

test "a hyphen outside a citation's brackets is printed" {
  expect set_in(:author_date, "so -@ng says") == "so -Ng (2020) says"
  expect set_in(:author_date, "^[-@ng says]") == "^[-Ng (2020) says]"
  expect set_in(:author_date, "[but -@ng [12] says no]") == "[but -Ng (2020, p. 12) says no]"
}

// What may come before a key and after it, with the odd marks that a minus could be confused with.
const leads: [Str] = [" ", ";", "; ", ", ", " and ", "/ ", "- ", "; see ", " with ", "\u{a0}"]
const places: [Str] = ["", ", 12", ", 12-", ", 12, 15", ", ch. 2", ", 12 (sic)", " -", "/@ito"]
const keys: [Str] = ["ng", "ng", "war", "ito", "mud", "nobody"]

type Keyed { lead: u8, has_minus: Bool, key: u8, place: u8 }

fn typed_out(citations: [(List<Keyed>, Bool)], minus: Str) -> Text {
  citations
    .map(((mentions, is_in_aside)) => {
      inside = mentions.map(it => {
        (lead, place) = (one_of(leads, it.lead), one_of(places, it.place))
        "{lead}{if it.has_minus { minus } else { "" }}@{one_of(keys, it.key)}{place}"
      })

      citation = "[{inside.join("").trim_start()}]"
      if is_in_aside { "^[So {citation}.]" } else { "So {citation}." }
    })
    .join(" ")
}

test "a list of one author's dates never has a work twice" (drawn: List<(u8, Bool, Bool)>) {
  works: [(Str, Str)] = [("ng", "2020"), ("war", "2000"), ("dunes", "2021")]
  typed = drawn.map(((pick, has_minus, has_page)) => {
    key = one_of(works.map(it => it.0), pick)
    "{if has_minus { "-" } else { "" }}@{key}{if has_page { ", 12" } else { "" }}"
  })

  for opening in ["", "see "] {
    for dates in set_in(:author_date, "[{opening}{typed.join("; ")}]").split(';') {
      expect works.all(it => dates.count(it.1) <= 1)
    }
  }
}

test "minuses change nothing in those styles, and no bibliography or visit in any" (
  citations: List<(List<Keyed>, Bool)>,
) {
  (with_minuses, without) = (typed_out(citations, "-"), typed_out(citations, ""))
  for chosen in [Style.numbered, :footnote] {
    expect set_in(chosen, with_minuses) == set_in(chosen, without)
  }

  for chosen in Style.all {
    expect paper_of(chosen, with_minuses).bibliography.fair_copy()
      == paper_of(chosen, without).bibliography.fair_copy()
  }

  expect parse_essay(with_minuses).places_by_key() == parse_essay(without).places_by_key()
}
