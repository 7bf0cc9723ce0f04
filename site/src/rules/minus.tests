// A minus before a key, from the typed text to the printed words.
import ./fixtures { book, having, library_of, marked }
import ./paper { Paper, Piece, Printed }
import ./parse { parse_essay }
import ./promises { finished_paper }
import ./source { Source }
import ./style { Style }

pub fn books() -> List<Source> {
  [
    book("ng", "Ng, Al", "2020"),
    book("war", "Ng, Al", "2000", "War"),
    having(book("dunes", "Ng, Al", "2021", "Dunes"), original_year: "1950"),
    book("ito", "Ito, Kei", "1999", "Salt"),
    book("roy", "Roy, Uma", "2001", "Reeds"),
    book("mud", "Roy, Uma", "", "Mud"),
    book("beo", "", "1998", "Beowulf"),
  ]
}

fn paper_of(chosen: Style, text: Str, more: [Source] = []) -> Paper {
  finished_paper(parse_essay(text), chosen, library_of(books() + more))
}

fn printed(pieces: [Piece]) -> Text {
  pieces
    .map(it => match it {
      :words(words) | :citation(Printed { words, .. }) => marked(words)
      :note(note) => "^[{printed(note.pieces)}]"
      :gap => " "
    })
    .join("")
}

// Each note is given where its number is.
fn set_in(chosen: Style, text: Str, more: [Source] = []) -> Text {
  paper_of(chosen, text, more: more).paragraphs.map(it => printed(it.pieces)).join("\n")
}

test "the numbered and footnote styles ignore a minus" {
  twice = "Al Ng calls it slow [-@ng, 12]. Ng goes on [-@ng, 14, my italics]."
  expect set_in(:numbered, twice)
    == "Al Ng calls it slow [1, p. 12]. Ng goes on [1, p. 14, my italics]."
  expect set_in(:footnote, twice)
    == "Al Ng calls it slow.^[Al Ng, *Tides* (Faber, 2020), 12.] Ng goes on.^[Ibid., 14, my italics.]"
  expect set_in(:numbered, "Ng agrees [see -@ng].") == "Ng agrees [see 1]."
  expect set_in(:footnote, "Ng agrees [see -@ng].")
    == "Ng agrees.^[See Al Ng, *Tides* (Faber, 2020).]"
  expect set_in(:numbered, "Ng says so twice [-@war; -@ng].") == "Ng says so twice [1, 2]."
  expect set_in(:footnote, "So.^[Ng disagrees [-@ng, 12].]")
    == "So.^[Ng disagrees (Al Ng, *Tides* (Faber, 2020), 12).]"
}

test "a hyphen outside a citation's brackets is printed" {
  expect set_in(:author_date, "so -@ng says") == "so -Ng (2020) says"
  expect set_in(:author_date, "^[-@ng says]") == "^[-Ng (2020) says]"
  expect set_in(:author_date, "[but -@ng [12] says no]") == "[but -Ng (2020, p. 12) says no]"
}

// What may come before a key and after it, with the odd marks that a minus could be confused with.
const leads: [Str] = [" ", ";", "; ", ", ", " and ", "/ ", "- ", "; see ", " with ", "\u{a0}"]
const places: [Str] = ["", ", 12", ", 12-", ", 12, 15", ", ch. 2", ", 12 (sic)", " -", "/@ito"]
const keys: [Str] = ["ng", "ng", "war", "ito", "mud", "nobody"]

type Keyed { lead: u8, has_minus: Bool, key: u8, place: u8 }

fn typed_out(citations: [(List<Keyed>, Bool)], minus: Str) -> Text {
  citations
    .map(((mentions, is_in_aside)) => {
      inside = mentions.map(it => {
        (lead, place) = (leads[Int(it.lead) % leads.size], places[Int(it.place) % places.size])
        "{lead}{if it.has_minus { minus } else { "" }}@{keys[Int(it.key) % keys.size]}{place}"
      })

      citation = "[{inside.join("").trim_start()}]"
      if is_in_aside { "^[So {citation}.]" } else { "So {citation}." }
    })
    .join(" ")
}

test "minuses change nothing in those styles, and no bibliography or visit in any" (
  citations: List<(List<Keyed>, Bool)>,
) {
  (with_minuses, without) = (typed_out(citations, "-"), typed_out(citations, ""))
  for chosen in [Style.numbered, :footnote] {
    expect set_in(chosen, with_minuses) == set_in(chosen, without)
  }

  for chosen in Style.all {
    expect paper_of(chosen, with_minuses).bibliography.fair_copy()
      == paper_of(chosen, without).bibliography.fair_copy()
  }

  expect parse_essay(with_minuses).places_by_key() == parse_essay(without).places_by_key()
}
