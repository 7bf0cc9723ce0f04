// In the numbered style, a page mustn't be taken for a source's number.
import ./fixtures { jumble_of }
import ./printed { body }

test "in the numbered style, a second page isn't taken for another source" {
  expect body(:numbered, "[@ng; @ito; @roy] [@ng, p. 2; 3] [@ng, 2; @roy]")
    == "[1–3] [1 (pp. 2; 3)] [1, p. 2; 3]"
  expect body(:numbered, "[@ng, chs. 2; 3]") == "[1 (chs. 2; 3)]"
  expect body(:numbered, "[@ng, 7; —7]") == "[1 (7; —7)]"
}

const dashes: [Str] = ["-", "–", "—", "\u{2010}", "\u{2011}", "\u{2012}", "\u{2212}"]
const place_scraps: [Str] = ["7", "8", "9", "; ", ";", ", ", " ", ":", "p. ", "ch. ", " and ", "é"]

// What a reader takes for sources: the bare numbers and ranges that begin each part of a numbered
// citation. Parentheses set their words aside.
fn source_numbers(printed: Str) -> List<Text> {
  (before, enclosed) = printed[1..printed.size - 1].cut('(')
  var found = List<Text>()
  for part in "{before}{(enclosed else "").cut(')').1 else ""}".split(';') {
    for item in part.split(',') {
      var spaced: Text = item
      for dash in dashes { spaced = spaced.replace(dash, " ") }
      numbers = spaced.words().list()
      if numbers.is_empty() or numbers.size > 2 or numbers.any(it => it.to_int() is none) { break }
      if item.trim()[0].is_digit() { found.push(item.trim()) }
    }
  }

  found
}

test "no place reads as a source's number" (picks: List<u8>) {
  place = jumble_of(place_scraps + dashes, picks.first_items(6))
  expect source_numbers(body(:numbered, "[@ng, 7{place}]")) == ["1"]
  expect source_numbers(body(:numbered, "[@ng, p. 7{place}; @ito]")) == ["1", "2"]
  expect source_numbers(body(:numbered, "[@ng; @ito, ch. 7{place}]")) == ["1", "2"]
}
