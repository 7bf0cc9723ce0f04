// Finds sources by their key, authors, title or year, or a book's edition or volume.
import text_search { fold }
import extra/text_order { sort_key }
import ./citable { Citable }
import ./names { without_others }
import ./rich { plain }
import ./source { Source }

// Every word of the query has to be found. The best matches come first, and then it's by author.
pub fn search(sources: [Source], query: Str) -> List<Source> {
  wanted = simplified(query)
  words = wanted.words().list()
  var ranked = List<(Int, Text, Source)>()
  for candidate in sources {
    score = if candidate.key == query { -1 } else { distance(candidate, words) else continue }
    ranked.push((score, sort_key(byline(candidate)), candidate))
  }

  ranked.sorted_by(it => (it.0, it.1[..], it.2.key[..])).map(it => it.2)
}

// How a list names a source, as in "Watson and Crick 1953".
pub fn byline(listed: Source) -> Text {
  work = Citable { source: listed }
  "{if listed.creators().is_empty() { "No author" } else { plain(work.short_authors()) }} {plain(work.date())}"
}

// What a list shows after a book's title, as in "2nd ed., vol. 3".
pub fn which_book(listed: Source) -> Text {
  if listed.kind == :book { plain(Citable { source: listed }.edition_and_volume()) } else { "" }
}

// A word matches best if it begins a key or a family name, and least if it begins nothing.
fn distance(candidate: Source, words: [Str]) -> Int? {
  names = simplified(
    " {candidate.key} {without_others(candidate.creators()).map(it => it.family).join(" ")}"
  )
  given_names = candidate.creators().map(it => it.given).join(" ")
  others = simplified(
    " {given_names} {candidate.get(:title)} {candidate.get(:year)} {which_book(candidate)}"
  )
  var total = 0
  for word in words {
    if names.contains(" {word}") { continue }
    if not names.contains(word) and not others.contains(word) { return none }
    total += if others.contains(" {word}") { 1 } else { 2 }
  }

  total
}

fn simplified(text: Str) -> Text { fold(text).replace("’", "'") }
