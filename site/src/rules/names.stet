// The ways of writing one author's name, and a list of them.
import unicode
import ./source { Author, tidy }

pub type GivenNames = left_out | initials | in_full

// BibTeX cuts a list of authors short with "and others", and a source keeps that as one of them.
pub const others = Author { family: "others" }

pub fn is_cut_short(authors: [Author]) -> Bool { authors.has(others) and authors[0] != others }

pub fn without_others(authors: [Author]) -> List<Author> {
  if is_cut_short(authors) { authors.filter(it => it != others) } else { authors }
}

const suffixes: [Str] = ["Jr", "Sr", "JR", "SR", "II", "III", "IV"]

pub fn is_suffix(word: Str) -> Bool { suffixes.has(word.trim_suffix(".")) }

// Parts "Martin Luther, Jr." into the names and the suffix, which is empty if there's none. "JR"
// needs its comma, since it could be initials.
fn split_suffix(given: Str) -> (Text, Text) {
  whole = tidy(given)
  start = whole.bytes.find_last_where(it => it is ' ' | ',') else return (whole, "")
  (names, last) = (whole[..start + 1].trim_end(), whole[start + 1..])
  may_be_initials = last.trim_suffix(".") is "JR" | "SR" and not names.ends_with(",")
  if not is_suffix(last) or may_be_initials { return (whole, "") }
  (names.trim_suffix(",").trim_end(), last)
}

const most_initials_together = 3

// "Jean-Paul HC de" becomes "J.-P. H. C. de". Capitals only show what a word is if the name has
// small letters too, and the other way round.
fn initials(names: Str, family: Str) -> Text {
  has_small_letters = "{names}{family}".char_list().any(unicode.is_lower)
  var parts = List<Text>()
  for word in unicode.nfc(names).words() {
    if begins_small(word) and not begins_small(names) and not word.has('.') {
      parts.push(word)
      continue
    }

    for name in word.replace(".-", "-").split('.') {
      letters = name.char_list()
      if has_small_letters
          and letters.size <= most_initials_together
          and letters.all(unicode.is_upper) {
        parts += letters.map(it => "{it}.")
      } else {
        parts.push(name.split('-').list().filter_map(initial).join("-"))
      }
    }
  }

  tidy(parts.join(" "))
}

fn begins_small(text: Str) -> Bool { text.first_chars(1).char_list().any(unicode.is_lower) }

fn initial(name: Str) -> Text? {
  "{unicode.upper_char(try name.char_list().first_where(unicode.is_letter))}."
}

// The given names in that form, and any suffix that goes with them.
fn given_parts(author: Author, given: GivenNames) -> (Text, Text) {
  (names, suffix) = split_suffix(author.given)
  match given {
    :left_out => ("", "")
    :initials => (initials(names, author.family), suffix)
    :in_full => (names, suffix)
  }
}

// As in "M. L., Jr.".
pub fn given_names(author: Author, given: GivenNames) -> Text {
  (names, suffix) = given_parts(author, given)
  with_commas([names, suffix])
}

// As in "J. D. Watson", "M. L. King, Jr." or "Martin Luther King Jr.".
pub fn forward(author: Author, given: GivenNames) -> Text {
  (names, suffix) = given_parts(author, given)
  name = tidy("{names} {author.family}")
  if given == :in_full { tidy("{name} {suffix}") } else { with_commas([name, suffix]) }
}

// As in "Watson, J. D.".
pub fn inverted(author: Author, given: GivenNames) -> Text {
  with_commas([tidy(author.family), given_names(author, given)])
}

fn with_commas(parts: [Text]) -> Text { parts.filter(it => not it.is_empty()).join(", ") }

// As in "A, B, and C". Two names only need a comma if the first is inverted.
pub fn series(names: [Text], conjunction: Str) -> Text {
  if names.size < 2 { return names.join("") }
  comma = if names.size > 2 or names[0].has(',') { "," } else { "" }
  "{names[..names.size - 1].join(", ")}{comma} {conjunction} {names[names.size - 1]}"
}

// The authors as a bibliography lists them, given their `names` without any "others".
pub fn all_names(authors: [Author], names: [Text], conjunction: Str) -> Text {
  if not is_cut_short(authors) { return series(names, conjunction) }
  listed = names.join(", ")
  "{listed}{if listed.has(',') { "," } else { "" }} et al."
}

// As in "K. Ito & U. Roy".
pub fn all_forward(authors: [Author], given: GivenNames, conjunction: Str) -> Text {
  all_names(authors, without_others(authors).map(it => forward(it, given)), conjunction)
}

// The authors as a citation names them. Only the first can have given names, and "et al." stands
// for those past `shown`, unless that's just one.
pub fn short_names(
  authors: [Author],
  conjunction: Str = "and",
  given: GivenNames = :left_out,
  shown: Int = 1,
) -> Text {
  known = without_others(authors)
  shows_all = authors.size <= shown + 1 and not is_cut_short(authors)
  count = if shows_all { known.size } else { min(shown, known.size) }
  names = List.filled_by(count, i => forward(known[i], if i == 0 { given } else { :left_out }))
  if shows_all { return series(names, conjunction) }
  "{names.join(", ")}{if count > 1 { "," } else { "" }} et al."
}
