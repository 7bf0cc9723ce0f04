// The ways of writing one author's name, and a list of them.
import unicode
import ./source { Author, tidy }

pub type GivenNames = left_out | initials | in_full

// BibTeX cuts a list of authors short with "and others", and a source keeps that as one of them.
pub const others = Author { family: "others" }

pub fn is_cut_short(authors: [Author]) -> Bool { authors.has(others) and authors[0] != others }

pub fn named(authors: [Author]) -> List<Author> {
  if is_cut_short(authors) { authors.filter(it => it != others) } else { authors }
}

// "Jean-Paul Charles" becomes "J.-P. C.".
pub fn initials(given: Str) -> Text {
  spaced = given.replace(".-", "-").replace(".", " ")
  spaced.words().list().map(word => word.split('-').list().filter_map(initial).join("-")).join(" ")
}

fn initial(name: Str) -> Text? {
  letters = unicode.nfc(name).char_list()
  "{unicode.upper_char(try letters.first_where(unicode.is_letter))}."
}

fn given_part(author: Author, given: GivenNames) -> Text {
  match given {
    :left_out => ""
    :initials => tidy(initials(author.given))
    :in_full => tidy(author.given)
  }
}

// As in "J. D. Watson".
pub fn forward(author: Author, given: GivenNames) -> Text {
  tidy("{given_part(author, given)} {author.family}")
}

// As in "Watson, J. D.".
pub fn inverted(author: Author, given: GivenNames) -> Text {
  [tidy(author.family), given_part(author, given)].filter(it => not it.is_empty()).join(", ")
}

// As in "A, B, and C". Two names only need a comma if the first is inverted.
pub fn series(names: [Text], conjunction: Str) -> Text {
  if names.size < 2 { return names.join("") }
  comma = if names.size > 2 or names[0].has(',') { "," } else { "" }
  "{names[..names.size - 1].join(", ")}{comma} {conjunction} {names[names.size - 1]}"
}

// The authors as a bibliography lists them, given the `names` of those who are named.
pub fn all_names(authors: [Author], names: [Text], conjunction: Str) -> Text {
  if not is_cut_short(authors) { return series(names, conjunction) }
  listed = names.join(", ")
  "{listed}{if listed.has(',') { "," } else { "" }} et al."
}

// As in "K. Ito & U. Roy".
pub fn all_forward(authors: [Author], given: GivenNames, conjunction: Str) -> Text {
  all_names(authors, named(authors).map(it => forward(it, given)), conjunction)
}

// The authors as a citation names them. Only the first can have given names, and "et al." stands
// for those past `shown`, unless that's just one.
pub fn short_names(
  authors: [Author],
  conjunction: Str = "and",
  given: GivenNames = :left_out,
  shown: Int = 1,
) -> Text {
  known = named(authors)
  shows_all = authors.size <= shown + 1 and not is_cut_short(authors)
  count = if shows_all { known.size } else { min(shown, known.size) }
  names = List.filled_by(count, i => forward(known[i], if i == 0 { given } else { :left_out }))
  if shows_all { return series(names, conjunction) }
  "{names.join(", ")}{if count > 1 { "," } else { "" }} et al."
}
