// Reads BibTeX, which library catalogs and Google Scholar offer under "Cite".
import unicode
import ../rules/draft { Draft }
import ../rules/names { is_suffix }
import ../rules/source { Author, Detail, Kind, tidy }
import ./entry_bounds { find_outside_braces, opening_at }
import ./latex { from_latex }

// `unread_keys` has the key of each entry that couldn't be read, which is empty if it had none.
pub data Reading { drafts: List<Draft> = [], unread_keys: List<Text> = [] }

// Whatever isn't an entry is passed over.
pub fn read_entries(text: Str) -> Reading {
  var reading = Reading {}, abbreviations = Map<Text, Text>(), read_to = 0
  for at in 0..text.size {
    if at < read_to { continue }
    opening = opening_at(text, at) else continue
    is_source = opening.type_name is not "string" | "comment" | "preamble"
    body = opening.body(text) else {
      if is_source { reading.unread_keys.push(opening.key(text)) }
      continue
    }

    read_to = opening.bracket + body.size + 2
    if is_source {
      reading.drafts.push(read_entry(opening.type_name, body, abbreviations))
    } else if opening.type_name == "string" {
      for name, value in read_fields(body, abbreviations) { abbreviations[name] = value }
    }
  }

  reading
}

fn read_entry(type_name: Str, body: Str, abbreviations: Map<Text, Text>) -> Draft {
  (key, rest) = body.cut(',')
  fields = read_fields(rest else "", abbreviations)
  var entry = Draft {
    key: key.trim(),
    kind: kind_of(type_name),
    authors: read_names(fields.get("author") else ""),
    editors: read_names(fields.get("editor") else ""),
    translators: read_names(fields.get("translator") else ""),
  }

  for (name, detail) in detail_fields {
    latex = fields.get(name) else continue
    if entry.as_typed(detail).is_blank() { entry.details[detail] = read_field(name, latex) }
  }

  entry
}

fn read_fields(text: Str, abbreviations: Map<Text, Text>) -> Map<Text, Text> {
  var fields = Map<Text, Text>(), rest = text
  while after_comments(rest).cut('=') is (name, some(after_sign)) {
    rest = after_sign
    var value = take_piece(edit rest, abbreviations)
    while rest.trim_start().strip_prefix("#") is some(joined) {
      rest = joined
      value.add(take_piece(edit rest, abbreviations))
    }

    fields[name.trim().lower_ascii()] = value
    rest = rest.cut(',').1 else ""
  }

  fields
}

fn after_comments(text: Str) -> Str {
  var rest = text.trim_start()
  while rest.starts_with("%") { rest = (rest.cut('\n').1 else "").trim_start() }
  rest
}

// A value is one piece, or several that are joined by #.
fn take_piece(edit rest: Str, abbreviations: Map<Text, Text>) -> Text {
  rest = rest.trim_start()
  if rest.first_chars(1) is "\{" | "\"" {
    closer = if rest.starts_with("\{") { "}" } else { "\"" }
    inside = rest[1..]
    end = find_outside_braces(inside, closer) else inside.size
    rest = inside[end..].trim_prefix(closer)
    return inside[..end]
  }

  bare = rest[..find_outside_braces(rest, ",") else rest.size]
  name = bare.cut('#').0
  meaning: read Text? = abbreviations.get(name.trim().lower_ascii())
  rest = rest[(if meaning is none { bare.size } else { name.size })..]
  meaning else bare
}

table kind_of(type_name: Str) -> Kind {
  "article"                          => :article
  "incollection" or "inproceedings" or "inbook" or "conference" => :chapter
  "online" or "electronic" or "misc" => :web_page
  else                               => :book
}

// Where several fields give one detail, the first of these that isn't blank is used.
const detail_fields: [(Str, Detail)] = [
  ("title", :title),
  ("year", :year), ("date", :year),
  ("journal", :journal), ("journaltitle", :journal),
  ("booktitle", :book_title),
  ("edition", :edition),
  ("origyear", :original_year), ("origdate", :original_year),
  ("publisher", :publisher), ("school", :publisher), ("institution", :publisher),
  ("organization", :publisher),
  ("volume", :volume),
  ("number", :issue), ("issue", :issue),
  ("pages", :pages),
  ("doi", :link), ("url", :link),
]

fn read_field(name: Str, latex: Str) -> Text {
  match name {
    "doi" | "url" => latex.replace("\\", "")
    "year" => from_latex(latex).cut('-').0
    "date" | "origdate" => year_of(from_latex(latex))
    else => from_latex(latex)
  }
}

// An ancient work's date may begin with a minus sign. Such dates count a year 0, which is 1 BCE.
fn year_of(date: Str) -> Text {
  sign = if date.starts_with("-") { "-" } else { "" }
  year = date.trim_prefix("-").cut('-').0
  if year.cut('/').0.parse_digits(10) is some(number)
      and (sign == "-" or number == 0)
      and number.checked_add(1) is some(bce) {
    return "{bce} BCE"
  }

  "{sign}{year}"
}

fn read_names(latex: Str) -> List<Author> {
  names = tidy(latex)
  if names.is_empty() { [] } else { split_outside_braces(names, " and ").map(read_name) }
}

// A name is "Family, Given" or "Given Family". In the second, a word such as "van" begins the
// family name.
fn read_name(name: Str) -> Author {
  parts = split_outside_braces(name, ",").map(from_latex)
  if parts is [family, given, suffix] and is_suffix(suffix) {
    return Author { family, given: "{given}, {suffix}" }
  }

  if parts.size > 1 {
    return Author { family: parts[..parts.size - 1].join(" "), given: parts[parts.size - 1] }
  }

  words =
    split_outside_braces(name, " ").flat_map(it => split_outside_braces(it, "~")).map(from_latex)
  particle =
    words.find_where(word => word.char_list().first() is some(first) and unicode.is_lower(first))
  start = particle else (words.size - 1)
  Author { family: words[start..].join(" "), given: words[..start].join(" ") }
}

fn split_outside_braces(text: Str, separator: Str) -> List<Str> {
  var parts = List<Str>(), rest = text
  while find_outside_braces(rest, separator) is some(at) {
    parts.push(rest[..at])
    rest = rest[at + separator.size..]
  }

  parts + [rest]
}
