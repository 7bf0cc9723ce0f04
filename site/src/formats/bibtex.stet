// Reads BibTeX, which library catalogs and Google Scholar offer under "Cite".
import unicode
import ../rules/draft { Draft }
import ../rules/names { forward, series }
import ../rules/source { Author, Detail, Kind, tidy }
import ./latex { from_latex }

// Whatever isn't an entry is passed over.
pub fn read_entries(text: Str) -> List<Draft> {
  var drafts = List<Draft>(), rest = text
  while rest.cut('@').1 is some(after_sign) {
    rest = after_sign
    (entry_type, some(after_brace)) = rest.cut('{') else break
    type_name = entry_type.trim().lower_ascii()
    if not type_name.bytes.all(it => it is 'a'..='z') { continue }

    body = after_brace[..find_outside_braces(after_brace, "}") else continue]
    rest = after_brace[body.size..]
    if type_name is not "comment" | "string" | "preamble" {
      drafts.push(read_entry(type_name, body))
    }
  }

  drafts
}

fn read_entry(type_name: Str, body: Str) -> Draft {
  (key, rest) = body.cut(',')
  fields = read_fields(rest else "")
  var entry = Draft {
    key: key.trim(),
    kind: kind_of(type_name),
    authors: read_names(fields.get("author") else ""),
  }

  for name, latex in fields {
    detail = detail_of(name) else continue
    if name == "doi" or not entry.details.has(detail) {
      entry.details[detail] = read_detail(detail, latex)
    }
  }

  entry
}

fn read_fields(text: Str) -> Map<Text, Text> {
  var fields = Map<Text, Text>(), rest = text
  while rest.cut('=') is (name, some(after_sign)) {
    value = after_sign.trim_start()
    (inside, closer) = match value.first_chars(1) {
      "\{" => (value[1..], "}")
      "\"" => (value[1..], "\"")
      else => (value, ",")
    }

    end = find_outside_braces(inside, closer) else inside.size
    fields[name.trim().lower_ascii()] = inside[..end]
    rest = inside[end..].cut(',').1 else ""
  }

  fields
}

table kind_of(type_name: Str) -> Kind {
  "article"                          => :article
  "incollection" or "inproceedings" or "inbook" or "conference" => :chapter
  "online" or "electronic" or "misc" => :web_page
  else                               => :book
}

table detail_of(field: Str) -> Detail? {
  "title"                     => :title
  "year" or "date"            => :year
  "journal" or "journaltitle" => :journal
  "booktitle"                 => :book_title
  "editor"                    => :editors
  "publisher" or "school" or "institution" or "organization" => :publisher
  "volume"                    => :volume
  "number" or "issue"         => :issue
  "pages"                     => :pages
  "doi" or "url"              => :link
  else                        => none
}

fn read_detail(detail: Detail, latex: Str) -> Text {
  match detail {
    :link => latex.replace("\\", "")
    :year => from_latex(latex).cut('-').0
    :editors => series(read_names(latex).map(it => forward(it, :in_full)), "and")
    else => from_latex(latex)
  }
}

fn read_names(latex: Str) -> List<Author> {
  names = tidy(latex)
  if names.is_empty() { [] } else { split_outside_braces(names, " and ").map(read_name) }
}

// A name is "Family, Given" or "Given Family". In the second, a word such as "van" begins the
// family name.
fn read_name(name: Str) -> Author {
  parts = split_outside_braces(name, ",").map(from_latex)
  if parts.size > 1 {
    return Author { family: parts[..parts.size - 1].join(" "), given: parts[parts.size - 1] }
  }

  words =
    split_outside_braces(name, " ").flat_map(it => split_outside_braces(it, "~")).map(from_latex)
  particle =
    words.find_where(word => word.char_list().first() is some(first) and unicode.is_lower(first))
  start = particle else (words.size - 1)
  Author { family: words[start..].join(" "), given: words[..start].join(" ") }
}

fn split_outside_braces(text: Str, separator: Str) -> List<Str> {
  var parts = List<Str>(), rest = text
  while find_outside_braces(rest, separator) is some(at) {
    parts.push(rest[..at])
    rest = rest[at + separator.size..]
  }

  parts + [rest]
}

// BibTeX ignores capitals, as in "AND".
fn find_outside_braces(text: Str, wanted: Str) -> Int? {
  var depth = 0
  for at, byte in text.bytes {
    if text.get(at - 1) == '\\' { continue }
    next = text.bytes[at..min(at + wanted.size, text.size)]
    if depth == 0 and next.equals_no_case_ascii(wanted) { return at }
    if byte == '{' { depth += 1 }
    if byte == '}' { depth -= 1 }
  }

  none
}
