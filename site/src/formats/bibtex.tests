import text_search { fold }
import ../rules/fixtures { authors, jumble_of }

test "an entry's values may be in braces, in quotes or bare" {
  lines: List<Text> = [
    `% Exported by me@example.org`,
    `@comment{x} @Article { ng:20, Title = "The {"}Sea{"}, a=b", year = 2020, url={x.test},`,
    `author={Ng, Al and Vincent van Gogh and {Food and Drug Agency}},`,
    `doi={10.1/a\_b}, pages={1--9},}`,
  ]

  [entry] = read_entries(lines.join("\n")).drafts else panic("there should be one entry")
  expect (entry.key, entry.kind) == ("ng:20", :article)
  expect entry.authors == authors("Ng, Al; van Gogh, Vincent; Food and Drug Agency")
  expect [Detail.title, :year, :pages, :link].map(it => entry.as_typed(it))
    == [`The "Sea", a=b`, "2020", "1–9", "10.1/a_b"]
}

test "an entry that's cut short doesn't hide the next" {
  entries = read_entries(
    `@book{a, title={Ti @incollection{b, editor={Ito, Bo and Roy, Cy}, date={2001-05-01}}`
  ).drafts
  expect entries.map(it => (it.kind, it.editors, it.as_typed(:year)))
    == [(:chapter, authors("Ito, Bo; Roy, Cy"), "2001")]
}

// Each has a mark that could be taken for the end of its entry, or for the start of another.
table Note    | typed: Str {
  plain       | `{so}`
  line_break  | `{see notes\\}`
  brace       | `{a \} b}`
  parenthesis | `{1) so}`
  quoted      | `"1) so (or not)"`
  addresses   | `{me@x.test, or @me (online)}`
  whole_entry | "\{as in\n@misc\{other, year=1}}"
}

type Damage = no_opener | no_closer | open_field | open_quote | cut_short | spare_brace

table Between | typed: Str {
  space       | " "
  new_line    | "\n"
  prose       | "\n% From me@x.test, by way of @library (online)\n@all: thanks\n"
  comment     | "\n@comment\{@book\{old, year=1}} @Comment(so) @preamble\{\"x\"}\n"
  string      | "\n@string(f = \{Faber})\n"
}

type DrawnEntry { has_parentheses: Bool, note: Note, damage: Damage?, after: Between }

fn DrawnEntry.text(self, key: Str) -> Text {
  (opener, closer) = if @has_parentheses { ("(", ")") } else { ("\{", "}") }

  // Once an entry is broken, there's no telling that another one was only in its note.
  note = if @note == :whole_entry and @damage is not none { Note.plain } else { @note }
  whole = "@book{opener}{key}, note={note.typed}, title=\{On \{DNA}}, year=\"1990\"{closer}"
  match @damage else return whole {
    :no_opener => whole.replace_first(opener, " ")
    :no_closer => whole.trim_suffix(closer)
    :open_field => whole.replace("DNA}", "DNA")
    :open_quote => whole.replace(`1990"`, "1990")
    :cut_short => whole.cut_text("DNA").0
    :spare_brace => whole.replace("DNA}", "DNA}}")
  }
}

test "every entry is read or reported, and a sound one is read whatever is broken round it" (
  drawn: List<DrawnEntry>,
) {
  keys = List.filled_by(drawn.size, at => "k:{at}")
  text = List.filled_by(drawn.size, at => drawn[at].text(keys[at]) + drawn[at].after.typed).join("")
  Reading { drafts: entries, unread_keys } = read_entries(text)
  expect (entries.map(it => it.key) + unread_keys).sorted() == keys.sorted()
  for at, entry in drawn {
    if entry.damage is not none { continue }
    expect entries
        .first_where(it => it.key == keys[at])
        .map(it => (it.as_typed(:title), it.as_typed(:year)))
      == some(("On DNA", "1990"))
  }
}

test "an entry that can't be read is known by its key, if it has one" {
  (text, key) = each(
    (`@book{lee`, "lee"),
    (`@book( Lee.1995 ,`, "Lee.1995"),
    (`@book{lee title={Moss}`, "lee"),
    (`@Journal Article{lee, title={Moss}}`, "lee"),
    (`@book(lee, title={Moss}}`, "lee"),
    (`@book{title = {Moss}`, ""),
    (`@book{, title={Moss}`, ""),
    (`@book{`, ""),
  )
  expect read_entries(text) == Reading { unread_keys: [key] }
}

test "editors and translators are read as authors are" {
  entry = only_entry(`editor={Kei Ito and others}, translator={Roy, Uma AND {Fox and Co}}`)
  expect entry.editors == authors("Ito, Kei; others")
  expect entry.translators == authors("Roy, Uma; Fox and Co")
}

test "the original year is origyear, or else origdate's year" {
  (fields, year) = each(
    (`origdate={1920-05-01}`, "1920"),
    (`origdate={1920-05-01}, origyear=1919`, "1919"),
    (`origyear={}, origdate=1920`, "1920"),
    (`origyear={1913-27}`, "1913-27"),
    (`origdate={-0380-01}`, "381 BCE"),
    (`origdate={-03XX}`, "-03XX"),
    (`year=2020`, ""),
  )
  expect only_entry(fields).as_typed(:original_year) == year
}

type Year = Int where 1 <= it <= 9999

test "a date before the year 1 is read as the year BCE that it stands for" (year: Year) {
  // Such dates count a year 0, which is 1 BCE.
  counted = "{if year == 1 { "" } else { "-" }}{(year - 1).zero_pad(4)}"
  for (field, detail) in [("origdate", Detail.original_year), ("date", Detail.year)] {
    for ending in ["", "-05", "-05-01", "~", "/0001"] {
      expect only_entry("{field}=\{{counted}{ending}}").as_typed(detail) == "{year} BCE"
    }
  }
}

const scraps: [Str] = [
  `@book{k,`,
  `{`,
  `}`,
  `"`,
  `\`,
  ",",
  "=",
  "author=",
  "year=",
  " and ",
  "é",
  " ",
  "#",
  "%",
  "~",
  "\n",
  `@string{é=`,
]

test "no jumble makes the reader panic" (picks: List<u8>) {
  _ = read_entries(jumble_of(scraps, picks))
}

fn only_entry(fields: Str) -> Draft { read_entries("@article\{key, {fields}}").drafts[0] }

test "authors may be parted by AND, and their names joined by ties" {
  expect only_entry(`author={Ng, Al AND Ito, Bo}`).authors == authors("Ng, Al; Ito, Bo")
  expect only_entry(`author={J.~Smith}`).authors == authors("Smith, J.")
}

test "a Jr. after the given names isn't taken for them" {
  expect only_entry(`author={King, Martin Luther, Jr.}`).authors
    == authors("King, Martin Luther, Jr.")
}

// The words of each name, with a bar between them, and the name that's meant.
table Person   | forward: Str       | inverted: Str       | meant: Str {
  plain        | `Al|Ng`            | `Ng,|Al`            | "Ng, Al"
  initials     | `D.|E.|Knuth`      | `Knuth,|D.|E.`      | "Knuth, D. E."
  particle     | `Vincent|van|Gogh` | `van|Gogh,|Vincent` | "van Gogh, Vincent"
  tilde        | `Andr\'e|Pe\~na`   | `Pe\~na,|Andr\'e`   | "Peña, André"
  like_and     | `Andy|Rand`        | `Rand,|Andy`        | "Rand, Andy"
  organization | `{Food|AND|Drug}`  | `{Food|AND|Drug}`   | "Food AND Drug"
}

table Gap  | typed: Str {
  space    | " "
  tie      | "~"
  new_line | "\n\t"
}

type Written { person: Person, is_inverted: Bool, gap: Gap }

test "authors are read as themselves, in each way that BibTeX lets them be written" (
  written: [Written; 3],
) {
  names = written.map(it => {
    words = if it.is_inverted { it.person.inverted } else { it.person.forward }
    words.replace("|", it.gap.typed)
  })

  for between in [" and ", " AND ", " And\n  "] {
    expect only_entry("author=\{{names.join(between)}}").authors
      == authors(written.map(it => it.person.meant).join(";"))
  }
}

test "a command for punctuation or emphasis isn't printed as a word" {
  title = `Alzheimer{\textquoteright}s and CO\textsubscript{2} {\textbar} {BBC}`
  expect only_entry("title=\{{title}}").as_typed(:title) == "Alzheimer’s and CO2 | BBC"
}

// These are the commands that LaTeX itself has for text, in the groups that its manual gives.
const sign_commands = """
  textquoteleft textquoteright textquotedblleft textquotedblright textquotesingle textquotedbl
  guillemotleft guillemotright textendash textemdash ldots dots textellipsis textbar textless
  textgreater textbackslash textunderscore textasciitilde textasciicircum textasteriskcentered
  textbraceleft textbraceright textdollar textsterling pounds textsection S textparagraph P
  textdagger dag textbullet textperiodcentered textdegree textcopyright copyright textregistered
  texttrademark textexclamdown textquestiondown
  """

const letter_commands = "aa AA ae AE oe OE o O l L ss i j dh DH dj DJ th TH ng NG"
const accent_commands = "` ' ^ ~ = . \" u v H r c k d b"

const font_commands = """
  emph textit textbf textsc textsl textrm textsf texttt textup textmd textnormal textsuperscript
  textsubscript mbox mathrm mathit mathbf
  """

const font_declarations = "em it bf sc sl rm sf tt itshape bfseries scshape upshape relax"

fn title_of(latex: Str) -> Text { only_entry("title=\{{latex}}").as_typed(:title) }

test "each of LaTeX's signs and letters is one character, which isn't its command's name" {
  command = each("{sign_commands} {letter_commands}".words().list().map(it => "{it}"))
  for form in [`1{\C}2`, `1\C{}2`, `1\C 2`] {
    title = title_of(form.replace("C", command))
    expect title.char_count() == 3 and not title.bytes.any(it => it is 'a'..='z' | 'A'..='Z')
  }
}

test "an accent goes on its letter, and a font leaves just its words" {
  for command in accent_commands.words() {
    for letter in ["s", `\i`] {
      title = title_of("\\{command}\{{letter}}")
      expect fold(title) == letter.last_bytes(1) and title != fold(title)
    }
  }

  for command in font_commands.words() {
    expect title_of("On \\{command}\{Tides} now") == "On Tides now"
  }

  for command in font_declarations.words() {
    expect title_of("On \{\\{command} Tides} now") == "On Tides now"
  }

  expect title_of(each(`J.\,R.`, `J.\;R.`, `J.\ R.`, `J.\\ R.`, `J.\/ R.`)) == "J. R."
}

test "a detail isn't lost to an empty field, a comment, an abbreviation or a join" {
  expect only_entry(`url={x.test}, doi={}`).as_typed(:link) == "x.test"
  expect only_entry("title=\{T}, % checked\n year=2020").as_typed(:year) == "2020"
  expect only_entry(`organization={IEEE}, publisher={Faber}`).as_typed(:publisher) == "Faber"
  expect only_entry(`title="Salt " # "Tides"`).as_typed(:title) == "Salt Tides"
  entries = read_entries(`@string{jos = {Journal of Seas}} @article{a, journal=jos}`).drafts
  expect entries.map(it => it.as_typed(:journal)) == ["Journal of Seas"]
}

// The ways of writing the value "Salt Tides".
table Value   | typed: Str {
  braces      | `{Salt Tides}`
  quotes      | `"Salt Tides"`
  abbreviated | `Both`
  joined      | `"Salt" # { } # second`
}

// What may come before a field, and changes nothing.
table Clutter   | typed: Str {
  nothing       | ""
  comment       | "% checked, twice\n"
  commented_out | "% title = \{Old},\n"
  blanks        | `doi={}, year="", number={ },`
  sponsor       | `organization={IEEE},`
  unknown       | `abstract={50% of a=b, "c" # d}, month=jan,`
}

const given: [(Str, Detail)] = [
  ("title", :title), ("date", :year), ("journal", :journal), ("publisher", :publisher),
  ("issue", :issue), ("url", :link),
]

test "each detail is read as it was given, however it's written and whatever is round it" (
  written: [(Clutter, Value); 6],
  last: Clutter,
) {
  lines = List.filled_by(6, at => "{written[at].0.typed} {given[at].0} = {written[at].1.typed},")
  abbreviations = `@string{second = "Tides"} @STRING{BOTH = {Salt } # second}`
  entries = read_entries("{abbreviations} @article\{key,\n{lines.join("\n")}\n{last.typed}}").drafts
  expect entries.size == 1
  for (_, detail) in given { expect entries[0].as_typed(detail) == "Salt Tides" }
}
