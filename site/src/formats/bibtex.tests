import ../rules/fixtures { authors }

test "an entry's values may be in braces, in quotes or bare" {
  lines: List<Text> = [
    `% Exported by me@example.org`,
    `@comment{x} @Article { ng:20, Title = "The {"}Sea{"}, a=b", year = 2020, url={x.test},`,
    `author={Ng, Al and Vincent van Gogh and {Food and Drug Agency}},`,
    `doi={10.1/a\_b}, pages={1--9},}`,
  ]

  [entry] = read_entries(lines.join("\n")) else panic("there should be one entry")
  expect (entry.key, entry.kind) == ("ng:20", :article)
  expect entry.authors == authors("Ng, Al; van Gogh, Vincent; Food and Drug Agency")
  expect [Detail.title, :year, :pages, :link].map(it => entry.get(it))
    == [`The "Sea", a=b`, "2020", "1–9", "10.1/a_b"]
}

test "an entry that's cut short doesn't hide the next" {
  entries = read_entries(
    `@book{a, title={Ti @incollection{b, editor={Ito, Bo and Roy, Cy}, date={2001-05-01}}`
  )
  expect entries.map(it => (it.kind, it.get(:editors), it.get(:year)))
    == [(:chapter, "Bo Ito and Cy Roy", "2001")]
}

const scraps: [Str] = [
  `@book{k,`,
  `{`,
  `}`,
  `"`,
  `\`,
  ",",
  "=",
  "author=",
  "year=",
  " and ",
  "é",
  " ",
]

test "no jumble makes the reader panic" (picks: List<u8>) {
  _ = read_entries(picks.map(it => scraps[Int(it) % scraps.size]).join(""))
}

fn only_entry(fields: Str) -> Draft { read_entries("@article\{key, {fields}}")[0] }

test "authors may be parted by AND, and their names joined by ties" {
  expect only_entry(`author={Ng, Al AND Ito, Bo}`).authors == authors("Ng, Al; Ito, Bo")
  expect only_entry(`author={J.~Smith}`).authors == authors("Smith, J.")
}

// The words of each name, with a bar between them, and the name that's meant.
table Person   | forward: Str       | inverted: Str       | meant: Str {
  plain        | `Al|Ng`            | `Ng,|Al`            | "Ng, Al"
  initials     | `D.|E.|Knuth`      | `Knuth,|D.|E.`      | "Knuth, D. E."
  particle     | `Vincent|van|Gogh` | `van|Gogh,|Vincent` | "van Gogh, Vincent"
  tilde        | `Andr\'e|Pe\~na`   | `Pe\~na,|Andr\'e`   | "Peña, André"
  like_and     | `Andy|Rand`        | `Rand,|Andy`        | "Rand, Andy"
  organization | `{Food|AND|Drug}`  | `{Food|AND|Drug}`   | "Food AND Drug"
}

table Gap  | typed: Str {
  space    | " "
  tie      | "~"
  new_line | "\n\t"
}

type Written { person: Person, is_inverted: Bool, gap: Gap }

test "authors are read as themselves, in each way that BibTeX lets them be written" (
  written: [Written; 3],
) {
  names = written.map(it => {
    words = if it.is_inverted { it.person.inverted } else { it.person.forward }
    words.replace("|", it.gap.typed)
  })

  for between in [" and ", " AND ", " And\n  "] {
    expect only_entry("author=\{{names.join(between)}}").authors
      == authors(written.map(it => it.person.meant).join(";"))
  }
}

test "a command for punctuation or emphasis isn't printed as a word" {
  title = `Alzheimer{\textquoteright}s and CO\textsubscript{2} {\textbar} {BBC}`
  expect only_entry("title=\{{title}}").get(:title) == "Alzheimer’s and CO2 | BBC"
}
