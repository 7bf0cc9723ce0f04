// Pages and remarks for generated tests, with how each is printed.

pub table Pages | typed: Str        | label: Str | printed: Str {
  one           | "12"              | "p."       | "12"
  mislabeled    | "pp. 12"          | "p."       | "12"
  roman         | "p. xii"          | "p."       | "xii"
  lettered      | "page A-4"        | "p."       | "A-4"
  range         | "12-14"           | "pp."      | "12–14"
  spaced        | "12 - 14"         | "pp."      | "12–14"
  list          | "12, 15"          | "pp."      | "12, 15"
  mixed         | "p. iv, ix-xi, 3" | "pp."      | "iv, ix–xi, 3"
}

pub table Remark | typed: Str                   | after_ibid: Str {
  absent         | ""                           | "Ibid."
  plain          | ", emphasis added"           | "Ibid., emphasis added."
  hyphenated     | ", my self-made translation" | "Ibid., my self-made translation."
  twofold        | ", my italics, note omitted" | "Ibid., my italics, note omitted."
  ordinal        | ", 2nd-hand copy"            | "Ibid., 2nd-hand copy."
  dated          | ", 1999 edition"             | "Ibid., PAGES, 1999 edition."
  counted        | ", 3-fold"                   | "Ibid., 3-fold."
  like_roman     | ", vivid"                    | "Ibid., vivid."
  enclosed       | " (well-known, I think)"     | "Ibid. (well-known, I think)."
  set_off        | "; my italics"               | "Ibid.; my italics."
}
