// What may stand between two pages. Reading pages and printing them both go by this table.

// A list or a range is several pages, but a choice, as in "12 or 15", is only one of them.
pub type Meaning = list | choice | range

// A word has its spaces. A hyphen isn't here, since it's made an en dash before pages are printed,
// unless it's part of one page, as in A-4.
pub table Joiner | sign: Str | meaning: Meaning {
  comma          | ","       | :list
  semicolon      | ";"       | :list
  and_word       | " and "   | :list
  ampersand      | " & "     | :list
  or_word        | " or "    | :choice
  en_dash        | "–"       | :range
  em_dash        | "—"       | :range
  to_word        | " to "    | :range
}

pub fn Joiner.is_word(self) -> Bool { @sign.starts_with(" ") }
