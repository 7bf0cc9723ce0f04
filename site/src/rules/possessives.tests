// An apostrophe after a key, which is a possessive or else the end of a quotation.
import ./printed { author_date, body, footnotes }
import ./style { Style }

test "a possessive goes on the name" {
  expect Style.all.map(it => body(it, "@ng's view"))
    == ["Ng’s (2020) view", "Ng’s [1] view", "Ng’s^1 view"]
  expect author_date("@ng’s [12] view") == "Ng’s (2020, p. 12) view"
}

test "so does an apostrophe by itself, unless it closes a quotation" {
  expect Style.all.map(it => body(it, "@jones' view"))
    == ["Jones’ (2000) view", "Jones’ [1] view", "Jones’^1 view"]
  expect author_date("@jones’ [12] view") == "Jones’ (2000, p. 12) view"
  expect author_date("'see @ng' he said") == "‘see Ng (2020)’ he said"
  expect author_date("@typo' view") == "(@typo)’ view"
}

table Apostrophes | typed: Str               | printed: Str {
  possessive      | "@jones' view"           | "Jones’ (2000) view"
  curled          | "@jones’ view"           | "Jones’ (2000) view"
  with_s          | "@ng's view"             | "Ng’s (2020) view"
  contraction     | "it's so"                | "it’s so"
  plural          | "the boys' view"         | "the boys’ view"
  quotation       | "'so'"                   | "‘so’"
  quoted_key      | "'@jones'"               | "‘Jones (2000)’"
  quoted_phrase   | "‘it's *not* @jones’"    | "‘it’s not Jones (2000)’"
  quoted_with_s   | "'@ng's view of @jones'" | "‘Ng’s (2020) view of Jones (2000)’"
  double_quoted   | `"@jones' view"`         | "“Jones’ (2000) view”"
}

test "a possessive stays on its name and a quotation ends after its date, whatever came before" (
  first: Apostrophes,
  rest: List<Apostrophes>,
) {
  phrases = [first] + rest
  expect author_date(phrases.map(it => it.typed).join(", "))
    == phrases.map(it => it.printed).join(", ")
}

test "a possessive adds to the name, and changes nothing else" {
  chosen = each(Style.all)
  (key, name) = each(("@ng", "Ng"), ("@pair", "Ito and Roy"))
  (before, after) = each(("", ""), ("'", "' view"), ("It's ", "."), ("*", " [3, my italics] view*"))
  possessive = "{before}{key}{each("'s", "’s")}{after}"
  bare = "{before}{key}{after}"
  expect body(chosen, possessive) == body(chosen, bare).replace(name, "{name}’s")
  expect footnotes(possessive) == footnotes(bare)
  expect footnotes("^[{possessive}]")[0]
    == footnotes("^[{bare}]")[0].replace_first(name, "{name}’s")
}

test "an apostrophe is only a possessive if it or an s ends the word" {
  ending = each("ll", "sy", "sé", "s2")
  expect author_date("@ng'{ending}") == "Ng (2020)’{ending}"
  for after in ["", " s"] { expect author_date("@ng'{after}") == "Ng’ (2020){after}" }
}

test "an unknown key has no name to put a possessive on, and doesn't lose it" {
  expect Style.all.map(it => body(it, "@typo's view"))
    == ["(@typo)’s view", "[@typo]’s view", "^1’s view"]
  expect footnotes("^[@typo's view]") == ["(@typo)’s view"]
}
