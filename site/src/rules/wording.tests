// Follows the writer's own words round a citation, from the typed text to the printed one.
import ./fixtures { jumble_of, one_of, work }
import ./naming { Named }
import ./printed { author_date, body, footnotes, in_each_style }
import ./rich { plain }
import ./style { Style }

test "only the pages decide between p. and pp., and only they get dashes" {
  expect author_date("[@ng, 12, emphasis added]") == "(Ng, 2020, p. 12, emphasis added)"
  expect author_date("[@ng, 12-14, my self-made translation]")
    == "(Ng, 2020, pp. 12–14, my self-made translation)"
  expect author_date("[@ng, 12, 15]") == "(Ng, 2020, pp. 12, 15)"
  expect author_date("[@ng, p. xii]") == "(Ng, 2020, p. xii)"
  expect author_date("[@ng, 12 , my italics]") == "(Ng, 2020, p. 12, my italics)"
  expect author_date("[@ng, 12, 15 n. 3]") == "(Ng, 2020, pp. 12, 15 n. 3)"
  expect author_date("[@ng, 12, 15-17 passim]") == "(Ng, 2020, pp. 12, 15–17 passim)"
}

test "pages that a word joins are several, and a range of one page is that page" {
  text = "[@ng, 12 and 15] [@ng, 12 to 14] [@ng, 12-12] [@ng, 12 to be exact]"
  expect author_date(text)
    == "(Ng, 2020, pp. 12 and 15) (Ng, 2020, pp. 12 to 14) (Ng, 2020, p. 12) (Ng, 2020, p. 12 to be exact)"
  expect body(:numbered, text)
    == "[1, pp. 12 and 15] [1, pp. 12 to 14] [1, p. 12] [1, p. 12 to be exact]"
  expect footnotes("[@ng, 12-12] [@ng, 12]") == ["Al Ng, Tides (Faber, 2020), 12.", "Ibid."]
  expect author_date("[@ng, 12 or 15] [@ng, p. 12 and p. 15]")
    == "(Ng, 2020, p. 12 or 15) (Ng, 2020, p. 12 and p. 15)"
}

const range_signs: [Str] = ["-", "--", " - ", "–", " – ", "—", " to "]
const list_signs: [Str] = [", ", ",", " and ", " & ", ", and "]
const page_numbers: [Str] = ["12", "112", "120", "xii", "3.4"]

type Stretch { from: u8, to: (u8, u8)?, before: u8 }

test "the label counts the pages, of a citation or a source, and no range ends where it began" (
  first: Stretch,
  rest: List<Stretch>,
) {
  var typed = "", numbers = List<Text>()
  for at, stretch in [first] + rest {
    from = one_of(page_numbers, stretch.from)
    typed.add("{if at > 0 { one_of(list_signs, stretch.before) } else { "" }}{from}")
    numbers.push(from)
    (sign, pick) = stretch.to else continue
    to = one_of(page_numbers, pick)
    typed.add("{one_of(range_signs, sign)}{to}")
    if to != from { numbers.push(to) }
  }

  cited = author_date("[@ng, p. {typed}]").trim_prefix("(Ng, 2020, ").trim_suffix(")")
  listed = plain(Named { source: work("a", :article, "Ng", [(:pages, typed)]) }.labeled_pages())
  for printed in [cited, listed] {
    words = printed.replace("–", " ").replace("—", " ").split_in(ascii_set(" ,"))
    expect words[0] == if numbers.size == 1 { "p." } else { "pp." }
    expect words.filter(it => page_numbers.has(it)).join(" ") == numbers.join(" ")
  }
}

test "ibid. leaves out a repeated page, and keeps the remark" {
  text = "[@ng, 12, emphasis added] [@ng, 12, emphasis added] [@ng, 12] [@ng, 14, emphasis added]"
  expect footnotes(text) == [
    "Al Ng, Tides (Faber, 2020), 12, emphasis added.",
    "Ibid., emphasis added.",
    "Ibid.",
    "Ibid., 14, emphasis added.",
  ]
}

table Pages  | typed: Str        | label: Str | printed: Str {
  one        | "12"              | "p."       | "12"
  mislabeled | "pp. 12"          | "p."       | "12"
  roman      | "p. xii"          | "p."       | "xii"
  lettered   | "page A-4"        | "p."       | "A-4"
  range      | "12-14"           | "pp."      | "12–14"
  spaced     | "12 - 14"         | "pp."      | "12–14"
  list       | "12, 15"          | "pp."      | "12, 15"
  mixed      | "p. iv, ix-xi, 3" | "pp."      | "iv, ix–xi, 3"
}

table Remark | typed: Str                   | after_ibid: Str {
  absent     | ""                           | "Ibid."
  plain      | ", emphasis added"           | "Ibid., emphasis added."
  hyphenated | ", my self-made translation" | "Ibid., my self-made translation."
  twofold    | ", my italics, note omitted" | "Ibid., my italics, note omitted."
  ordinal    | ", 2nd-hand copy"            | "Ibid., 2nd-hand copy."
  dated      | ", 1999 edition"             | "Ibid., PAGES, 1999 edition."
  counted    | ", 3-fold"                   | "Ibid., 3-fold."
  like_roman | ", vivid"                    | "Ibid., vivid."
  enclosed   | " (well-known, I think)"     | "Ibid. (well-known, I think)."
  set_off    | "; my italics"               | "Ibid.; my italics."
}

test "any pages and any remark are printed as themselves, in every style" {
  pages = each(Pages.all)
  remark = each(Remark.all)
  typed = "{pages.typed}{remark.typed}"
  printed = "{pages.printed}{remark.typed}"
  expect author_date("[@ng, {typed}; @ito]") == "(Ito, 1999; Ng, 2020, {pages.label} {printed})"
  expect author_date("@ng [{typed}]") == "Ng (2020, {pages.label} {printed})"
  expect body(:numbered, "[@ng, {typed}; @ito]") == "[1, {pages.label} {printed}; 2]"
  expect footnotes("[@fox, {typed}] [@typo, {typed}] [@fox, {typed}]")
    == ["Di Fox, “Dew,” Sea (2001): {printed}.", "@typo, {printed}.", "Fox, “Dew,” {printed}."]
}

test "ibid. goes by the pages alone, unless a remark could add to them" (
  before: (Pages, Remark),
  pages: Pages,
  remark: Remark,
) {
  again = "[@ng, {pages.typed}{remark.typed}]"
  notes = footnotes("[@ng, {before.0.typed}{before.1.typed}] {again} {again}")
  elsewhere = "Ibid., {pages.printed}{remark.typed}."
  same_place = remark.after_ibid.replace("PAGES", pages.printed)

  // The year in the note before could have been one of its pages.
  is_same = before.0.printed == pages.printed and before.1 != :dated
  expect notes[1] == if is_same { same_place } else { elsewhere }
  expect notes[2] == same_place
}

test "a remark may run straight on from its pages, but then takes a number that follows a comma" {
  (typed, printed, again) = each(
    ("12", "p. 12", "Ibid.,"),
    ("pp. 12", "p. 12", "Ibid.,"),
    ("p. xii", "p. xii", "Ibid.,"),
    ("page A-4", "p. A-4", "Ibid.,"),
    ("12-14", "pp. 12–14", "Ibid.,"),
    ("12 - 14", "pp. 12–14", "Ibid.,"),
    ("12, 15", "p. 12, 15", "Ibid., 12, 15"),
    ("p. iv, ix-xi, 3", "pp. iv, ix–xi, 3", "Ibid., iv, ix–xi, 3"),
  )
  text = "[@ng, {typed} half-lines cut]"
  expect author_date(text) == "(Ng, 2020, {printed} half-lines cut)"
  expect body(:numbered, text) == "[1, {printed} half-lines cut]"
  expect footnotes("{text} {text}")[1] == "{again} half-lines cut."
}

test "sorting a citation never puts its remarks out of order" {
  expect author_date("[@ng, 12, my italics; @ito, 4, likewise]")
    == "(Ng, 2020, p. 12, my italics; Ito, 1999, p. 4, likewise)"
  expect author_date("[@roy; @ito, 4, my italics; @ng, 12, likewise]")
    == "(Ito, 1999, p. 4, my italics; Ng, 2020, p. 12, likewise; Roy, 2001)"
}

test "a source may be cited at second hand" {
  expect in_each_style("[@ng, as cited in @ito, 4]") == [
    "(Ng, 2020, as cited in Ito, 1999, p. 4)",
    "[1, as cited in 2, p. 4]",
    "Al Ng, Tides (Faber, 2020), as cited in Kei Ito, Salt (Faber, 1999), 4.",
  ]
  expect footnotes("[@ng, as cited in @ito, 4] [@ito, 4]")[1] == "Ito, Salt, 4."
  expect in_each_style("[@roy; @ng, 12, quoted in @ito, 4]") == [
    "(Roy, 2001; Ng, 2020, p. 12, quoted in Ito, 1999, p. 4)",
    "[1; 2, p. 12, quoted in 3, p. 4]",
    "Uma Roy, Reeds (Faber, 2001); Al Ng, Tides (Faber, 2020), 12, quoted in Kei Ito, Salt (Faber, 1999), 4.",
  ]
  expect author_date("[compare @ng with @ito]") == "(compare Ng, 2020, with Ito, 1999)"
}

test "a comma at the end of joining words is kept" {
  expect in_each_style("[@ng, see, e.g., @ito]") == [
    "(Ng, 2020, see, e.g., Ito, 1999)",
    "[1, see, e.g., 2]",
    "Al Ng, Tides (Faber, 2020), see, e.g., Kei Ito, Salt (Faber, 1999).",
  ]
  expect author_date("[@ng, 12, emphasis added, @ito, 4]")
    == "(Ng, 2020, p. 12, emphasis added, Ito, 1999, p. 4)"
  expect author_date("[@ng, 12, @ito, 4]") == "(Ito, 1999, p. 4; Ng, 2020, p. 12)"
}

test "a lone and only separates two keys, after a page too" {
  expect author_date("[@ng, 12{each(" and", ", and", " &", ",", "")} @ito, 4]")
    == "(Ito, 1999, p. 4; Ng, 2020, p. 12)"
}

// Two of these have one author, and one is unknown. The numbers aren't in alphabetical order.
table Cited | dated: Str  | number: Str | short: Str {
  roy       | "Roy, 2001" | "1"         | "Roy, Reeds"
  ng        | "Ng, 2020"  | "2"         | "Ng, Tides"
  ng2       | "Ng, 2021"  | "3"         | "Ng, Fog"
  ito       | "Ito, 1999" | "4"         | "Ito, Salt"
  typo      | "@typo"     | "@typo"     | "@typo"
}

table Joining     | words: Str {
  second_hand     | "as cited in"
  one_word        | "with"
  hyphenated      | "re-quoted in"
  after_and       | "and also"
  like_a_range    | "to"
  like_a_label    | "pages quoted in"
  after_a_chapter | "ch. 2, quoted in"
}

// A semicolon between two keys would part them.
type ChainedRemark = Remark where it != :set_off
type Drawn { cited: Cited, place: (Pages, ChainedRemark)? }
type Link { has_comma: Bool, joining: Joining, ends_in_comma: Bool, to: Drawn }
type Chain { first: Drawn, links: List<Link> } where 1 <= links.size <= 3

// How it's typed, and then how it's printed in each style.
fn Drawn.forms(self) -> List<Text> {
  (typed, labeled, bare) = match @place {
    none => ("", "", "")
    some((pages, remark)) => (
      ", {pages.typed}{remark.typed}",
      ", {pages.label} {pages.printed}{remark.typed}",
      ", {pages.printed}{remark.typed}",
    )
  }

  [
    "@{@cited.name}{typed}",
    "{@cited.dated}{labeled}",
    "{@cited.number}{labeled}",
    "{@cited.short}{bare}",
  ]
}

fn Chain.forms(self) -> List<Text> {
  var forms = @first.forms(), previous = @first
  for link in @links {
    // If no mark ends a remark, there's no telling where the joining words begin.
    gains_comma = previous.place is none | some((_, :absent | :enclosed))
    is_after_list = previous.place is some((:list | :mixed, :absent))
    words = "{link.joining.words}{if link.ends_in_comma { "," } else { "" }}"
    has_comma = link.has_comma or (is_after_list and link.joining.words.has(','))
    previous = link.to
    for at, next in link.to.forms() {
      comma = if has_comma or (at > 0 and gains_comma) { "," } else { "" }
      forms[at].add("{comma} {words} {next}")
    }
  }

  forms
}

test "joining words and remarks are all printed, in order and beside their sources" (
  first: Chain,
  second: Chain?,
) {
  var forms = first.forms()
  for at, form in second?.forms() else [] { forms[at].add("; {form}") }
  text = "[@roy; @ng; @ng2; @ito] [{forms[0]}]"
  expect author_date(text) == "(Ito, 1999; Ng, 2020, 2021; Roy, 2001) ({forms[1]})"
  expect body(:numbered, text) == "[1–4] [{forms[2]}]"
  expect footnotes(text)[1] == "{forms[3]}."
}

test "the comma that ends joining words is printed once, however it's spaced" {
  typed = "[@ng, {each("", "12, ", "12 (sic) ")}see, e.g.{each(",", " ,", ",,")}{each("", " ", "\u{a0}")}@ito]"
  expect in_each_style(typed) == in_each_style("{typed.cut_text("e.g.").0}e.g., @ito]")
  expect in_each_style(typed).all(it => it.contains("see, e.g., "))
}

test "a listed number is a page just before joining words, but not if it begins a remark" {
  (typed, printed) = each(
    ("12, 15 with", "pp. 12, 15, with"),
    ("12, 15 lines cut, quoted in", "p. 12, 15 lines cut, quoted in"),
    ("12, 15 ch. 2, quoted in", "p. 12, 15 ch. 2, quoted in"),
    ("12, 1999 reprint in", "p. 12, 1999 reprint in"),
    ("1201, 1205 and", "pp. 1201, 1205;"),
  )
  expect author_date("[@ng, {typed} @roy]") == "(Ng, 2020, {printed} Roy, 2001)"
}

test "the rest of a citation that has joining words keeps its order too" {
  text = "[@ng; @ng2; @ito; @roy] [@roy; @ng; @ng2; @ito; @ng2; @ng, in @fox; @ito; @ng]"
  expect body(:numbered, text) == "[1–4] [4, 1–3, 2; 1, in 5; 3, 1]"
  expect author_date("[@roy; @ng; @ng2; @ito, in @ng; @ng2; @ng, in @fox]")
    == "(Roy, 2001; Ng, 2020, 2021; Ito, 1999, in Ng, 2020; Ng, 2021; Ng, 2020, in Fox, 2001)"
}

test "joining words outlast ibid., and keep out of a title's quotation marks" {
  text = "[@fox] [@fox, 6, quoted in @ito] [@fox, quoted in @ito] [@ng, 3] ^[So [@ng, 3, in @ito].]"
  notes = footnotes(text)
  expect notes[1] == "Ibid., 6, quoted in Kei Ito, Salt (Faber, 1999)."
  expect notes[2] == "Fox, “Dew,” quoted in Ito, Salt."
  expect notes[4] == "So (ibid., in Ito, Salt)."
}

test "words don't join two keys across a semicolon, or if they only number a place" {
  expect author_date("[@ng, epilogue; @ito]") == "(Ito, 1999; Ng, 2020, epilogue)"
  expect author_date("[@ng, 12; my italics, in @ito]")
    == "(Ng, 2020, p. 12; my italics, in Ito, 1999)"
  text = "[@ng, ch. 2{each(";", ",", " and", ", &")} @ito]"
  expect in_each_style(text)[..2] == ["(Ito, 1999; Ng, 2020, ch. 2)", "[1, ch. 2; 2]"]
  place = each("p. 12 n. 3", "p. 12, fig. 3", "xii", "12a")
  expect author_date("[@ng, {place} and @ito]") == "(Ito, 1999; Ng, 2020, {place})"
}

const scraps: [Str] = [
  " @ito ", "é", "é", "12", "xii", "p.", " and ", "&", " ", ", ", ",", ";", ":", "-", "–", "—",
  " (", ")", "\"",
]

test "no jumble of pages and marks loses a word" (chosen: Style, picks: List<u8>) {
  // The words all differ, so that no mention that has one is an exact repeat.
  typed = List.filled_by(picks.size, at => one_of(scraps, picks[at]).replace("é", "é{at}é"))
  text = "[@ng, {typed.join("")}]"
  expect in_each_style(text)[Int(chosen)].count("é") == text.count("é")
}

test "author-date gives an exact repeat once, unless it has a remark" {
  expect author_date("[@ito, ch. 2 @ito, ch. 2]") == "(Ito, 1999, ch. 2)"
  expect author_date("[@ito, 2, sic; @ito, 2, sic]")
    == "(Ito, 1999, p. 2, sic; Ito, 1999, p. 2, sic)"
}

test "a slash parts two keys, but not the words of a web address" {
  expect Style.all.map(it => body(it, "@ng/@ito agree"))
    == ["Ng (2020)/Ito (1999) agree", "Ng [1]/Ito [2] agree", "Ng^1/Ito^2 agree"]
  expect in_each_style("[@ng/@ito]") == [
    "(Ito, 1999; Ng, 2020)",
    "[1, 2]",
    "Al Ng, Tides (Faber, 2020); Kei Ito, Salt (Faber, 1999).",
  ]
  expect body(each(Style.all), "medium.com/@ng/@ito") == "medium.com/@ng/@ito"
}

test "a possessive goes on the name" {
  expect Style.all.map(it => body(it, "@ng's view"))
    == ["Ng’s (2020) view", "Ng’s [1] view", "Ng’s^1 view"]
  expect author_date("@ng’s [12] view") == "Ng’s (2020, p. 12) view"
}

test "so does an apostrophe by itself, unless it closes a quotation" {
  expect Style.all.map(it => body(it, "@jones' view"))
    == ["Jones’ (2000) view", "Jones’ [1] view", "Jones’^1 view"]
  expect author_date("@jones’ [12] view") == "Jones’ (2000, p. 12) view"
  expect author_date("'see @ng' he said") == "‘see Ng (2020)’ he said"
  expect author_date("@typo' view") == "(@typo)’ view"
}

table Apostrophes | typed: Str               | printed: Str {
  possessive      | "@jones' view"           | "Jones’ (2000) view"
  curled          | "@jones’ view"           | "Jones’ (2000) view"
  with_s          | "@ng's view"             | "Ng’s (2020) view"
  contraction     | "it's so"                | "it’s so"
  plural          | "the boys' view"         | "the boys’ view"
  quotation       | "'so'"                   | "‘so’"
  quoted_key      | "'@jones'"               | "‘Jones (2000)’"
  quoted_phrase   | "‘it's *not* @jones’"    | "‘it’s not Jones (2000)’"
  quoted_with_s   | "'@ng's view of @jones'" | "‘Ng’s (2020) view of Jones (2000)’"
  double_quoted   | `"@jones' view"`         | "“Jones’ (2000) view”"
}

test "a possessive stays on its name and a quotation ends after its date, whatever came before" (
  first: Apostrophes,
  rest: List<Apostrophes>,
) {
  phrases = [first] + rest
  expect author_date(phrases.map(it => it.typed).join(", "))
    == phrases.map(it => it.printed).join(", ")
}

test "a possessive adds to the name, and changes nothing else" {
  chosen = each(Style.all)
  (key, name) = each(("@ng", "Ng"), ("@pair", "Ito and Roy"))
  (before, after) = each(("", ""), ("'", "' view"), ("It's ", "."), ("*", " [3, my italics] view*"))
  possessive = "{before}{key}{each("'s", "’s")}{after}"
  bare = "{before}{key}{after}"
  expect body(chosen, possessive) == body(chosen, bare).replace(name, "{name}’s")
  expect footnotes(possessive) == footnotes(bare)
  expect footnotes("^[{possessive}]")[0]
    == footnotes("^[{bare}]")[0].replace_first(name, "{name}’s")
}

test "an apostrophe is only a possessive if it or an s ends the word" {
  ending = each("ll", "sy", "sé", "s2")
  expect author_date("@ng'{ending}") == "Ng (2020)’{ending}"
  for after in ["", " s"] { expect author_date("@ng'{after}") == "Ng’ (2020){after}" }
}

test "an unknown key has no name to put a possessive on, and doesn't lose it" {
  expect Style.all.map(it => body(it, "@typo's view"))
    == ["(@typo)’s view", "[@typo]’s view", "^1’s view"]
  expect footnotes("^[@typo's view]") == ["(@typo)’s view"]
}

test "in the numbered style, a second page isn't taken for another source" {
  expect body(:numbered, "[@ng; @ito; @roy] [@ng, p. 2; 3] [@ng, 2; @roy]")
    == "[1–3] [1 (pp. 2; 3)] [1, p. 2; 3]"
  expect body(:numbered, "[@ng, chs. 2; 3]") == "[1 (chs. 2; 3)]"
  expect body(:numbered, "[@ng, 7; —7]") == "[1 (7; —7)]"
}

test "a range is pages, whichever dash was pasted into it" {
  (typed, printed) =
    each(("\u{2010}", "–"), ("\u{2011}", "–"), ("\u{2012}", "–"), ("\u{2212}", "–"), ("—", "—"))
  expect body(:numbered, "[@ng, 2{typed}4]") == "[1, pp. 2{printed}4]"
}

const dashes: [Str] = ["-", "–", "—", "\u{2010}", "\u{2011}", "\u{2012}", "\u{2212}"]
const place_scraps: [Str] = ["7", "8", "9", "; ", ";", ", ", " ", ":", "p. ", "ch. ", " and ", "é"]

// What a reader takes for sources: the bare numbers and ranges that begin each part of a numbered
// citation. Parentheses set their words aside.
fn source_numbers(printed: Str) -> List<Text> {
  (before, enclosed) = printed[1..printed.size - 1].cut('(')
  var found = List<Text>()
  for part in "{before}{(enclosed else "").cut(')').1 else ""}".split(';') {
    for item in part.split(',') {
      var spaced: Text = item
      for dash in dashes { spaced = spaced.replace(dash, " ") }
      numbers = spaced.words().list()
      if numbers.is_empty() or numbers.size > 2 or numbers.any(it => it.to_int() is none) { break }
      if item.trim()[0].is_digit() { found.push(item.trim()) }
    }
  }

  found
}

test "no place reads as a source's number" (picks: List<u8>) {
  place = jumble_of(place_scraps + dashes, picks.first_items(6))
  expect source_numbers(body(:numbered, "[@ng, 7{place}]")) == ["1"]
  expect source_numbers(body(:numbered, "[@ng, p. 7{place}; @ito]")) == ["1", "2"]
  expect source_numbers(body(:numbered, "[@ng; @ito, ch. 7{place}]")) == ["1", "2"]
}

test "ibid. neither drops a page nor lends one, where the pages run on into a remark" {
  expect footnotes("[@ng, 12] [@ng, 12, 15 and elsewhere] [@ng, 12]")[1..]
    == ["Ibid., 12, 15 and elsewhere.", "Ibid., 12."]
  expect footnotes("[@ng, 12] [@ng, 12 et seq.] [@ng, 12]")[1..]
    == ["Ibid., 12 et seq.", "Ibid., 12."]
}

test "ibid. repeats a page that a four-digit one follows" {
  expect footnotes("[@ng, 1204] [@ng, 1204, 1205 and elsewhere] [@ng, 1204] [@ng, 1204]") == [
    "Al Ng, Tides (Faber, 2020), 1204.",
    "Ibid., 1204, 1205 and elsewhere.",
    "Ibid., 1204.",
    "Ibid.",
  ]
  expect footnotes("[@ng, 12] [@ng, 12, 1999 edition]")[1] == "Ibid., 12, 1999 edition."
  expect footnotes("[@ng, 1204] [@ng, 1204, 1205 with @ito]")[1]
    == "Ibid., 1204, 1205 with Kei Ito, Salt (Faber, 1999)."
}

// What may follow a page, with the further page that it names, if any.
table Sequel    | typed: Str              | page: Str {
  nothing       | ""                      | ""
  remark        | ", my italics"          | ""
  listed        | ", 35"                  | "35"
  running_on    | ", 35 my italics"       | "35"
  range         | ", 35-37 and elsewhere" | "35-37"
  roman         | ", xii in the preface"  | "xii"
  after_a_gloss | " (table) and 36"       | "36"
  labeled       | ", my italics; p. 36"   | "36"
  onward        | " et seq."              | "seq"
}

// Puts `hundreds` before the two digits of each page.
fn lengthened(text: Str, hundreds: Str) -> Text {
  var longer = "", previous = Char(' ')
  for letter in text.chars {
    if letter.is_digit() and not previous.is_digit() { longer.add(hundreds) }
    longer.push_char(letter)
    previous = letter
  }

  longer
}

// Words after a semicolon would belong to the source that a citation leads on to.
type Visit { is_early: Bool, sequel: Sequel, leads_on: Bool }
  where not (leads_on and sequel.typed.has(';'))

fn Visit.page(self) -> Str {
  if @is_early { "12" } else { "14" }
}

fn Visit.typed(self) -> Text {
  "[@ng, {@page()}{@sequel.typed}{if @leads_on { ", quoted in @ito" } else { "" }}]"
}

test "a reader who follows ibid. reaches just the pages that were typed, however long they are" (
  visits: [Visit; 4],
) {
  short_pages = ["12", "14"] + Sequel.all.map(it => it.page).filter(it => not it.is_empty())
  for hundreds in ["", "1", "12", "99", "123"] {
    pages = short_pages.map(it => lengthened(it, hundreds))
    var reached = ""
    for at, note in footnotes(lengthened(visits.map(it => it.typed()).join(" "), hundreds)) {
      shown = note.split_in(ascii_set(" ,;.")).list().filter(it => pages.has(it))
      if not shown.is_empty() { reached = shown.join(" ") }
      expect reached == lengthened("{visits[at].page()} {visits[at].sequel.page}".trim(), hundreds)
    }
  }
}

test "a page stays with its citation if the remark is in brackets, or if no space comes before it" {
  expect author_date("[@ng, 12 [emphasis added]]") == "(Ng, 2020, p. 12 [emphasis added])"
  expect body(:numbered, "@ng[12] says") == "Ng [1, p. 12] says"
}

test "pages and their remark all go in the note, however they're spaced or bracketed" (
  pages: Pages,
  remark: Remark,
) {
  gloss = each("", " [emphasis added]", ", “thier” [sic]", " [1859] [2nd ed.]")
  place = "{pages.typed}{remark.typed}{gloss}"
  for gap in ["", " ", "  ", "\u{a0}"] {
    expect body(:footnote, "So [@ng,{gap}{place}] it is") == "So^1 it is"
    expect body(:footnote, "So @ng{gap}[{place}] says") == "So Ng^1 says"
    expect footnotes("@ng{gap}[{place}]") == footnotes("[@ng,{gap}{place}]")
  }
}

test "brackets round a citation or an aside are the writer's own" {
  expect author_date("[as @ng [12] says]") == "[as Ng (2020, p. 12) says]"
  expect author_date("[as @ng says [@ito]]") == "[as Ng (2020) says (Ito, 1999)]"
  expect author_date("[as @ng says^[Twice.]]") == "[as Ng (2020) says^1]"
}
