// What's typed between two keys, which either joins them or only separates them.
import ./drawn_pages { Pages, Remark }
import ./printed { author_date, body, footnotes, in_each_style }
import ./style { Style }

test "a source may be cited at second hand" {
  expect in_each_style("[@ng, as cited in @ito, 4]") == [
    "(Ng, 2020, as cited in Ito, 1999, p. 4)",
    "[1, as cited in 2, p. 4]",
    "Al Ng, Tides (Faber, 2020), as cited in Kei Ito, Salt (Faber, 1999), 4.",
  ]
  expect footnotes("[@ng, as cited in @ito, 4] [@ito, 4]")[1] == "Ito, Salt, 4."
  expect in_each_style("[@roy; @ng, 12, quoted in @ito, 4]") == [
    "(Roy, 2001; Ng, 2020, p. 12, quoted in Ito, 1999, p. 4)",
    "[1; 2, p. 12, quoted in 3, p. 4]",
    "Uma Roy, Reeds (Faber, 2001); Al Ng, Tides (Faber, 2020), 12, quoted in Kei Ito, Salt (Faber, 1999), 4.",
  ]
  expect author_date("[compare @ng with @ito]") == "(compare Ng, 2020, with Ito, 1999)"
}

test "a comma at the end of joining words is kept" {
  expect in_each_style("[@ng, see, e.g., @ito]") == [
    "(Ng, 2020, see, e.g., Ito, 1999)",
    "[1, see, e.g., 2]",
    "Al Ng, Tides (Faber, 2020), see, e.g., Kei Ito, Salt (Faber, 1999).",
  ]
  expect author_date("[@ng, 12, emphasis added, @ito, 4]")
    == "(Ng, 2020, p. 12, emphasis added, Ito, 1999, p. 4)"
  expect author_date("[@ng, 12, @ito, 4]") == "(Ito, 1999, p. 4; Ng, 2020, p. 12)"
}

test "a lone and only separates two keys, after a page too" {
  expect author_date("[@ng, 12{each(" and", ", and", " &", ",", "")} @ito, 4]")
    == "(Ito, 1999, p. 4; Ng, 2020, p. 12)"
}

// Two of these have one author, and one is unknown. The numbers aren't in alphabetical order.
table Cited | dated: Str  | number: Str | short: Str {
  roy       | "Roy, 2001" | "1"         | "Roy, Reeds"
  ng        | "Ng, 2020"  | "2"         | "Ng, Tides"
  ng2       | "Ng, 2021"  | "3"         | "Ng, Fog"
  ito       | "Ito, 1999" | "4"         | "Ito, Salt"
  typo      | "@typo"     | "@typo"     | "@typo"
}

table Joining     | words: Str {
  second_hand     | "as cited in"
  one_word        | "with"
  hyphenated      | "re-quoted in"
  after_and       | "and also"
  like_a_range    | "to"
  like_a_label    | "pages quoted in"
  after_a_chapter | "ch. 2, quoted in"
}

// A semicolon between two keys would part them.
type ChainedRemark = Remark where it != :set_off
type Drawn { cited: Cited, place: (Pages, ChainedRemark)? }
type Link { has_comma: Bool, joining: Joining, ends_in_comma: Bool, to: Drawn }
type Chain { first: Drawn, links: List<Link> } where 1 <= links.size <= 3

// How it's typed, and then how it's printed in each style.
fn Drawn.forms(self) -> List<Text> {
  (typed, labeled, bare) = match @place {
    none => ("", "", "")
    some((pages, remark)) => (
      ", {pages.typed}{remark.typed}",
      ", {pages.label} {pages.printed}{remark.typed}",
      ", {pages.printed}{remark.typed}",
    )
  }

  [
    "@{@cited.name}{typed}",
    "{@cited.dated}{labeled}",
    "{@cited.number}{labeled}",
    "{@cited.short}{bare}",
  ]
}

fn Chain.forms(self) -> List<Text> {
  var forms = @first.forms(), previous = @first
  for link in @links {
    // If no mark ends a remark, there's no telling where the joining words begin.
    gains_comma = previous.place is none | some((_, :absent | :enclosed))
    is_after_list = previous.place is some((:list | :mixed, :absent))
    words = "{link.joining.words}{if link.ends_in_comma { "," } else { "" }}"
    has_comma = link.has_comma or (is_after_list and link.joining.words.has(','))
    previous = link.to
    for at, next in link.to.forms() {
      comma = if has_comma or (at > 0 and gains_comma) { "," } else { "" }
      forms[at].add("{comma} {words} {next}")
    }
  }

  forms
}

test "joining words and remarks are all printed, in order and beside their sources" (
  first: Chain,
  second: Chain?,
) {
  var forms = first.forms()
  for at, form in second?.forms() else [] { forms[at].add("; {form}") }
  text = "[@roy; @ng; @ng2; @ito] [{forms[0]}]"
  expect author_date(text) == "(Ito, 1999; Ng, 2020, 2021; Roy, 2001) ({forms[1]})"
  expect body(:numbered, text) == "[1–4] [{forms[2]}]"
  expect footnotes(text)[1] == "{forms[3]}."
}

test "the comma that ends joining words is printed once, however it's spaced" {
  typed = "[@ng, {each("", "12, ", "12 (sic) ")}see, e.g.{each(",", " ,", ",,")}{each("", " ", "\u{a0}")}@ito]"
  expect in_each_style(typed) == in_each_style("{typed.cut_text("e.g.").0}e.g., @ito]")
  expect in_each_style(typed).all(it => it.contains("see, e.g., "))
}

test "a listed number is a page just before joining words, but not if it begins a remark" {
  (typed, printed) = each(
    ("12, 15 with", "pp. 12, 15, with"),
    ("12, 15 lines cut, quoted in", "p. 12, 15 lines cut, quoted in"),
    ("12, 15 ch. 2, quoted in", "p. 12, 15 ch. 2, quoted in"),
    ("12, 1999 reprint in", "p. 12, 1999 reprint in"),
    ("1201, 1205 and", "pp. 1201, 1205;"),
  )
  expect author_date("[@ng, {typed} @roy]") == "(Ng, 2020, {printed} Roy, 2001)"
}

test "the rest of a citation that has joining words keeps its order too" {
  text = "[@ng; @ng2; @ito; @roy] [@roy; @ng; @ng2; @ito; @ng2; @ng, in @fox; @ito; @ng]"
  expect body(:numbered, text) == "[1–4] [4, 1–3, 2; 1, in 5; 3, 1]"
  expect author_date("[@roy; @ng; @ng2; @ito, in @ng; @ng2; @ng, in @fox]")
    == "(Roy, 2001; Ng, 2020, 2021; Ito, 1999, in Ng, 2020; Ng, 2021; Ng, 2020, in Fox, 2001)"
}

test "joining words outlast ibid., and keep out of a title's quotation marks" {
  text = "[@fox] [@fox, 6, quoted in @ito] [@fox, quoted in @ito] [@ng, 3] ^[So [@ng, 3, in @ito].]"
  notes = footnotes(text)
  expect notes[1] == "Ibid., 6, quoted in Kei Ito, Salt (Faber, 1999)."
  expect notes[2] == "Fox, “Dew,” quoted in Ito, Salt."
  expect notes[4] == "So (ibid., in Ito, Salt)."
}

test "words don't join two keys across a semicolon, or if they only number a place" {
  expect author_date("[@ng, epilogue; @ito]") == "(Ito, 1999; Ng, 2020, epilogue)"
  expect author_date("[@ng, 12; my italics, in @ito]")
    == "(Ng, 2020, p. 12; my italics, in Ito, 1999)"
  text = "[@ng, ch. 2{each(";", ",", " and", ", &")} @ito]"
  expect in_each_style(text)[..2] == ["(Ito, 1999; Ng, 2020, ch. 2)", "[1, ch. 2; 2]"]
  place = each("p. 12 n. 3", "p. 12, fig. 3", "xii", "12a")
  expect author_date("[@ng, {place} and @ito]") == "(Ito, 1999; Ng, 2020, {place})"
}

test "a slash parts two keys, but not the words of a web address" {
  expect Style.all.map(it => body(it, "@ng/@ito agree"))
    == ["Ng (2020)/Ito (1999) agree", "Ng [1]/Ito [2] agree", "Ng^1/Ito^2 agree"]
  expect in_each_style("[@ng/@ito]") == [
    "(Ito, 1999; Ng, 2020)",
    "[1, 2]",
    "Al Ng, Tides (Faber, 2020); Kei Ito, Salt (Faber, 1999).",
  ]
  expect body(each(Style.all), "medium.com/@ng/@ito") == "medium.com/@ng/@ito"
}
