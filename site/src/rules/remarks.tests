// A remark after a citation's pages, from the typed text to the printed words.
import ./drawn_pages { Pages, Remark }
import ./fixtures { one_of }
import ./printed { author_date, body, footnotes, in_each_style }
import ./style { Style }

test "any pages and any remark are printed as themselves, in every style" {
  pages = each(Pages.all)
  remark = each(Remark.all)
  typed = "{pages.typed}{remark.typed}"
  printed = "{pages.printed}{remark.typed}"
  expect author_date("[@ng, {typed}; @ito]") == "(Ito, 1999; Ng, 2020, {pages.label} {printed})"
  expect author_date("@ng [{typed}]") == "Ng (2020, {pages.label} {printed})"
  expect body(:numbered, "[@ng, {typed}; @ito]") == "[1, {pages.label} {printed}; 2]"
  expect footnotes("[@fox, {typed}] [@typo, {typed}] [@fox, {typed}]")
    == ["Di Fox, “Dew,” Sea (2001): {printed}.", "@typo, {printed}.", "Fox, “Dew,” {printed}."]
}

test "a remark may run straight on from its pages, but then takes a number that follows a comma" {
  (typed, printed, again) = each(
    ("12", "p. 12", "Ibid.,"),
    ("pp. 12", "p. 12", "Ibid.,"),
    ("p. xii", "p. xii", "Ibid.,"),
    ("page A-4", "p. A-4", "Ibid.,"),
    ("12-14", "pp. 12–14", "Ibid.,"),
    ("12 - 14", "pp. 12–14", "Ibid.,"),
    ("12, 15", "p. 12, 15", "Ibid., 12, 15"),
    ("p. iv, ix-xi, 3", "pp. iv, ix–xi, 3", "Ibid., iv, ix–xi, 3"),
  )
  text = "[@ng, {typed} half-lines cut]"
  expect author_date(text) == "(Ng, 2020, {printed} half-lines cut)"
  expect body(:numbered, text) == "[1, {printed} half-lines cut]"
  expect footnotes("{text} {text}")[1] == "{again} half-lines cut."
}

test "sorting a citation never puts its remarks out of order" {
  expect author_date("[@ng, 12, my italics; @ito, 4, likewise]")
    == "(Ng, 2020, p. 12, my italics; Ito, 1999, p. 4, likewise)"
  expect author_date("[@roy; @ito, 4, my italics; @ng, 12, likewise]")
    == "(Ito, 1999, p. 4, my italics; Ng, 2020, p. 12, likewise; Roy, 2001)"
}

const scraps: [Str] = [
  " @ito ", "é", "é", "12", "xii", "p.", " and ", "&", " ", ", ", ",", ";", ":", "-", "–", "—",
  " (", ")", "\"",
]

test "no jumble of pages and marks loses a word" (chosen: Style, picks: List<u8>) {
  // The words all differ, so that no mention that has one is an exact repeat.
  typed = List.filled_by(picks.size, at => one_of(scraps, picks[at]).replace("é", "é{at}é"))
  text = "[@ng, {typed.join("")}]"
  expect in_each_style(text)[Int(chosen)].count("é") == text.count("é")
}

test "author-date gives an exact repeat once, unless it has a remark" {
  expect author_date("[@ito, ch. 2 @ito, ch. 2]") == "(Ito, 1999, ch. 2)"
  expect author_date("[@ito, 2, sic; @ito, 2, sic]")
    == "(Ito, 1999, p. 2, sic; Ito, 1999, p. 2, sic)"
}

test "a page stays with its citation if the remark is in brackets, or if no space comes before it" {
  expect author_date("[@ng, 12 [emphasis added]]") == "(Ng, 2020, p. 12 [emphasis added])"
  expect body(:numbered, "@ng[12] says") == "Ng [1, p. 12] says"
}

test "pages and their remark all go in the note, however they're spaced or bracketed" (
  pages: Pages,
  remark: Remark,
) {
  gloss = each("", " [emphasis added]", ", “thier” [sic]", " [1859] [2nd ed.]")
  place = "{pages.typed}{remark.typed}{gloss}"
  for gap in ["", " ", "  ", "\u{a0}"] {
    expect body(:footnote, "So [@ng,{gap}{place}] it is") == "So^1 it is"
    expect body(:footnote, "So @ng{gap}[{place}] says") == "So Ng^1 says"
    expect footnotes("@ng{gap}[{place}]") == footnotes("[@ng,{gap}{place}]")
  }
}

test "brackets round a citation or an aside are the writer's own" {
  expect author_date("[as @ng [12] says]") == "[as Ng (2020, p. 12) says]"
  expect author_date("[as @ng says [@ito]]") == "[as Ng (2020) says (Ito, 1999)]"
  expect author_date("[as @ng says^[Twice.]]") == "[as Ng (2020) says^1]"
}
