import ./fixtures { jumble_of }
import ./printed { body, footnotes, paper_of, printed }
import ./style { Style }

test "one sentence in the three styles" {
  text = "@pair [3-4] call it \"damp\" [see @ng, 7], twice."
  expect Style.all.map(it => body(it, text)) == [
    "Ito and Roy (1999, pp. 3–4) call it “damp” (see Ng, 2020, p. 7), twice.",
    "Ito and Roy [1, pp. 3–4] call it “damp” [see 2, p. 7], twice.",
    "Ito and Roy^1 call it “damp,”^2 twice.",
  ]
  expect footnotes(text) == [
    "Bo Ito and Cy Roy, The Mist: A Life (Faber, 1999), 3–4.",
    "See Al Ng, Tides (Faber, 2020), 7.",
  ]
}

test "an author-date group is sorted, and says a name once only if it's the same person's" {
  expect body(:author_date, "[@other_ng; @ng2; @pair; @ng; @ng]")
    == "(Ito & Roy, 1999; Ng, 2020, 2021; Ng, 2022)"
  expect body(:author_date, "[@ng, 4; @ng2]") == "(Ng, 2020, p. 4; Ng, 2021)"
  expect body(:author_date, "[@ng; but see @fox]") == "(Ng, 2020; but see Fox, 2001)"
}

test "a source that's cited whole and at a page isn't joined to itself" {
  expect body(:author_date, "[@ng; @ng, 12]") == "(Ng, 2020; Ng, 2020, p. 12)"
  expect body(:author_date, "[@ng; @ng2; @ng2, 12]") == "(Ng, 2020, 2021; Ng, 2021, p. 12)"
  expect body(:author_date, "[-@ng; -@ng, 12]") == "(2020; 2020, p. 12)"
}

test "numbers follow first mentions, and collapse into ranges" {
  text = "[@ng] [@fox; @ng2; @pair] [@other_ng; @ng; @ng2; @fox] [@ng; @fox, 6; @ng2]"
  expect body(:numbered, text) == "[1] [2–4] [1–3, 5] [1; 2, p. 6; 3]"
  expect body(:numbered, "[see @ng; @fox; @pair; but not @ng2]") == "[see 1–3; but not 4]"
}

test "notes shorten from the full form to ibid." {
  expect footnotes("[@fox] [@fox] [@fox, 6]\n[@fox, p. 6] [@fox] [@ng, ch. 2] [see @ng, 3]") == [
    "Di Fox, “Dew,” Sea (2001): 5–9.",
    "Ibid.",
    "Ibid., 6.",
    "Ibid.",
    "Fox, “Dew.”",
    "Al Ng, Tides (Faber, 2020), ch. 2.",
    "See ibid., 3.",
  ]
}

test "there's no ibid. after a note that cites two sources, an unknown key or nothing" {
  between = each(
    "[@fox; @ng]",
    "[@ng; @fox]",
    "[@ng; @typo]",
    "[@typo]",
    "^[A remark.]",
    "^[[@fox] and [@ng]]",
  )
  expect footnotes("[@ng] {between} [@ng]")[2] == "Ng, Tides."
}

test "only a note's first mention can be ibid." {
  expect footnotes("[@fox] [@ng] [@ng; @fox]")[2] == "Ibid.; Fox, “Dew.”"
  expect footnotes("[@fox] [@ng] [@fox; @ng]")[2] == "Fox, “Dew”; Ng, Tides."
}

test "an aside is a note in every style, and cites in that style" {
  text = "Wet [@ng]^[Or not [@ng, 2].]."
  expect body(:footnote, text) == "Wet.^1^,^2"
  expect Style.all.map(it => printed(paper_of(it, text).notes().last()?.pieces else []))
    == ["Or not (Ng, 2020, p. 2).", "Or not [1, p. 2].", "Or not (ibid., 2)."]
}

table Separator | typed: Str {
  nothing       | ""
  space         | " "
  comma         | ", "
  tight_comma   | ","
  spaced_comma  | " ,\u{a0}"
  italic_comma  | "*,* "
  semicolon     | "; "
}

test "a run of citations is punctuated as one would be, and the other styles keep its commas" (
  separators: List<Separator>,
) {
  run = "[@ng]{separators.map(it => "{it.typed}[@ito]").join("")}"
  numbers = List.filled_by(separators.size + 1, at => "^{at + 1}").join("^,")
  for before in ["So", `"so"`, "*So*", "So?", "Ng et al."] {
    for after in ["", " it is", ".", ", and", "; so", "?", "..."] {
      expect body(:footnote, "{before} {run}{after}")
        == body(:footnote, "{before} [@ng]{after}").replace("^1", numbers)
    }
  }

  expect body(:numbered, run) == run.replace("@ng", "1").replace("@ito", "2").replace("*", "")
}

test "an ellipsis after a note is moved whole" {
  (before, expected) = each(("so", "so"), (`"so"`, "“so”"), ("so?", "so?"), ("etc.", "etc."))
  dots = each("...", "....", "...?")
  expect body(:footnote, "{before} [@ng]{dots} and") == "{expected}{dots}^1 and"
}

test "a comma stays if the sentence needs it" {
  expect body(:numbered, "So [@ng], [@ito]; [@roy].") == "So [1], [2]; [3]."
  expect body(:footnote, "So [@ng], @ito says") == "So,^1 Ito^2 says"
  expect body(:footnote, "@ng, @ito and so on") == "Ng,^1 Ito^2 and so on"
  expect body(:footnote, "So [@ng], *not* [@ito]") == "So,^1 not^2"
  expect footnotes("^[So [@typo], [@slip].]") == ["So (@typo), (@slip)."]
}

test "an unknown key stays in sight, and takes no number" {
  expect body(:author_date, "[@typo, 3; @ng]") == "(Ng, 2020; @typo, p. 3)"
  expect body(:numbered, "[@typo] [@ng]") == "[@typo] [1]"
  expect footnotes("[@typo] [@typo]") == ["@typo.", "@typo."]
}

const scraps: [Str] = [
  "[",
  "]",
  "@ng",
  "[@fox",
  "@x",
  "^[",
  "*",
  "\"",
  "”",
  ".",
  ",",
  ";",
  " ",
  "\u{a0}",
  "é",
  "p",
  "1",
  "'s",
  "’",
  "-",
  "–",
  "(",
  ")",
  " and ",
]

// The essay is saved before it's typeset, so a panic here would come back after every reload.
test "no jumble of markup makes typesetting panic" (chosen: Style, picks: List<u8>) {
  _ = paper_of(chosen, jumble_of(scraps, picks))
}

test "a source that's cited only in an aside is listed" {
  expect paper_of(:numbered, "^[So [@fox].]").bibliography.entry("fox") is not none
}
