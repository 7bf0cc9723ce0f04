import ./citable { Citable }
import ./fixtures { one_of, work }
import ./printed { author_date, body, footnotes }
import ./rich { plain }

test "only the pages decide between p. and pp., and only they get dashes" {
  expect author_date("[@ng, 12, emphasis added]") == "(Ng, 2020, p. 12, emphasis added)"
  expect author_date("[@ng, 12-14, my self-made translation]")
    == "(Ng, 2020, pp. 12–14, my self-made translation)"
  expect author_date("[@ng, 12, 15]") == "(Ng, 2020, pp. 12, 15)"
  expect author_date("[@ng, p. xii]") == "(Ng, 2020, p. xii)"
  expect author_date("[@ng, 12 , my italics]") == "(Ng, 2020, p. 12, my italics)"
  expect author_date("[@ng, 12, 15 n. 3]") == "(Ng, 2020, pp. 12, 15 n. 3)"
  expect author_date("[@ng, 12, 15-17 passim]") == "(Ng, 2020, pp. 12, 15–17 passim)"
}

test "pages that a word joins are several, and a range of one page is that page" {
  text = "[@ng, 12 and 15] [@ng, 12 to 14] [@ng, 12-12] [@ng, 12 to be exact]"
  expect author_date(text)
    == "(Ng, 2020, pp. 12 and 15) (Ng, 2020, pp. 12 to 14) (Ng, 2020, p. 12) (Ng, 2020, p. 12 to be exact)"
  expect body(:numbered, text)
    == "[1, pp. 12 and 15] [1, pp. 12 to 14] [1, p. 12] [1, p. 12 to be exact]"
  expect footnotes("[@ng, 12-12] [@ng, 12]") == ["Al Ng, Tides (Faber, 2020), 12.", "Ibid."]
  expect author_date("[@ng, 12 or 15] [@ng, p. 12 and p. 15]")
    == "(Ng, 2020, p. 12 or 15) (Ng, 2020, p. 12 and p. 15)"
}

test "a range of one page is that page in a list too, and for ibid." {
  text = "[@ng, 12-12, 15-15] [@ng, 12 or 15-16] [@ng, 12 to 12] [@ng, 12]"
  expect author_date(text)
    == "(Ng, 2020, pp. 12, 15) (Ng, 2020, pp. 12 or 15–16) (Ng, 2020, p. 12) (Ng, 2020, p. 12)"
  expect footnotes(text)
    == ["Al Ng, Tides (Faber, 2020), 12, 15.", "Ibid., 12 or 15–16.", "Ibid., 12.", "Ibid."]
}

const range_signs: [Str] = ["-", "--", " - ", "–", " – ", "—", " to "]
const list_signs: [Str] = [", ", ",", " and ", " & ", ", and "]
const page_numbers: [Str] = ["12", "112", "120", "xii", "3.4"]

type Stretch { from: u8, to: (u8, u8)?, before: u8 }

test "the label counts the pages, of a citation or a source, and no range ends where it began" (
  first: Stretch,
  rest: List<Stretch>,
) {
  var typed = "", numbers = List<Text>()
  for at, stretch in [first] + rest {
    from = one_of(page_numbers, stretch.from)
    typed.add("{if at > 0 { one_of(list_signs, stretch.before) } else { "" }}{from}")
    numbers.push(from)
    (sign, pick) = stretch.to else continue
    to = one_of(page_numbers, pick)
    typed.add("{one_of(range_signs, sign)}{to}")
    if to != from { numbers.push(to) }
  }

  cited = author_date("[@ng, p. {typed}]").trim_prefix("(Ng, 2020, ").trim_suffix(")")
  listed = plain(Citable { source: work("a", :article, "Ng", [(:pages, typed)]) }.labeled_pages())
  for printed in [cited, listed] {
    words = printed.replace("–", " ").replace("—", " ").split_in(ascii_set(" ,"))
    expect words[0] == if numbers.size == 1 { "p." } else { "pp." }
    expect words.filter(it => page_numbers.has(it)).join(" ") == numbers.join(" ")
  }
}

test "a range is pages, whichever dash was pasted into it" {
  (typed, printed) =
    each(("\u{2010}", "–"), ("\u{2011}", "–"), ("\u{2012}", "–"), ("\u{2212}", "–"), ("—", "—"))
  expect body(:numbered, "[@ng, 2{typed}4]") == "[1, pp. 2{printed}4]"
}
