test "each key keeps the words before it and the page after it" {
  expect read_mentions("see @a, pp. 3-4; but compare @b, ch. 2") == [
    Mention { key: "a", prefix: "see", locator: :pages("3–4") },
    Mention { key: "b", prefix: "but compare", locator: :other("ch. 2") },
  ]
}

test "keys are found even if the semicolon is forgotten" {
  expect read_mentions(each("@a, @b", "@a @b", "@a and @b", "@a;@b;"))
    == [Mention { key: "a" }, Mention { key: "b" }]
}

test "an and that ends joining words is one of them" {
  expect read_mentions("@a, 12, compare it and @b") == [
    Mention { key: "a", locator: :pages("12") },
    Mention { key: "b", prefix: "compare it and", is_joined: true },
  ]
}

test "a minus belongs to one key, and isn't among the words round it" {
  expect read_mentions("-@a, 4; see{each(" ", "\u{a0}", "\t")}-@b;-@c; @d") == [
    Mention { key: "a", has_minus: true, locator: :pages("4") },
    Mention { key: "b", has_minus: true, prefix: "see" },
    Mention { key: "c", has_minus: true },
    Mention { key: "d" },
  ]
  expect read_mentions("@a, 12 -@b")
    == [Mention { key: "a", locator: :pages("12") }, Mention { key: "b", has_minus: true }]
}

test "any other hyphen is one of the writer's words" {
  prefix = each("- ", "--", "see-", "see,-", "(-", "é-", "–", "\u{2212}", `\-`)
  expect read_mentions("{prefix}@a") == [Mention { key: "a", prefix: prefix.trim() }]
  expect read_mentions("@a, so -") == [Mention { key: "a", locator: :other("so -") }]
}

expect read_mentions(each("sic", "me@example.org", "josé@example.org", "@", `\@a`)).is_empty()
expect read_locator(each(", 12", " p.12", ": 12", ", page 12")) == (:pages("12"), "")
expect read_locator(", p. xii") == (:pages("xii"), "")
expect read_locator(", 2nd preface") == (:other("2nd preface"), "")

test "the ways of listing pages leave no remark" {
  pages = each(
    "12,15",
    "12ff.",
    "12 ff.",
    "12 and 15",
    "12 to 14",
    "12–",
    "12–end",
    "12—14",
    "12(a), 13(b)",
    "327a–c",
    "S1–S4, S9",
    "12, 15n3",
    "XII, XIV",
    "3:12–3:15",
  )
  expect read_locator("pp. {pages}") == (:pages(pages), "")
}

test "a remark may begin with something that's like a page" {
  remark = each(
    ", I think",
    ", l. 4",
    ", n3",
    ", §3",
    ", (1999)",
    ", and 3 others",
    " - mine",
    "--mine",
    "--a slip",
    "—mine",
    ": mine",
    ",mine",
  )
  expect read_locator("{each("", "p. ")}12{remark}") == (:pages("12"), remark)
}

test "words with no page before them are kept whole" {
  words = each("ch. 2, emphasis added", "12-page summary", "3:16", "2: 14-16", "12; 15", "xii")
  expect read_locator(words) == (:other(words), "")
}
