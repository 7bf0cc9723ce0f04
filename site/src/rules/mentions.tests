test "each key keeps the words before it and the page after it" {
  expect read_mentions("see @a, pp. 3-4; but compare @b, ch. 2") == [
    Mention { key: "a", prefix: "see", locator: :pages("3–4") },
    Mention { key: "b", prefix: "but compare", locator: :other("ch. 2") },
  ]
}

test "keys are found even if the semicolon is forgotten" {
  expect read_mentions(each("@a, @b", "@a @b", "@a and @b", "@a;@b;"))
    == [Mention { key: "a" }, Mention { key: "b" }]
}

expect read_mentions(each("sic", "me@example.org", "josé@example.org", "@", `\@a`)).is_empty()
expect read_locator(each(", 12", " p.12", ": 12", ", page 12")) == :pages("12")
expect read_locator(", p. xii") == :pages("xii")
expect read_locator(", 2nd preface") == :other("2nd preface")
