// Follows the writer's own words round a citation, from the typed text to the printed one.
import ./typeset { body, footnotes }

fn author_date(text: Str) -> Text { body(:author_date, text) }

test "only the pages decide between p. and pp., and only they get dashes" {
  expect author_date("[@ng, 12, emphasis added]") == "(Ng, 2020, p. 12, emphasis added)"
  expect author_date("[@ng, 12-14, my self-made translation]")
    == "(Ng, 2020, pp. 12–14, my self-made translation)"
  expect author_date("[@ng, 12, 15]") == "(Ng, 2020, pp. 12, 15)"
  expect author_date("[@ng, p. xii]") == "(Ng, 2020, p. xii)"
}

test "ibid. leaves out a repeated page, and keeps the remark" {
  text = "[@ng, 12, emphasis added] [@ng, 12, emphasis added] [@ng, 12] [@ng, 14, emphasis added]"
  expect footnotes(text) == [
    "Al Ng, Tides (Faber, 2020), 12, emphasis added.",
    "Ibid., emphasis added.",
    "Ibid.",
    "Ibid., 14, emphasis added.",
  ]
}
