import test_tabs { css, open_tab }

with test_tabs

test "clicking an entry visits each place that cites it, and then starts again" {
  set_time_limit(120s)
  tab = open_tab("/")
  tab.type("Essay text", "[@watson, 1] [@sayre] [@sayre; @watson, 2]^[See @watson [3].]")
  tab.click("Numbered")
  tab.click(css("li:first-child > .reference"))
  expect tab.texts(css(".citation.toured")) == ["[1, p. 1]", "[2; 1, p. 2]", "Watson [1, p. 3]"]
  expect tab.texts(css(".visited")) == ["[@watson, 1]", "[1, p. 1]"]
  tab.click("Visit 3 citations of watson")
  expect tab.texts(css(".visited")) == ["[@sayre; @watson, 2]", "[2; 1, p. 2]"]
  tab.press("enter")
  expect tab.texts(css("nav p")) == ["Watson 1968 3 of 3"]
  tab.click("Next place")
  tab.click("Footnotes")
  expect tab.texts(css(".visited")) == ["[@watson, 1]", "1"]
  tab.click("Previous place")
  expect tab.texts(css(".visited")) == ["@watson [3]", "Watson (Watson, Double Helix, 3)"]
  tab.click("Done")
  expect tab.count(css(".visited")) == 0 and tab.is_focused("Visit 3 citations of watson")
}

test "a visit scrolls both the essay and the preview to the place" {
  set_time_limit(120s)
  tab = open_tab("/")
  tab.resize(1200, 600)
  filler = "Filler.\n".repeat(40)
  tab.type("Essay text", "")
  tab.paste("Essay text", "{filler}[@sayre]\n{filler}")
  tab.click("Visit 1 citation of sayre")
  expect 100.0 < tab.bounding_box(css("mark")).y < 500.0
  expect 100.0 < tab.bounding_box(css(".citation")).y < 500.0
}

test "writing ends a tour" {
  set_time_limit(120s)
  tab = open_tab("/")
  tab.click("Visit 3 citations of watson")
  tab.click("Previous place")
  tab.type("Essay text", "[@watson]")
  expect not tab.is_visible("Next place") and tab.count(css(".toured")) == 0
}

test "an underlined detail opens the form at its field" {
  set_time_limit(120s)
  tab = open_tab("/")
  tab.type("Essay text", "[@maddox]")
  tab.click("publisher?")
  expect tab.is_focused("Publisher") and not tab.is_visible("Next place")
  tab.type("Publisher", "HarperCollins")
  tab.press("enter")
  expect tab.texts(css(".reference"))
    == ["Maddox, B. (2002). Rosalind Franklin: The Dark Lady of DNA. HarperCollins."]
  expect tab.count(css(".flaw")) == 0
}

test "an unknown key opens a new source with that key" {
  set_time_limit(120s)
  tab = open_tab("/")
  tab.type("Essay text", "[@origin]")
  tab.click(css(".fix"))
  tab.type("Family name 1", "Darwin")
  tab.click("Save source")
  expect tab.texts(css(".paper p")) == ["(Darwin, n.d.)"]
  expect tab.texts(css(".reference .flaw")) == ["n.d.", "Untitled", "publisher?"]
}

test "deleting a source during its tour leaves nothing highlighted" {
  set_time_limit(120s)
  tab = open_tab("/")
  tab.click("Visit 3 citations of watson")
  tab.click("Edit watson")
  tab.click("Delete")
  expect tab.count(css(".toured, .visited")) == 0
}
