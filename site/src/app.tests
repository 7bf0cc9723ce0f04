import test_tabs { css, open_tab, role }
import ./import_steps { import_entries }

with test_tabs

test "the sample essay is cited in each style" {
  set_time_limit(120s)
  tab = open_tab("/")
  expect tab.texts(css(".citation"))[..4] == [
    "Watson and Crick (1953b)",
    "(Franklin & Gosling, 1953; Watson & Crick, 1953a, 1953b; Wilkins et al., 1953)",
    "(W. H. Bragg, 1913; W. L. Bragg, 1913)",
    "(Watson, 1968, ch. 23)",
  ]
  expect tab.texts(css(".reference")).map(it => "{it.cut(',').0}")
    == ["Bragg", "Bragg", "Cobb", "Franklin", "Maddox", "Watson", "Watson", "Watson", "Wilkins"]

  tab.click("Numbered")
  expect tab.texts(css(".citation"))[..4]
    == ["Watson and Crick [1]", "[1–4]", "[5, 6]", "[7, ch. 23]"]
  expect tab.texts(css(".entry-number"))[7] == "[8]"
  expect tab.texts(css(".reference"))[7]
    == "B. Maddox, Rosalind Franklin: The Dark Lady of DNA. publisher?, 2002."

  tab.click("Footnotes")
  expect tab.texts(css("sup")) == ["1", "2", "3", "4", "5", "6", "7", "8", "9"]
  notes = tab.texts(css(".notes li"))
  expect notes[4..6] == ["Ibid., ch. 2.", "Ibid., epilogue."]
  expect notes[8] == "Franklin and Gosling, “Molecular Configuration in Sodium Thymonucleate,” 741."
  expect tab.attribute(css("#block-2 .notes"), "start") == "4"
}

test "the essay and its style outlast a reload, and reach another tab" {
  set_time_limit(120s)
  tab = open_tab("/")
  other = open_tab("/")
  tab.type("Essay text", "So [@sayre].")
  other.click("Numbered")
  tab.reload()
  expect tab.texts(css(".paper p")) == ["So [1]."]
  expect other.texts(css(".reference"))
    == ["A. Sayre, Rosalind Franklin and DNA. W. W. Norton, 1975."]
}

test "joining words, a remark and a possessive reach the page" {
  set_time_limit(120s)
  tab = open_tab("/")
  tab.type(
    "Essay text",
    "@watson's [12, my italics] view [@watson, 12, my italics, quoted in @sayre, 4].",
  )
  expect tab.texts(css(".citation")) == [
    "Watson’s (1968, p. 12, my italics)",
    "(Watson, 1968, p. 12, my italics, quoted in Sayre, 1975, p. 4)",
  ]
  expect tab.count(css(".reference")) == 2
  tab.click("Footnotes")
  expect tab.texts(css(".paper p")) == ["Watson’s1 view.2"]
  expect tab.texts(css(".notes li"))[1]
    == "Ibid., my italics, quoted in Anne Sayre, Rosalind Franklin and DNA (W. W. Norton, 1975), 4."
}

test "typing a page that makes two sources look alike tells them apart" {
  set_time_limit(120s)
  tab = open_tab("/")
  import_entries(tab, [
    `@book{a, author=Ng, title=War, year=2020}`,
    `@book{b, author=Ng, title={War, 1914}, year=2021}`,
  ])
  tab.click("Footnotes")
  tab.type("Essay text", "[@a; @b] [@a, 191] [@b]")
  expect tab.texts(css(".notes li"))[1..] == ["Ng, War, 191.", "Ng, War, 1914."]
  tab.type("Essay text", "[@a; @b] [@a, 1914] [@b]")
  expect tab.texts(css(".notes li"))[1..] == ["Ng, War (2020), 1914.", "Ng, War, 1914 (2021)."]
}

test "an empty essay has no bibliography" {
  set_time_limit(120s)
  tab = open_tab("/")
  expect tab.is_visible("References")
  tab.type("Essay text", "")
  expect not tab.is_visible("References")
  expect tab.has_text(css(".paper"), "Your essay will appear here")
}

test "on a phone, each part fits in a tab, and Cite returns to the caret" {
  set_time_limit(120s)
  tab = open_tab("/")
  tab.resize(360, 740)
  for part in ["Sources", "Preview", "Essay"] {
    tab.click(role(:tab, part))
    expect not tab.overflows_horizontally(css("html, .column, .scroller"))
  }

  tab.type("Essay text", "So.")
  tab.press("left")
  tab.click(role(:tab, "Sources"))
  tab.click("Cite sayre")
  expect tab.is_focused("Essay text") and tab.value("Essay text") == "So [@sayre]."
}

test "a saved essay that can't be read isn't passed off as the sample" {
  set_time_limit(120s)
  tab = open_tab("/")
  tab.store(:unsent, "project", `{"essay": "Half a`)
  tab.reload()
  expect tab.has_text(css(".alert"), "Your saved essay couldn’t be read")
}

test "a dissertation with a hundred look-alike sources gives each its own letters" {
  set_time_limit(120s)
  tab = open_tab("/")
  tab.click("Start your own")
  import_entries(
    tab,
    List.filled_by(100, at => "@book\{k{at}, author=Ng, title=Part {at}, year=2020}"),
  )
  tab.paste(
    "Essay text",
    List.filled_by(300, at => "{"Word ".repeat(40)}[@k{at % 100}].").join("\n"),
  )
  citations = tab.texts(css(".citation"))
  expect [0, 26, 299].map(at => citations[at]) == ["(Ng, 2020a)", "(Ng, 2020aa)", "(Ng, 2020cv)"]
  expect Set.of(citations).size == 100 and tab.count(css(".reference")) == 100
}

test "clicking and typing at random never breaks the page" {
  set_time_limit(120s)
  open_tab("/").run_random_steps(80)
}
