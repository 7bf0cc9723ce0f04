import test_tabs { css, open_tab }
import ../few_books { correct, open_books, open_two_books }

test "the checklist has unknown keys, gaps and likely duplicates, of cited sources only"
    with test_tabs {
  set_time_limit(120s)
  tab = open_tab("/")
  tab.type("Essay text", "[@sayre]")
  expect tab.is_visible("Nothing missing")

  tab.type("Essay text", "[@sayre; @twin] [@twin; @maddox]")
  tab.click("2 things to check")
  expect tab.texts(css(".problem")) == ["No source has the key @twin.", "@maddox has no publisher."]
  tab.click("No source has the key @twin.")
  tab.type("Family name 1", "SAYRE")
  tab.type("Title", "Rosalind Franklin & DNA")
  tab.type("Year", "1975")
  tab.click("Save source")
  tab.click("3 things to check")
  expect tab.texts(css(".problem"))[1..]
    == ["@twin has no publisher.", "@sayre may be the same work as @twin."]
}

test "it says why a minus left a name in, and leads to that source's citations" with test_tabs {
  set_time_limit(120s)
  tab = open_two_books("[-@ng, 12] [-@ito]")
  expect tab.is_visible("Nothing missing")

  correct(tab, "ito", "Year", "2020")
  expect tab.texts(css(".citation")) == ["(Ng, 2020, p. 12)", "(Ito, 2020)"]
  tab.click("2 things to check")
  expect tab.texts(css(".problem")) == [
    "-@ito keeps its name, or it would look like @ng.",
    "-@ng keeps its name, or it would look like @ito.",
  ]
  tab.click("-@ng keeps its name, or it would look like @ito.")
  expect tab.texts(css(".visited")) == ["[-@ng, 12]", "(Ng, 2020, p. 12)"]

  for label in ["Numbered", "Footnotes"] {
    tab.click(label)
    expect tab.is_visible("Nothing missing")
  }

  tab.click("Author–date")
  tab.type("Essay text", "[-@ng, 12] @ito")
  expect tab.texts(css(".citation")) == ["(2020, p. 12)", "Ito (2020)"]
  expect tab.is_visible("Nothing missing")
}

test "it says once why a minus left a name in after another author's" with test_tabs {
  set_time_limit(120s)
  tab = open_two_books("[@ito, 4; -@ng, 12] [@ito, as cited in -@ng]")
  expect tab.texts(css(".citation"))
    == ["(Ito, 1999, p. 4; Ng, 2020, p. 12)", "(Ito, 1999, as cited in Ng, 2020)"]
  tab.click("1 thing to check")
  tab.click("-@ng keeps its name after @ito, or its date would seem to be that author’s.")
  expect tab.texts(css(".visited"))[0] == "[@ito, 4; -@ng, 12]"

  for label in ["Numbered", "Footnotes"] {
    tab.click(label)
    expect tab.is_visible("Nothing missing")
  }

  tab.click("Author–date")
  tab.type("Essay text", "[-@ng; @ito] [-@ito; -@ng] [@ito; -@ng; @ng]")
  expect tab.is_visible("Nothing missing")
}

// Returns the essay's citations, and then the things to check.
fn cited_and_listed(essay: Str) -> (List<Text>, List<Text>) {
  tab = open_books(essay, ["ng", "ito", "kelp", "fen", "brine", "roy", "dew"])
  citations = tab.texts(css(".citation"))
  if not tab.is_visible("Nothing missing") { tab.click(css(".status.warning")) }
  (citations, tab.texts(css(".problem")))
}

const ng_after_ito = "-@ng keeps its name after @ito, or its date would seem to be that author’s."

test "a minus that's refused for both reasons is listed just for the one that holds everywhere"
    with test_tabs {
  set_time_limit(120s)
  expect cited_and_listed("[@ito; -@ng] [-@kelp]")
    == (
      ["(Ito, 1999; Ng, 2020)", "(Ito, 2020)"],
      [
        "-@kelp keeps its name, or it would look like @ng.",
        "-@ng keeps its name, or it would look like @kelp.",
      ],
    )
}

test "names that are kept everywhere are listed before those kept in one citation" with test_tabs {
  set_time_limit(120s)
  (citations, listed) = cited_and_listed("[@ito; -@ng] [-@roy] [-@dew]")
  expect citations == ["(Ito, 1999; Ng, 2020)", "(Roy, 2001)", "(Fox, 2001)"]
  expect listed == [
    "-@dew keeps its name, or it would look like @roy.",
    "-@roy keeps its name, or it would look like @dew.",
    ng_after_ito,
  ]
}

test "an editor who stands in is the same author, but a name with an initial isn't" with test_tabs {
  set_time_limit(120s)
  expect cited_and_listed("[@ito; -@brine]") == (["(Ito, 1999, 2003)"], [])
  expect cited_and_listed("[@ito; -@fen]")
    == (
      ["(Ito, 1999; Ito, 2005)"],
      ["-@fen keeps its name after @ito, or its date would seem to be that author’s."],
    )
}

test "a name that's kept in a note of one's own is listed too" with test_tabs {
  set_time_limit(120s)
  essay = "So.^[Twice [@ito; -@ng].]"
  expect open_two_books(essay).texts(css(".notes li")) == ["Twice (Ito, 1999; Ng, 2020)."]
  expect cited_and_listed(essay).1 == [ng_after_ito]
}
