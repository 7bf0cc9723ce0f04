import test_tabs { css, open_tab }

test "the checklist has unknown keys, gaps and likely duplicates, of cited sources only"
    with test_tabs {
  set_time_limit(120s)
  tab = open_tab("/")
  tab.type("Essay text", "[@sayre]")
  expect tab.is_visible("Nothing missing")

  tab.type("Essay text", "[@sayre; @twin] [@twin; @maddox]")
  tab.click("2 things to check")
  expect tab.texts(css(".problem")) == ["No source has the key @twin.", "@maddox has no publisher."]
  tab.click("No source has the key @twin.")
  tab.type("Family name 1", "SAYRE")
  tab.type("Title", "Rosalind Franklin & DNA")
  tab.type("Year", "1975")
  tab.click("Save source")
  tab.click("3 things to check")
  expect tab.texts(css(".problem"))[1..]
    == ["@twin has no publisher.", "@sayre may be the same work as @twin."]
}
