import test_tabs { css, open_tab }

with test_tabs

test "the Word file is named after the essay, and is in the chosen style" {
  set_time_limit(120s)
  tab = open_tab("/")
  tab.click("Footnotes")
  tab.click("Download for Word")
  expect tab.downloads().map(it => it.name) == ["Who Saw the Double Helix.docx"]
  expect tab.downloads()[0].body.contains("Ibid.")
  expect tab.is_visible("Downloaded, with 1 thing still to check.")
}
