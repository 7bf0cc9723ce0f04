import test_tabs { css, open_tab }
import ../two_books { open_two_books, rename }

with test_tabs

test "a form whose source was renamed in another tab saves nothing, and stays open" {
  set_time_limit(120s)
  tab = open_two_books("[@ng]")
  tab.click("Edit ng")
  tab.type("Publisher", "Penguin")
  other = open_tab("/")
  rename(other, "ng", "tides")
  tab.click("Save source")
  expect other.texts(css(".summary .key")) == ["@ito", "@tides"]
  expect other.value("Essay text") == "[@tides]"
  expect tab.value("Publisher") == "Penguin"
  expect tab.has_text(css("dialog .alert"), "renamed or deleted in another tab")
}
