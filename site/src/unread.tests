import test_tabs { BrowserTab, css, open_tab }

with test_tabs

const cut_short = `{"essay": "Half a`

fn open_unreadable(stored: Str) -> BrowserTab {
  tab = open_tab("/")
  tab.store(:unsent, "project", stored)
  tab.reload()
  tab
}

fn warnings(tab: BrowserTab) -> Int { tab.count(css(".alert"), showing: "couldn’t be read") }

fn downloaded(tab: BrowserTab) -> List<u8> {
  tab.click("Download the text")
  tab.downloads().last()?.body else panic("nothing was downloaded")
}

test "a saved essay that can't be read is offered until it's discarded" {
  set_time_limit(120s)
  tab = open_unreadable(cut_short)
  tab.click("Numbered")
  tab.type("Essay text", "Word")
  tab.reload()
  expect warnings(tab) == 1 and downloaded(tab) == cut_short.bytes

  tab.click("Discard the text")
  tab.click("Discard")
  expect warnings(tab) == 0
  tab.reload()
  expect warnings(tab) == 0 and tab.value("Essay text") == "Word"
}
