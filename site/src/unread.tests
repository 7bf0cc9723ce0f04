import random
import test_tabs { BrowserTab, css, open_tab, wait }

with test_tabs

const cut_short = `{"essay": "Half a`

fn open_unreadable(stored: Str) -> BrowserTab {
  tab = open_tab("/")
  tab.store(:unsent, "project", stored)
  tab.reload()
  tab
}

fn warnings(tab: BrowserTab) -> Int { tab.count(css(".alert"), showing: "couldn’t be read") }

// What each warning's download holds.
fn offered(tab: BrowserTab) -> List<Text> {
  List.filled_by(warnings(tab), at => {
    wait(200ms)  // A browser allows only ten downloads in a second.
    earlier = tab.downloads().size
    tab.click(css(".alert:nth-of-type({at + 1}) button", text: "Download the text"))
    tab.downloads()[earlier].body.utf8_lossy()
  })
}

test "a saved essay that can't be read is offered until it's discarded" {
  set_time_limit(120s)
  tab = open_unreadable(cut_short)
  tab.click("Numbered")
  tab.type("Essay text", "Word")
  tab.reload()
  expect offered(tab) == [cut_short]

  tab.click("Discard the text")
  tab.click("Discard")
  expect warnings(tab) == 0
  tab.reload()
  expect warnings(tab) == 0 and tab.value("Essay text") == "Word"
}

test "discarding the text keeps what has been typed, even if there was no room to save that" {
  set_time_limit(120s)
  tab = open_unreadable(cut_short)
  tab.set_storage_full(true)
  tab.type("Essay text", "Word")
  expect offered(tab) == [cut_short]
  tab.set_storage_full(false)
  tab.click("Discard the text")
  tab.click("Discard")
  tab.reload()
  expect warnings(tab) == 0 and tab.value("Essay text") == "Word"
}

type Step = write | restyle | reload | damage | keep | discard

test "each unreadable text is offered in every tab, just as it was stored, until it's discarded" {
  set_time_limit(120s)
  var dice = random.new(each(0..4))
  tabs = [open_unreadable(cut_short), open_tab("/")]
  var unread: List<Text> = [cut_short]
  for turn in 0..16 {
    tab = tabs[dice.below(2)]
    match Step.all[dice.below(Step.all.size)] {
      :write => tab.paste("Essay text", "{turn}")
      :restyle => tab.click(["Numbered", "Footnotes"][dice.below(2)])
      :reload => tab.reload()
      :damage => {
        // A change comes first, or the test itself would write over the last text.
        tab.paste("Essay text", "{turn}")
        unread.push(" \{\"essay\": \"é🌊\\n{turn}\r\n")
        tab.store(:unsent, "project", unread[unread.size - 1])
        for open in tabs { open.reload() }
      }
      :keep | :discard if unread.is_empty() => {}
      :keep => {
        tab.click(css(".alert:first-of-type button", text: "Discard the text"))
        tab.click("Cancel")
      }
      :discard => {
        (first, essay) = (offered(tab)[0], tab.value("Essay text"))
        tab.click(css(".alert:first-of-type button", text: "Discard the text"))
        tab.click("Discard")
        unread.retain(it => it != first)
        expect tab.value("Essay text") == essay
      }
    }

    for open in tabs { expect offered(open).sorted() == unread.sorted() }
  }
}
