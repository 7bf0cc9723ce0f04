import json
import test_tabs { BrowserTab, css, open_tab }
import ../few_books { correct, open_two_books, rename, saved_in }
import ../rules/fixtures { book, library_of }
import ../rules/project { Project }

with test_tabs

test "a form whose source was renamed in another tab saves nothing, and stays open" {
  set_time_limit(120s)
  tab = open_two_books("[@ng]")
  tab.click("Edit ng")
  tab.type("Publisher", "Penguin")
  other = open_tab("/")
  rename(other, "ng", "tides")
  tab.click("Save source")
  expect other.texts(css(".summary .key")) == ["@ito", "@tides"]
  expect other.value("Essay text") == "[@tides]"
  expect tab.value("Publisher") == "Penguin"
  expect tab.has_text(css("dialog .alert"), "renamed or deleted in another tab")
}

test "on a phone, the reason for a refusal is brought into sight" {
  set_time_limit(120s)
  tab = open_two_books("")
  tab.click("Edit ng")
  rename(open_tab("/"), "ng", "tides")
  tab.resize(360, 500)
  tab.press_in("Title", "enter")
  reason = tab.bounding_box(css("dialog .alert"))
  expect 0.0 < reason.y and reason.y + reason.height < 500.0
}

// What another tab does while ng's form is open, and whether that book is then still ng.
table Meanwhile       | stays: Bool {
  renamed             | false
  deleted             | false
  key_passed_on       | false
  deleted_for_another | false
  other_essay_opened  | false
  renamed_and_back    | true
  deleted_and_undone  | true
  year_corrected      | true
  title_corrected     | true
  other_book_renamed  | true
}

fn Meanwhile.happen(self, other: BrowserTab) {
  if self is :renamed | :key_passed_on | :renamed_and_back { rename(other, "ng", "tides") }
  if self is :deleted | :deleted_for_another | :deleted_and_undone {
    other.click("Edit ng")
    other.click("Delete")
  }

  match self {
    :renamed | :deleted => {}
    :key_passed_on | :deleted_for_another => rename(other, "ito", "ng")
    :other_essay_opened => {
      backup = Project {
        essay: "@ng",
        library: library_of([book("ng", "Ng, Bo", "2020", "Dunes")]),
      }

      other.add_file("dunes.json", "application/json", json.encode(backup))
      other.type("Backup file", "dunes.json")
      other.click("Replace")
    }
    :renamed_and_back => rename(other, "tides", "ng")
    :deleted_and_undone => other.click("Undo")
    :year_corrected => correct(other, "ng", "Year", "2021")
    :title_corrected => correct(other, "ng", "Title", "Tides and Times")
    :other_book_renamed => rename(other, "ito", "salt")
  }
}

test "whatever another tab does, a form changes just what was typed in its own source, or nothing" {
  set_time_limit(120s)
  meanwhile = each(Meanwhile.all)
  tab = open_two_books("[@ng] [@ito]")
  tab.click("Edit ng")
  tab.type("Publisher", "Penguin")
  meanwhile.happen(open_tab("/"))
  var expected = saved_in(tab).library.sources
  essay = saved_in(tab).essay

  tab.click("Save source")
  if meanwhile.stays {
    for edit listed in expected {
      if listed.key == "ng" { listed.details[:publisher] = "Penguin" }
    }

    expect tab.count(css("dialog")) == 0
  } else {
    expect tab.has_text(css("dialog .alert"), "renamed or deleted in another tab")
    tab.type("Key to cite it by", "tides")
    for button in ["Save source", "Delete"] {
      tab.click(button)
      expect tab.has_text(css("dialog .alert"), "renamed or deleted in another tab")
    }

    expect tab.value("Publisher") == "Penguin"
  }

  expect saved_in(tab).library.sources.sorted_by(it => it.key) == expected.sorted_by(it => it.key)
  expect saved_in(tab).essay == essay
}
