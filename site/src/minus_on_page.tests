// A minus before a key, from typing it to what's handed in.
import test_tabs { css }
import ./few_books { open_two_books, rename }
import ./formats/read_back { read_word_file }

with test_tabs

test "a key with a minus is listed, counted and visited" {
  set_time_limit(120s)
  tab = open_two_books("Al Ng calls it slow [-@ng, 12]. Ng goes on [-@ng, 14, my italics].")
  expect tab.texts(css(".paper p"))
    == ["Al Ng calls it slow (2020, p. 12). Ng goes on (2020, p. 14, my italics)."]
  expect tab.texts(css(".reference")) == ["Ng, A. (2020). Tides. Faber."]
  tab.click("Visit 2 citations of ng")
  expect tab.texts(css(".visited")) == ["[-@ng, 12]", "(2020, p. 12)"]
  tab.click("Next place")
  expect tab.texts(css(".visited")) == ["[-@ng, 14, my italics]", "(2020, p. 14, my italics)"]
}

test "an unknown key with a minus is underlined" {
  set_time_limit(120s)
  tab = open_two_books("[-@nobody, 4]")
  expect tab.texts(css(".paper p")) == ["(@nobody, p. 4)"]
  expect tab.texts(css(".paper .flaw")) == ["@nobody"]
}

test "a minus outlasts completion and a change of key, and reaches the Word file and the copy" {
  set_time_limit(120s)
  tab = open_two_books("")
  tab.type("Essay text", "Ito agrees [-@sal")
  expect tab.texts(css(".offer .italic")) == ["Salt"]
  for key in ["enter", "]", "."] { tab.press(key) }
  expect tab.value("Essay text") == "Ito agrees [-@ito]."

  rename(tab, "ito", "salt")
  expect tab.value("Essay text") == "Ito agrees [-@salt]."
  expect tab.texts(css(".paper p")) == ["Ito agrees (1999)."]
  tab.click("Download for Word")
  expect read_word_file(tab.downloads()[0].body).lines[0].text() == "Ito agrees (1999)."
  tab.click("More")
  tab.click("Copy the essay")
  expect tab.copied() == "Ito agrees (1999).\n\nReferences\n\nIto, K. (1999). Salt. Faber."
}

test "the help shows a minus" {
  set_time_limit(120s)
  tab = open_two_books("")
  tab.click("How to write")
  expect tab.is_visible("Ng says [-@key, 12]") and tab.is_visible("No name, in author–date")
}
