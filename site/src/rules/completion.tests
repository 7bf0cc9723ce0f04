import ./fixtures { book, library_of }
import ./parse { parse_essay }
import ./search { search }

// In these tests, a bar stands for the caret.
fn without_caret(typed: Str) -> (Text, Int) { (typed.replace("|", ""), typed.cut('|').0.size) }

fn changed(text: Str, change: Change) -> Text {
  after = "{text[..change.start]}{change.text}{text[change.end..]}"
  "{after[..change.caret]}|{after[change.caret..]}"
}

fn completed(typed: Str, ahead: Ahead = Ahead { is_rest_of_key: true }) -> Text? {
  (text, caret) = without_caret(typed)
  query = try query_at(text, caret, library_of([book("ng20", "Ng", "2020")]))
  changed(text, complete(text, query, ahead, "ng20"))
}

fn cited(typed: Str) -> Text {
  (text, caret) = without_caret(typed)
  changed(text, cite_at(text, caret, parse_essay(text).citations(), "ng"))
}

test "completion closes a bracket only if it's open" {
  expect completed("é [@the tid|. [@b]") == "é [@ng20|]. [@b]"
  expect completed("[@a; @n|g, 4]") == "[@a; @ng20|, 4]"
  expect completed("^[So [@| it is]") == "^[So [@ng20|] it is]"
  expect completed("[\nAs @|") == "[\nAs @ng20|"
}

test "completion keeps a minus" {
  expect completed("[-@tid|") == "[-@ng20|]"
  expect completed("[@a;-@n|g, 4]") == "[@a;-@ng20|, 4]"
}

test "completion never swallows the next word" {
  expect completed("As @n|says") == "As @ng20| says"
  expect completed("^[As @n|says]") == "^[As @ng20| says]"
  expect completed("[@n|says") == "[@ng20|]says"
  expect completed("As @n|g2 says") == "As @ng20| says"
  expect completed("[@a; @x|yz, 4]") == "[@a; @ng20| yz, 4]"
}

// Types at the bar, and then picks the key ng20.
fn typed_and_picked(essay: Str, typed: Str) -> Text {
  (text, caret) = without_caret(essay)
  var ahead = Ahead {}
  for at in 0..typed.size {
    ahead = ahead.after_edit(essay.replace("|", typed[..at]), text.size - caret)
  }

  completed(essay.replace("|", "{typed}|"), ahead: ahead) else panic("it's a query")
}

test "a key that's typed in front of a word leaves it there, however like the key it is" {
  (opening, closing) = each(("So ", "."), ("[", "]"), ("[@a; -", " see @b]"), ("^[", "]"))
  for typed in ["@", "@n", "@ng", "@ng2", "@ng20", "@tid", "@al ng"] {
    for word in ["but", "12", "n", "g", "g2", "g20", "2", "20", "0", "20-22", "so-called"] {
      expect typed_and_picked("{opening}|{word}{closing}", typed)
        == "{opening}@ng20| {word}{closing}"
    }
  }
}

test "a key that's mended in its middle is completed as a whole" {
  (opening, closing) = each(("So ", " says"), ("[", "]"), ("[@a; -", ", 4]"))
  (start, typed, rest) = each(("@n", "g", "20"), ("@", "n", "g2"), ("@", "ng", "20"))
  expect typed_and_picked("{opening}{start}|{rest}{closing}", typed) == "{opening}@ng20|{closing}"
}

test "an @ that's put before a whole key doesn't double it" {
  expect typed_and_picked("[|ng20, 4]", "@") == "[@ng20|, 4]"
}

expect completed(each("me@n|", "5 @ |", "@ng20 t|", "[@n]|", "[@n, |", "@n\n|", "none|")) is none

test "nothing is offered in place of a key that the writer has gone on from" {
  (opening, key) = (each("So ", "[", "[@a; -", "^["), each("ng", "ng-2", "ng:20"))
  for mark in `:.!?)'’"”-–—/*&… `.char_list() + ['\u{a0}'] {
    for more in ["", " ", " the", "s", "{mark}"] {
      typed = "{key}{mark}{more}"
      text = "{opening}@{typed}"
      if parse_essay(text).mentions().last()?.key != key { continue }

      // Another book's title has the very words, so any search for them would find it.
      shelf = library_of([book(key, "Ng", "2020"), book("life", "Roy", "2001", "On {typed}")])
      offers = query_at(text, text.size, shelf).map(it => search(shelf.sources, it.words)) else []
      expect offers.map(it => "{it.key}") == []
    }
  }
}

test "citing adds brackets, or joins those at the caret" {
  expect cited("|") == "[@ng]|"
  expect cited("Voilà|.") == "Voilà [@ng]|."
  expect cited(each("[@a, 3]|.", "[@a|, 3].")) == "[@a, 3; @ng]|."
  expect cited("So |it is") == "So [@ng] |it is"
  expect cited("[@ng]|") == "[@ng]|"
  expect cited("@a|b says") == "@ab [@ng]| says"
}

test "keys with a slash between them are completed, and Cite doesn't part them" {
  expect completed("@a/@n|") == "@a/@ng20|"
  expect completed("a.org/@a/@n|") is none
  expect cited(each("@a|/@b/@c [4] say", "@a/@|b/@c [4] say")) == "@a/@b/@c [4] [@ng]| say"
  expect cited("[@a|/@b]") == "[@a/@b; @ng]|"
}
