// A label is the part of a citation that says which source is meant, such as "Watson, 1968".
import text_search { fold }
import unicode
import ./rich { Rich, plain }

pub type Label { pub readonly spans: Rich, pub readonly text: Text, pub readonly look: Text }
  claim @text == plain(@spans)
  claim @look == look(@text)

pub fn Label.new(take spans: Rich) -> Label {
  text = plain(spans)
  Label { look: look(text), text, spans }
}

// What a reader notices of a citation. Capitals, accents, spaces and punctuation are too slight to
// tell two sources apart.
pub fn look(text: Str) -> Text {
  var noticed = ""
  for letter in fold(text.replace("&", "and")).chars {
    if unicode.is_word_char(letter) { noticed.push_char(letter) }
  }

  noticed
}
