// A label is the part of a citation that says which source is meant, such as "Watson, 1968".
import text_search { fold }
import unicode
import ./rich { Rich, plain }

pub type Label { pub readonly spans: Rich, pub readonly text: Text, pub readonly look: Text }
  claim @text == plain(@spans)
  claim @look == look(@text)

pub fn Label.new(take spans: Rich) -> Label {
  text = plain(spans)
  Label { look: look(text), text, spans }
}

// What a reader notices of a citation. Capitals, accents, spaces and punctuation are too slight to
// tell two sources apart.
pub fn look(text: Str) -> Text {
  var noticed = ""
  for letter in fold(text.replace("&", "and")).chars {
    if unicode.is_word_char(letter) { noticed.push_char(letter) }
  }

  noticed
}

// The same, but two numbers aren't run together. That's for pages, editions, volumes and years, so
// that "Letters 1, 23" isn't taken for "Letters 12, 3", or volumes 1–2 for volume 12.
pub fn look_with_numbers_apart(text: Str) -> Text {
  var noticed = "", last_noticed = Char(' '), previous = Char(' ')
  for letter in fold(text.replace("&", "and")).chars {
    if letter.is_digit() and last_noticed.is_digit() and not previous.is_digit() {
      noticed.push(' ')
    }

    if unicode.is_word_char(letter) {
      noticed.push_char(letter)
      last_noticed = letter
    }

    previous = letter
  }

  noticed
}
