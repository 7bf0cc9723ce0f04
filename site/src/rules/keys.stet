// A key is the short name by which an essay cites a source, such as watson1953.

pub type CiteKey = Text where is_key(it), "must be letters and digits"

const key_letters = ascii_set_where(c => c is 'a'..='z' | 'A'..='Z' | '0'..='9' | '_')

// Returns where the key that begins at `start` ends. A hyphen or a colon is part of a key only
// between two of its letters, so that the sentence's own punctuation is left alone.
pub fn key_end(text: Str, start: Int) -> Int {
  var end = text.bytes.skip(start, key_letters)
  while start < end < text.size - 1 and text[end] is '-' | ':' and key_letters.has(text[end + 1]) {
    end = text.bytes.skip(end + 1, key_letters)
  }

  end
}

pub fn is_key(text: Str) -> Bool { not text.is_empty() and key_end(text, 0) == text.size }

expect is_key("watson1953") and is_key("de_beauvoir:1949-a")
expect not is_key(each("", "two words", "-a", "a-", "a--b", "müller", "@a"))
expect key_end("@smith: yes", 1) == 6
