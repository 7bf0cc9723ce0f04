// Works out how to put a key into the essay's text. Positions are counted in bytes.
import unicode
import ./essay { Citation }
import ./keys { key_end }
import ./library { Library }
import ./mentions { begins_key, is_key_sign }

const most_query_words = 4

// `text` replaces the bytes from `start` to `end`. The caret is then left at `caret`.
pub data Change { start: Int, end: Int, text: Text, caret: Int }

// What has been typed after an @, which may be several words of a name or a title.
pub data Query { start: Int, words: Text }

pub fn query_at(text: Str, caret: Int, shelf: Library) -> Query? {
  (before, some(words)) = (try text.slice(0, caret)).cut_last('@') else return none
  if not is_key_sign(text, before.size) or words.starts_with(" ") { return none }
  if words.bytes.any(it => it is '\n' | ']' | ';' | ',') { return none }
  if goes_on_from_key(words, shelf) or words.count(" ") >= most_query_words { return none }

  Query { start: before.size + 1, words }
}

// After a whole key, a space or punctuation just goes on with the sentence.
fn goes_on_from_key(words: Str, shelf: Library) -> Bool {
  end = key_end(words, 0)
  var rest = words[end..]
  rest.next_char() is some(next) and not unicode.is_word_char(next) and shelf.has(words[..end])
}

// The text after the caret. Only the typing shows whether the 20 of "@ng20" is a page that the
// writer has put "@ng" in front of, or the rest of a key that's being mended.
pub data Ahead { size: Int = 0, is_rest_of_key: Bool = false }

// Follows an edit to the text `before`, which has left `size` bytes after the caret.
pub fn Ahead.after_edit(self, before: Str, size: Int) -> Ahead {
  if size == @size { return self }
  Ahead { size, is_rest_of_key: is_inside_key(before, before.size - size) }
}

fn is_inside_key(text: Str, at: Int) -> Bool {
  sign = text.slice(0, at)?.bytes.find_last('@') else return false
  key_end(text, sign + 1) > at
}

// Replaces the query with a key, and closes its bracket if that's still open. The caret stays
// inside, ready for a page or another key.
pub fn complete(text: Str, query: Query, ahead: Ahead, key: Str) -> Change {
  // It only replaces what was typed after the @, or else letters that the key puts back.
  claim result.start == query.start and result.text.starts_with(key)
  claim result.end == query.start + query.words.size
    or key.starts_with(text[result.start..result.end])

  caret = query.start + query.words.size
  word_end = key_end(text, caret)
  var change = Change { start: query.start, end: caret, text: key, caret: query.start + key.size }

  // A key may also have been written without its @, which has just been added.
  is_in_key = ahead.is_rest_of_key or (query.words.is_empty() and text[caret..word_end] == key)
  if is_after_open_bracket(text[..query.start]) and has_unclosed_bracket(text, caret) {
    change.text.add("]")
  } else if is_in_key and key.starts_with(text[query.start..word_end]) {
    change.end = word_end
  } else if word_end > caret {
    // The letters after the caret are the writer's next word, and not the rest of this key.
    change.text.add(" ")
  }

  change
}

// Typing the bracket that `complete` has already added should only step over it.
pub fn steps_over_bracket(text: Str, caret: Int) -> Bool {
  text.get(caret) == ']' and not has_unclosed_bracket(text, caret)
}

// Cites a source at the caret. It joins a citation that the caret is in or just after.
pub fn cite_at(text: Str, caret: Int, citations: [Citation], key: Str) -> Change {
  around: read Citation? = citations.first_where(it => it.start < caret <= it.end)
  if around is some(citation) and not citation.is_narrative {
    added = if citation.cites(key) { "]" } else { "; @{key}]" }
    return replacement(citation.end - 1, citation.end, added)
  }

  // Between a key and its slash, a citation would stop the next key from being one.
  var at = around?.end else caret
  while text.get(at) == '/' and begins_key(text, at + 1) {
    at = citations.first_where(it => it.end > at + 1)?.end else break
  }

  space = if at == 0 or text[at - 1].is_space() { "" } else { " " }
  space_after = if key_end(text, at) > at { " " } else { "" }
  replacement(at, at, "{space}[@{key}]{space_after}")
}

fn replacement(start: Int, end: Int, text: Str) -> Change {
  Change { start, end, text, caret: start + text.size }
}

// The bracket of an aside doesn't count.
fn is_after_open_bracket(before: Str) -> Bool {
  at = before.bytes.find_last_where(it => it is '[' | ']' | '\n') else return false
  before[at] == '[' and not before[..at].ends_with("^")
}

fn has_unclosed_bracket(text: Str, caret: Int) -> Bool {
  start = text[..caret].bytes.find_last('\n').map(it => it + 1) else 0
  line = text[start..].cut('\n').0
  line.count("[") > line.count("]")
}
