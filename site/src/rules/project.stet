// All that a person has made here, which is what the page saves.
import json { Json }
import ./keys { key_end }
import ./library { Library }
import ./mentions { begins_key }
import ./parse { parse_essay }
import ./source { Source }
import ./style { Style }

pub data Project { essay: Text, library: Library, style: Style = :author_date }
pub Project is Json

// Adds a source, in place of the one whose key was `replaced` if there is one. The essay follows a
// change of key. Returns false if the key is another source's.
pub fn Project.save_source(edit self, saved: Source, replaced: Str?) -> Bool {
  if @library.has(saved.key) and replaced != saved.key { return false }
  if replaced is some(old_key) {
    @library.remove(old_key)
    @essay = with_key_renamed(@essay, old_key, saved.key)
  }

  @library.add(saved)
}

fn with_key_renamed(text: Str, old_key: Str, new_key: Str) -> Text {
  var renamed = "", copied = 0
  for citation in parse_essay(text).citations() {
    for at in citation.start..citation.end {
      if not begins_key(text, at) or text[at + 1..key_end(text, at + 1)] != old_key { continue }
      renamed.add("{text[copied..at]}@{new_key}")
      copied = at + 1 + old_key.size
    }
  }

  renamed + text[copied..]
}
