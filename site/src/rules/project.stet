// All that a person has made here, which is what the page saves.
import json { Json }
import ./draft { Draft }
import ./keys { is_key, key_end }
import ./library { Library }
import ./mentions { begins_key }
import ./parse { parse_essay }
import ./problems { fingerprint }
import ./source { Source }
import ./style { Style }

pub data Project { essay: Text, library: Library, style: Style = :author_date }
pub Project is Json

// Adds a source, in place of the one whose key was `replaced` if there is one. The essay follows a
// change of key. Returns false if the key is another source's.
pub fn Project.save_source(edit self, saved: Source, replaced: Str?) -> Bool {
  claim result == (replaced == saved.key or not old @library.has(saved.key))
  claim if result { @library.sources.has(saved) } else { identical(self, old self) }

  // No other source is lost or changed, which would take it out of the bibliography.
  claim every other in old @library.sources { replaced == other.key or @library.sources.has(other) }

  if @library.has(saved.key) and replaced != saved.key { return false }
  if replaced is some(old_key) {
    @library.remove(old_key)
    @essay = with_key_renamed(@essay, old_key, saved.key)
  }

  @library.add(saved)
}

// Adds the sources that aren't blank or here already, and returns how many that was. Each keeps its
// key if it can.
pub fn Project.import_sources(edit self, drafts: [Draft]) -> Int {
  // An import never loses or changes a source that was here, so each key still cites the same one.
  claim every kept in old @library.sources { @library.sources.has(kept) }
  claim @essay == old @essay

  before = @library.sources.size
  for found in drafts {
    key = if is_key(found.key) and not @library.has(found.key) { found.key } else { "" }
    added = Draft { ..copy found, key }.finish(@library) catch _ { continue }

    // An earlier import of it may since have been given another key, or had its gaps filled.
    is_unchanged = @library.sources.any(
      it => it.kind == added.kind and it.authors == added.authors and it.details == added.details
    )
    is_edited = @library.get(found.key) is some(here) and fingerprint(here) == fingerprint(added)
    if not is_unchanged and not is_edited { _ = @library.add(added) }
  }

  @library.sources.size - before
}

fn with_key_renamed(text: Str, old_key: Str, new_key: Str) -> Text {
  var renamed = "", copied = 0
  for citation in parse_essay(text).citations() {
    for at in citation.start..citation.end {
      if not begins_key(text, at) or text[at + 1..key_end(text, at + 1)] != old_key { continue }
      renamed.add("{text[copied..at]}@{new_key}")
      copied = at + 1 + old_key.size
    }
  }

  renamed + text[copied..]
}
