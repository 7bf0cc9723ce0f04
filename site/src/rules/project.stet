// All that a person has made here, which is what the page saves.
import json { Json }
import ./draft { Draft, Mistake }
import ./import_report { Fate }
import ./importing { import_into, is_true_of }
import ./keys { key_end }
import ./library { Library }
import ./mentions { begins_key }
import ./parse { parse_essay }
import ./source { Source }
import ./style { Style }

pub data Project { essay: Text, library: Library, style: Style = :author_date }
pub Project is Json

pub fn Project.save_form(edit self, typed: Draft) {
  claim if fails { identical(self, old self) }
  claim if typed.replaced is some(opened) and not (old @library).has(opened.key) { fails }
  claim if typed.replaced is not none { @library.sources.size == old @library.sources.size }

  finished = typed.caught_up(@library).finish(@library)
  if not @save_source(finished, typed.replaced?.key) { fail Mistake.key_is_taken }
}

// Adds a source, in place of the one whose key was `replaced` if there is one. The essay follows a
// change of key. Returns false if the key is another source's, or if `replaced` has gone.
pub fn Project.save_source(edit self, saved: Source, replaced: Str?) -> Bool {
  spec has_gone = replaced is some(key) and not (old @library).has(key)
  claim result == (not has_gone and (replaced == saved.key or not old @library.has(saved.key)))
  claim if result { @library.sources.has(saved) } else { identical(self, old self) }

  // No other source is lost or changed, which would take it out of the bibliography.
  claim every other in old @library.sources { replaced == other.key or @library.sources.has(other) }

  // A correction never doubles a source.
  claim if replaced is not none { @library.sources.size == old @library.sources.size }

  if @library.has(saved.key) and replaced != saved.key { return false }
  if replaced is some(old_key) {
    if not @library.has(old_key) { return false }
    @library.remove(old_key)
    @essay = with_key_renamed(@essay, old_key, saved.key)
  }

  @library.add(saved)
}

// Returns what became of each entry.
pub fn Project.import_sources(edit self, drafts: [Draft]) -> List<Fate> {
  // An import never loses or changes a source that was here, so each key still cites the same one.
  claim every kept in old @library.sources { @library.sources.has(kept) }
  claim @essay == old @essay
  claim result.size == drafts.size
  claim every at, found in drafts { is_true_of(result[at], found, old @library, @library) }

  import_into(edit @library, drafts)
}

fn with_key_renamed(text: Str, old_key: Str, new_key: Str) -> Text {
  var renamed = "", copied = 0
  for citation in parse_essay(text).citations() {
    for at in citation.start..citation.end {
      if not begins_key(text, at) or text[at + 1..key_end(text, at + 1)] != old_key { continue }
      renamed.add("{text[copied..at]}@{new_key}")
      copied = at + 1 + old_key.size
    }
  }

  renamed + text[copied..]
}
