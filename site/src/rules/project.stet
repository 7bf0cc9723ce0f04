// All that a person has made here, which is what the page saves.
import json { Json }
import ./draft { Draft, Mistake }
import ./import_report { Fate }
import ./keys { is_key, key_end }
import ./library { Library }
import ./mentions { begins_key }
import ./parse { parse_essay }
import ./same_work {
  are_copies, are_different_works, have_same_book_details, may_be_imported_as, may_be_same_printing,
}
import ./source { Source }
import ./style { Style }

pub data Project { essay: Text, library: Library, style: Style = :author_date }
pub Project is Json

pub fn Project.save_form(edit self, typed: Draft) {
  claim if fails { identical(self, old self) }
  claim if typed.replaced is some(opened) and not (old @library).has(opened.key) { fails }
  claim if typed.replaced is not none { @library.sources.size == old @library.sources.size }

  finished = typed.caught_up(@library).finish(@library)
  if not @save_source(finished, typed.replaced?.key) { fail Mistake.key_is_taken }
}

// Adds a source, in place of the one whose key was `replaced` if there is one. The essay follows a
// change of key. Returns false if the key is another source's, or if `replaced` has gone.
pub fn Project.save_source(edit self, saved: Source, replaced: Str?) -> Bool {
  spec has_gone = replaced is some(key) and not (old @library).has(key)
  claim result == (not has_gone and (replaced == saved.key or not old @library.has(saved.key)))
  claim if result { @library.sources.has(saved) } else { identical(self, old self) }

  // No other source is lost or changed, which would take it out of the bibliography.
  claim every other in old @library.sources { replaced == other.key or @library.sources.has(other) }

  // A correction never doubles a source.
  claim if replaced is not none { @library.sources.size == old @library.sources.size }

  if @library.has(saved.key) and replaced != saved.key { return false }
  if replaced is some(old_key) {
    if not @library.has(old_key) { return false }
    @library.remove(old_key)
    @essay = with_key_renamed(@essay, old_key, saved.key)
  }

  @library.add(saved)
}

// A source that's said to be added wasn't here before, and has the entry's details. One that an
// entry is taken for is never another volume, edition or translation.
spec fn is_true_of(fate: Fate, found: Draft, before: Library, after: Library) -> Bool {
  match fate {
    :added(key) => not before.has(key)
      and any listed in after.sources { listed.key == key and found.is_given_by(listed) }
    :taken_for(key) => any listed in after.sources {
      listed.key == key and may_be_same_printing(listed, found.unkeyed())
    }
    :blank => true
  }
}

// Adds the sources that aren't blank or here already, and returns what became of each entry. Each
// keeps its key if it can.
pub fn Project.import_sources(edit self, drafts: [Draft]) -> List<Fate> {
  // An import never loses or changes a source that was here, so each key still cites the same one.
  claim every kept in old @library.sources { @library.sources.has(kept) }
  claim @essay == old @essay
  claim result.size == drafts.size
  claim every at, found in drafts { is_true_of(result[at], found, old @library, @library) }

  var entry_keys = Map<Text, Text>(), keyless = List<Int>()
  var fates = List.filled(drafts.size, Fate.blank)

  // A source that only may be an entry's volume or edition is left free for one that surely is.
  for found in drafts {
    here = @library.get(found.key) else continue
    entry = found.unkeyed()
    if have_same_book_details(here, entry) and may_be_imported_as(here, entry) {
      entry_keys[found.key] = found.key
    }
  }

  // New keys are made last, so that none is taken from an entry further on.
  for at, found in drafts {
    if is_key(found.key) and not @library.has(found.key) {
      fates[at] = import_entry(edit @library, found, found.key, edit entry_keys)
    } else if match_by_key(found, drafts, @library) is some(here) {
      fates[at] = :taken_for(here.key)
    } else {
      keyless.push(at)
    }
  }

  for at in keyless {
    fates[at] = import_entry(edit @library, drafts[at], "", edit entry_keys)
  }

  fates
}

// `entry_keys` says which of this import's keys each source stands for. It can only stand for one,
// since entries that look the same here may differ in a field that isn't read.
fn import_entry(
  edit shelf: Library,
  found: Draft,
  key: Str,
  edit entry_keys: Map<Text, Text>,
) -> Fate {
  claim every kept in old shelf.sources { shelf.sources.has(kept) }
  claim is_true_of(result, found, old shelf, shelf)

  added = Draft { ..copy found, replaced: none, key }.finish(shelf) catch _ { return :blank }

  // An earlier import of it may have been given another key.
  same: read Source? = shelf.sources.first_where(
    it => are_copies(it, added) and (entry_keys.get(it.key) else found.key) == found.key
  )
  entry_keys[same?.key else added.key] = found.key
  if same is some(here) { return :taken_for(here.key) }
  _ = shelf.add(added)
  :added(added.key)
}

// Returns the source that an entry is here as, if the one under its key may be the same work.
fn match_by_key(found: Draft, drafts: [Draft], shelf: Library) -> read Source? {
  claim if result is some(same) { is_true_of(:taken_for(same.key), found, shelf, shelf) }

  here = try shelf.get(found.key)
  entry = Draft { ..copy found, replaced: here }.finish(shelf) catch _ { return none }
  if not may_be_imported_as(here, entry) { return none }
  if have_same_book_details(here, entry) { return here }

  // A book with no volume, say, can't be both of two, and there's no telling which it is.
  for other in drafts {
    if other.key != found.key { continue }
    rival = other.unkeyed()
    if are_different_works(rival, entry) and may_be_imported_as(here, rival) { return none }
  }

  shelf.sources.first_where(it => are_copies(it, entry)) else here
}

fn with_key_renamed(text: Str, old_key: Str, new_key: Str) -> Text {
  var renamed = "", copied = 0
  for citation in parse_essay(text).citations() {
    for at in citation.start..citation.end {
      if not begins_key(text, at) or text[at + 1..key_end(text, at + 1)] != old_key { continue }
      renamed.add("{text[copied..at]}@{new_key}")
      copied = at + 1 + old_key.size
    }
  }

  renamed + text[copied..]
}
