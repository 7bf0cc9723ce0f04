// Decides which of an import's entries are here already, and adds the rest.
import ./draft { Draft }
import ./import_report { Fate }
import ./keys { is_key }
import ./library { Library }
import ./same_work {
  are_copies, are_different_works, have_same_book_details, may_be_imported_as, may_be_same_printing,
}
import ./source { Source }

// A source that's said to be added wasn't here before, and has the entry's details. One that an
// entry is taken for is never another volume, edition or translation.
pub spec fn is_true_of(fate: Fate, found: Draft, before: Library, after: Library) -> Bool {
  match fate {
    :added(key) => not before.has(key)
      and any listed in after.sources { listed.key == key and found.is_given_by(listed) }
    :taken_for(key) => any listed in after.sources {
      listed.key == key and may_be_same_printing(listed, found.unkeyed())
    }
    :blank => true
  }
}

// Adds the entries that aren't blank or here already, and returns what became of each. Each keeps
// its key if it can.
pub fn import_into(edit shelf: Library, entries: [Draft]) -> List<Fate> {
  claim every kept in old shelf.sources { shelf.sources.has(kept) }
  claim result.size == entries.size
  claim every at, found in entries { is_true_of(result[at], found, old shelf, shelf) }

  var pairs = sure_pairs(shelf, entries)
  var fates = List.filled(entries.size, Fate.blank), needing_new_keys = List<Int>()
  for at, found in entries {
    if is_key(found.key) and not shelf.has(found.key) {
      fates[at] = add_unless_here(edit shelf, found, found.key, edit pairs)
    } else if match_by_key(found, entries, shelf) is some(here) {
      fates[at] = :taken_for(here.key)
    } else {
      needing_new_keys.push(at)
    }
  }

  // New keys are made last, so that none is taken from an entry further on.
  for at in needing_new_keys {
    fates[at] = add_unless_here(edit shelf, entries[at], none, edit pairs)
  }

  fates
}

// Which of this import's keys each source stands for. It can only stand for one, since entries that
// look the same here may differ in a field that isn't read.
type Pairs { entry_key_by_source: Map<Text, Text> = Map() }

fn Pairs.add(edit self, here: Source, found: Draft) { @entry_key_by_source[here.key] = found.key }

fn Pairs.allows(self, here: Source, found: Draft) -> Bool {
  (@entry_key_by_source.get(here.key) else found.key) == found.key
}

// Pairs entries with the sources under their keys, before any other entry can be taken for those. A
// source that only may be an entry's volume or edition is left free for one that surely is.
fn sure_pairs(shelf: Library, entries: [Draft]) -> Pairs {
  var pairs = Pairs {}
  for found in entries {
    here = shelf.get(found.key) else continue
    entry = found.unkeyed()
    if have_same_book_details(here, entry) and may_be_imported_as(here, entry) {
      pairs.add(here, found)
    }
  }

  pairs
}

// Adds an entry under `key`, or else under a new one, unless it's blank or a copy of it is here.
fn add_unless_here(edit shelf: Library, found: Draft, key: Str?, edit pairs: Pairs) -> Fate {
  claim every kept in old shelf.sources { shelf.sources.has(kept) }
  claim is_true_of(result, found, old shelf, shelf)

  keyed = Draft { ..copy found, replaced: none, key: key else "" }
  added = keyed.finish(shelf) catch _ { return :blank }

  // An earlier import of it may have been given another key.
  if shelf.sources.first_where(it => are_copies(it, added) and pairs.allows(it, found))
      is some(here) {
    pairs.add(here, found)
    return :taken_for(here.key)
  }

  pairs.add(added, found)
  _ = shelf.add(added)
  :added(added.key)
}

// Returns the source that an entry is here as, if the one under its key may be the same work.
fn match_by_key(found: Draft, entries: [Draft], shelf: Library) -> read Source? {
  claim if result is some(same) { is_true_of(:taken_for(same.key), found, shelf, shelf) }

  here = try shelf.get(found.key)
  entry = Draft { ..copy found, replaced: here }.finish(shelf) catch _ { return none }
  if not may_be_imported_as(here, entry) { return none }
  if have_same_book_details(here, entry) { return here }

  // A book with no volume, say, can't be both of two, and there's no telling which it is.
  for other in entries {
    if other.key != found.key { continue }
    rival = other.unkeyed()
    if are_different_works(rival, entry) and may_be_imported_as(here, rival) { return none }
  }

  shelf.sources.first_where(it => are_copies(it, entry)) else here
}
