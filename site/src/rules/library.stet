// The library holds every source that has been typed in, whether the essay cites it or not.
import json { Json }
import text_search { fold }
import ./keys { CiteKey }
import ./same_work { are_copies, may_be_corrected_to }
import ./source { Author, Source }

pub type Library { pub readonly sources: List<Source> }
  // A key never stands for two sources.
  // allow(slow-guard): One person types these in, so there are a few hundred at most.
  claim every later in 0..@sources.size {
    every earlier in 0..later { @sources[earlier].key != @sources[later].key }
  }

pub Library is Json

pub fn Library.new() -> Library { Library { sources: [] } }

pub fn Library.has(self, key: Str) -> Bool { @sources.any(it => it.key == key) }

pub fn Library.get(self, key: Str) -> read Source? { @sources.first_where(it => it.key == key) }

// Returns a source as it is now, or none if it has gone from under its key. The key may have passed
// to another work since then, which mustn't be taken for a correction.
pub fn Library.still_here(self, earlier: Source) -> read Source? {
  now = try @get(earlier.key)
  if are_copies(now, earlier) { return now }
  was_renamed = @sources.any(it => are_copies(it, earlier))
  if was_renamed or not may_be_corrected_to(earlier, now) { none } else { now }
}

// Returns false if the key is taken.
pub fn Library.add(edit self, added: Source) -> Bool {
  claim result == not (old self).has(added.key)
  claim if result { identical(@sources, old @sources + [added]) } else { identical(self, old self) }

  if @has(added.key) { return false }
  @sources.push(added)
  true
}

pub fn Library.remove(edit self, key: Str) {
  claim not @has(key)
  claim every other in old @sources { other.key == key or @sources.has(other) }

  at = @sources.find_where(it => it.key == key) else return
  @sources.remove(at)
}

// Returns `wanted`, or else the first of wanted-2, wanted-3 and so on that's free.
pub fn Library.free_key(self, wanted: CiteKey) -> CiteKey {
  claim not @has(result)

  var key = wanted, attempt = 1
  while @has(key) {
    attempt += 1
    key = "{wanted}-{attempt}"
  }

  key
}

// Makes a key from the first author and the year. With no author, the title's first long word
// stands in.
pub fn Library.suggest_key(self, authors: [Author], title: Str, year: Str) -> CiteKey {
  name = authors.first()?.family else title.words().list().first_where(it => it.size > 3) else ""
  stem = letters_and_digits(name)
  @free_key("{if stem.is_empty() { "source" } else { stem }}{letters_and_digits(year)}")
}

fn letters_and_digits(text: Str) -> Text {
  fold(text).bytes.filter(it => it is 'a'..='z' | '0'..='9').utf8_lossy()
}
