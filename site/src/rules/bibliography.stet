// The bibliography decides which sources are listed, in what order, and how each one is cited.
// Every citation in the essay takes its words from an entry here.
import extra/text_order { sort_key }
import ./label { Label }
import ./library { Library }
import ./look_alikes { propose_namings }
import ./naming { Named, without_article }
import ./rich { Rich, upright }
import ./source { Source }
import ./style { Style }

// `first` is how the source is first cited and `later` is how it's cited after that, without pages.
// They differ only in footnotes.
pub data Entry { work: Named, number: Int, first: Label, later: Label }

pub fn Entry.key(self) -> Str { @work.source.key }

spec fn differ(a: Label, b: Label) -> Bool { a.text != b.text and a.look != b.look }

spec fn are_told_apart(a: Entry, b: Entry) -> Bool {
  differ(a.first, b.first)
    and differ(a.first, b.later)
    and differ(a.later, b.first)
    and differ(a.later, b.later)
}

pub type Bibliography { pub readonly style: Style, pub readonly entries: List<Entry> }
  // Two different sources never get the same citation, or even two that look alike.
  claim every j in 0..@entries.size {
    every i in 0..j { are_told_apart(@entries[i], @entries[j]) }
  }

// `cited` has the key of each mention in the essay, in reading order.
pub fn Bibliography.new(chosen: Style, shelf: Library, cited: [Text]) -> Bibliography {
  // Every cited source is listed, no other is, and none is listed twice.
  claim every wanted in shelf.sources {
    if cited.has(wanted.key) {
      any entry in result.entries { entry.work.source == wanted }
    }
  }

  claim every entry in result.entries {
    cited.has(entry.work.source.key) and shelf.sources.has(entry.work.source)
  }

  claim every j in 0..result.entries.size {
    every i in 0..j { result.entries[i].key() != result.entries[j].key() }
  }

  claim every at, entry in result.entries { entry.number == at + 1 }

  var sources = shelf.sources.filter(it => cited.has(it.key))
  sources.sort_by(it => position(chosen, it, cited))
  with_citations(chosen, sources)
}

fn with_citations(chosen: Style, sources: [Source]) -> Bibliography {
  claim result.entries.size == sources.size
  claim every at, entry in result.entries {
    identical(entry.work.source, sources[at]) and entry.number == at + 1
  }

  proposed = propose_namings(chosen, sources)
  var entries = List<Entry>(), taken = Set<Text>()
  for at, listed in sources {
    invariant every other in entries { taken.has(other.first.look) and taken.has(other.later.look) }

    // Each new entry avoids all that is taken, so it differs from every one before it.
    invariant every j in 0..entries.size {
      every i in 0..j { are_told_apart(entries[i], entries[j]) }
    }

    entry = first_free(chosen, Named { source: listed, naming: proposed[at] }, at + 1, taken)
    taken.add(entry.first.look)
    taken.add(entry.later.look)
    entries.push(entry)
  }

  Bibliography { style: chosen, entries }
}

// A proposal is nearly always free. It may not be if, say, someone has typed "1953a" as a year, and
// then the source gets the next year letter that is.
fn first_free(chosen: Style, proposed: Named, number: Int, taken: Set<Text>) -> Entry {
  claim not taken.has(result.first.look) and not taken.has(result.later.look)
  claim identical(result.work.source, proposed.source) and result.number == number

  var work = proposed
  loop {
    entry = Entry {
      work,
      number,
      first: Label(chosen.first_citation(work, number)),
      later: Label(chosen.later_citation(work, number)),
    }

    if not taken.has(entry.first.look) and not taken.has(entry.later.look) { return entry }
    work.naming.letter += 1
  }
}

// Numbers follow the essay. The other styles go by author, and the key settles a tie, so that
// moving a sentence never swaps two year letters.
fn position(chosen: Style, listed: Source, cited: [Text]) -> (Int, List<Text>, List<Text>) {
  if chosen == :numbered { return (cited.find(listed.key) else cited.size, [], []) }
  title = sort_key(without_article(listed.get(:title)))
  authors = listed.authors.flat_map(it => [sort_key(it.family), sort_key(it.given)])
  year = if chosen == :author_date { sort_key(listed.get(:year)) } else { "" }
  (0, if authors.is_empty() { [title] } else { authors }, [year, title, listed.key])
}

pub fn Bibliography.entry(self, key: Str) -> read Entry? {
  claim if result is some(found) {
    found.key() == key
  } else {
    every other in @entries { other.key() != key }
  }

  @entries.first_where(it => it.key() == key)
}

// The entries as they're handed in, with no prompts for what's missing.
pub fn Bibliography.fair_copy(self) -> List<Rich> {
  @entries.map(entry => {
    number = if @style == :numbered { "[{entry.number}]\t" } else { "" }
    upright(number) + @style.reference(entry.work)
  })
}
