// The bibliography decides which sources are listed, in what order, and how each one is cited.
// Every citation in the essay takes its words from an entry here.
import extra/text_order { sort_key }
import ./citable { Citable, without_article }
import ./essay { Mention, with_and_without_minuses }
import ./label { Label, look, look_with_numbers_apart }
import ./library { Library }
import ./look_alikes { propose_namings }
import ./minus { KeptName, is_heeded_or_listed, with_minuses_heeded }
import ./rich { Rich, plain, upright }
import ./source { Source }
import ./style { Style }

// `first` is how the source is first cited and `later` is how it's cited after that, without pages.
// They differ only in footnotes. `looked_up` is `later` without any original year.
pub data Entry {
  work: Citable,
  number: Int,
  first: Label,
  later: Label,
  looked_up: Label,
  // Its date alone looks like no other source's citation, so a minus may leave out its name. One
  // citation can still need the name, as minus.stet explains.
  may_go_unnamed: Bool = false,
}

pub fn Entry.key(self) -> Str { @work.source.key }

// This takes the minus as given, so minus.stet removes one that its citation refuses.
pub fn Entry.is_unnamed_in(self, mention: Mention) -> Bool { mention.has_minus and @may_go_unnamed }

// How a mention cites it, with its pages and its remark.
pub fn Entry.citation(self, chosen: Style, mention: Mention, is_first: Bool) -> Rich {
  if @is_unnamed_in(mention) {
    chosen.with_pages(@work.cited_date(), mention)
  } else if is_first {
    chosen.first_with_pages(@work, @first.spans, mention)
  } else {
    chosen.with_pages(@later.spans, mention)
  }
}

// What a reader notices of that.
pub fn Entry.look(self, chosen: Style, mention: Mention, is_first: Bool) -> Text {
  look_with_numbers_apart(plain(@citation(chosen, mention, is_first)))
}

spec fn differ(a: Label, b: Label) -> Bool { a.text != b.text and a.look != b.look }

spec fn are_told_apart(a: Entry, b: Entry) -> Bool {
  differ(a.first, b.first)
    and differ(a.first, b.later)
    and differ(a.later, b.first)
    and differ(a.later, b.later)
    and differ(a.looked_up, b.looked_up)
}

// A date that stands alone isn't another source's citation, even without its original year.
pub spec fn is_dated_apart(a: Entry, b: Entry) -> Bool {
  if a.may_go_unnamed {
    every date in [look(plain(a.work.cited_date())), look(plain(a.work.date()))] {
      date != b.first.look
        and date != b.later.look
        and date != b.looked_up.look
        and if b.may_go_unnamed {
          date != look(plain(b.work.cited_date())) and date != look(plain(b.work.date()))
        }
    }
  }
}

pub spec fn are_all_dated_apart(entries: [Entry]) -> Bool {
  opaque
  every i, a in entries {
    every j, b in entries { i == j or is_dated_apart(a, b) }
  }
}

// No mention of one looks like any mention of the other, whether either is its first or a later
// one.
pub spec fn are_cited_apart(chosen: Style, a: Entry, b: Entry, cited: [Mention]) -> Bool {
  every of_a in cited {
    every of_b in cited {
      if of_a.key == a.key() and of_b.key == b.key() {
        every a_is_first: Bool {
          every b_is_first: Bool {
            a.look(chosen, of_a, a_is_first) != b.look(chosen, of_b, b_is_first)
          }
        }
      }
    }
  }
}

pub spec fn are_all_cited_apart(chosen: Style, entries: [Entry], cited: [Mention]) -> Bool {
  opaque
  every j in 0..entries.size {
    every i in 0..j { are_cited_apart(chosen, entries[i], entries[j], cited) }
  }
}

pub type Bibliography {
  pub readonly style: Style,
  pub readonly entries: List<Entry>,
  // These are the names that are kept in every citation. `all_kept_names` adds the others.
  pub readonly kept_names: List<KeptName> = [],
}
  // Two different sources never get the same citation, or even two that look alike.
  claim every j in 0..@entries.size {
    every i in 0..j { are_told_apart(@entries[i], @entries[j]) }
  }
  claim are_all_dated_apart(@entries)
  // Only author-date ever leaves out a name.
  claim every entry in @entries { @style == :author_date or not entry.may_go_unnamed }
  // None is named so that it reads as "the same source again".
  claim every entry in @entries { entry.first.look != "ibid" and entry.later.look != "ibid" }
  // In the numbered style, a source is cited by the number that it's listed under.
  claim every entry in @entries { @style != :numbered or entry.first.text == "{entry.number}" }

// `cited` has each mention in the essay, in reading order.
pub fn Bibliography.new(chosen: Style, shelf: Library, cited: [Mention]) -> Bibliography {
  // Every cited source is listed, no other is, and none is listed twice.
  claim every wanted in shelf.sources {
    if cited.any(it => it.key == wanted.key) {
      any entry in result.entries { entry.work.source == wanted }
    }
  }

  claim every entry in result.entries {
    cited.any(it => it.key == entry.key()) and shelf.sources.has(entry.work.source)
  }

  claim every j in 0..result.entries.size {
    every i in 0..j { result.entries[i].key() != result.entries[j].key() }
  }

  claim every at, entry in result.entries { entry.number == at + 1 }
  claim result.style == chosen

  // Two different sources still don't look alike once their pages and remarks are added, and
  // minuses have taken their names away, or haven't.
  claim are_all_cited_apart(chosen, result.entries, with_and_without_minuses(cited))

  // Author-date never ignores a minus without saying so.
  claim if chosen == :author_date {
    every entry in result.entries { is_heeded_or_listed(entry, cited, result.kept_names) }
  }

  var sources = shelf.sources.filter(listed => cited.any(it => it.key == listed.key))
  sources.sort_by(it => position(chosen, it, cited))
  printable = with_and_without_minuses(cited)
  with_names = with_citations(chosen, sources, printable)
  prove every j in 0..sources.size {
    every i in 0..j { sources[i].key != sources[j].key }
  }

  if chosen != :author_date or not cited.any(it => it.has_minus) { return with_names }

  // This comes after the names and year letters have been chosen, so that a minus never changes a
  // date.
  (entries, kept_names) = with_minuses_heeded(with_names.entries, printable)
  Bibliography { style: chosen, entries, kept_names }
}

fn with_citations(chosen: Style, sources: [Source], cited: [Mention]) -> Bibliography {
  claim result.style == chosen and result.entries.size == sources.size
  claim every at, entry in result.entries {
    identical(entry.work.source, sources[at])
      and entry.number == at + 1
      and not entry.may_go_unnamed
  }

  claim are_all_cited_apart(chosen, result.entries, cited)

  mentions = sources.map(it => mentions_of(it.key, cited))
  proposed = propose_namings(chosen, sources, mentions)
  var entries = List<Entry>(), taken = Set<Text>()
  taken.add("ibid")
  for at, listed in sources {
    invariant taken.has("ibid")
    invariant every other in entries { other.first.look != "ibid" and other.later.look != "ibid" }
    invariant every other in entries { taken.has(other.first.look) and taken.has(other.later.look) }
    invariant every other in entries { taken.has(other.looked_up.look) }
    invariant every other in entries { are_looks_taken(chosen, other, cited, taken) }

    // Each new entry avoids all that is taken, so it differs from every one before it.
    invariant every j in 0..entries.size {
      every i in 0..j { are_told_apart(entries[i], entries[j]) }
    }

    invariant every j in 0..entries.size {
      every i in 0..j { are_cited_apart(chosen, entries[i], entries[j], cited) }
    }

    work = Citable { source: listed, naming: proposed[at] }
    (entry, looks) = first_free(chosen, work, at + 1, mentions[at], taken)
    prove every mention in cited { mention.key != entry.key() or mentions[at].has(mention) }
    prove every mention in cited {
      every is_first: Bool {
        mention.key != entry.key() or looks.has(entry.look(chosen, mention, is_first))
      }
    }

    prove every other in entries { are_cited_apart(chosen, other, entry, cited) }
    for used in looks { taken.add(used) }
    prove every used in looks { taken.has(used) }
    prove are_looks_taken(chosen, entry, cited, taken)
    entries.push(entry)
  }

  Bibliography { style: chosen, entries }
}

pub spec fn are_looks_taken(
  chosen: Style,
  entry: Entry,
  cited: [Mention],
  taken: Set<Text>,
) -> Bool {
  every mention in cited {
    every is_first: Bool {
      mention.key != entry.key() or taken.has(entry.look(chosen, mention, is_first))
    }
  }
}

// A source may always be read as cited whole, even if the essay only cites its pages.
pub fn mentions_of(key: Str, cited: [Mention]) -> List<Mention> {
  claim every mention in cited { mention.key != key or result.has(mention) }

  var found: List<Mention> = [Mention { key }]
  for mention in cited {
    if mention.key == key { found.push_unique(mention) }
  }

  found
}

// A proposal is nearly always free. It may not be if, say, someone has typed "1953a" as a year, and
// then the source gets the next year letter that is. Returns the entry, and each look that it has.
fn first_free(
  chosen: Style,
  proposed: Citable,
  number: Int,
  mentions: [Mention],
  taken: Set<Text>,
) -> (Entry, List<Text>) {
  claim chosen != :numbered or result.0.first.text == "{number}"
  claim every used in result.1 { not taken.has(used) }
  claim result.1.has(result.0.first.look) and result.1.has(result.0.later.look)
  claim result.1.has(result.0.looked_up.look)
  claim every mention in mentions {
    every is_first: Bool { result.1.has(result.0.look(chosen, mention, is_first)) }
  }

  claim identical(result.0.work.source, proposed.source) and result.0.number == number
  claim not result.0.may_go_unnamed

  var work = proposed
  loop {
    entry = Entry {
      work,
      number,
      first: Label(chosen.first_citation(work, number)),
      later: Label(chosen.later_citation(work, number)),
      looked_up: Label(chosen.words_to_look_up(work, number)),
    }

    looks = entry.looks(chosen, mentions)
    if not looks.any(it => taken.has(it)) { return (entry, looks) }
    work.naming.letter += 1
  }
}

pub fn Entry.looks(self, chosen: Style, mentions: [Mention]) -> List<Text> {
  claim result.has(@first.look) and result.has(@later.look) and result.has(@looked_up.look)
  claim every mention in mentions {
    every is_first: Bool { result.has(@look(chosen, mention, is_first)) }
  }

  var looks: List<Text> = [@first.look, @later.look, @looked_up.look]
  for mention in mentions {
    looks.push(@look(chosen, mention, is_first: true))
    looks.push(@look(chosen, mention, is_first: false))
  }

  looks
}

// Numbers follow the essay. The other styles go by author, and the key settles a tie, so that
// moving a sentence never swaps two year letters.
fn position(chosen: Style, listed: Source, cited: [Mention]) -> (Int, List<Text>, List<Text>) {
  if chosen == :numbered {
    return (cited.find_where(it => it.key == listed.key) else cited.size, [], [])
  }

  title = sort_key(without_article(listed.get(:title)))
  authors = listed.creators().flat_map(it => [sort_key(it.family), sort_key(it.given)])
  year = if chosen == :author_date { sort_key(listed.get(:year)) } else { "" }
  (edition, volume) = (sort_key(listed.edition()), sort_key(listed.book_volume()))
  (
    0,
    if authors.is_empty() { [title] } else { authors },
    [year, title, edition, volume, listed.key],
  )
}

pub fn Bibliography.entry(self, key: Str) -> read Entry? {
  claim if result is some(found) {
    found.key() == key
  } else {
    every other in @entries { other.key() != key }
  }

  @entries.first_where(it => it.key() == key)
}

// The entries as they're handed in, with no prompts for what's missing.
pub fn Bibliography.fair_copy(self) -> List<Rich> {
  claim result.size == @entries.size
  claim every at, entry in @entries {
    result[at].ends_with(@style.reference(entry.work))
      and (@style != :numbered or result[at].starts_with(upright("[{entry.number}]\t")))
  }

  @entries.map(entry => {
    number = if @style == :numbered { "[{entry.number}]\t" } else { "" }
    upright(number) + @style.reference(entry.work)
  })
}
