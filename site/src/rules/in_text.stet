// Writes a citation that stands in the text, in the author-date or the numbered style.
import ./bibliography { Bibliography, Entry }
import ./citation_order { in_listed_order }
import ./essay { Citation, Inline, Mention }
import ./minus { is_cited_by_name, with_needed_names }
import ./ranges { collapsed, collapsed_in_order, takes_in }
import ./rich { Rich, Span, curled, followed, joined, shows, upright, wrapped }

// `words` have the mention's entry and its pages, or else the key that has no entry.
spec fn prints_label(listed: Bibliography, words: [Span], mention: Mention) -> Bool {
  match listed.entry(mention.key) {
    some(entry) => shows(words, entry.citation(listed.style, mention, is_first: true))
    none => shows(words, unknown(mention))
  }
}

// A year may stand by itself, if its authors are named too. A key with a minus may be a repeat of
// one that has none.
pub spec fn prints_by_date(listed: Bibliography, words: [Span], mention: Mention) -> Bool {
  prints_label(listed, words, mention)
    or prints_label(listed, words, mention.without_minus())
    or (listed.entry(mention.key) is some(entry)
      and shows(words, listed.style.with_pages(entry.work.cited_date(), mention))
      and names_authors(listed, words, entry))
}

spec fn names_authors(listed: Bibliography, words: [Span], entry: Entry) -> Bool {
  any other in listed.entries {
    other.work.source.creators() == entry.work.source.creators()
      and (shows(words, other.first.spans) or shows(words, other.work.subject()))
  }
}

// A number that has no pages may be inside a range.
pub spec fn prints_by_number(listed: Bibliography, words: [Span], mention: Mention) -> Bool {
  prints_label(listed, words, mention)
    or (listed.entry(mention.key) is some(entry)
      and mention.locator == :whole
      and has_in_ranges(words, entry.number))
}

spec fn has_in_ranges(words: [Span], number: Int) -> Bool {
  any ranges: Rich {
    shows(words, ranges) and ranges is [span] and takes_in(span.text, number)
  }
}

pub fn author_date_citation(listed: Bibliography, citation: Citation) -> Rich {
  proved require listed.style == :author_date
  claim every mention in citation.mentions { prints_by_date(listed, result, mention) }

  mentions = with_needed_names(listed, in_listed_order(listed, citation)).0
  prove every mention in citation.mentions {
    mentions.has(mention) or mentions.has(mention.without_minus())
  }

  // `list_start` is where the latest list of one author's dates began, even if it has just one.
  var words = Rich(), list_start = 0
  for at, mention in mentions {
    invariant every done in mentions[..at] {
      if citation.is_narrative and listed.entry(done.key) is some(entry) {
        shows(words, listed.style.with_pages(entry.work.cited_date(), done))
      } else {
        prints_by_date(listed, words, done)
      }
    }

    invariant every done in mentions[..at] {
      if not citation.is_narrative and listed.entry(done.key) is some(entry) {
        entry.is_unnamed_in(done) or names_authors(listed, words, entry)
      }
    }

    invariant 0 <= list_start <= at
    invariant if list_start < at
        and is_cited_by_name(listed, mentions[list_start])
        and not citation.is_narrative
        and listed.entry(mentions[at - 1].key) is some(entry) {
      names_authors(listed, words, entry)
    }

    leads_on = mentions.get(at + 1)?.is_joined else false
    is_in_list = joins_dates(listed, mentions[list_start..at], mention, leads_on)
    if not is_in_list { list_start = at }
    label = dated_label(listed, citation, mention, is_in_list)
    separator = if is_in_list { ", " } else { mention.separator() }
    words = followed(words, separator, with_own_words(listed, mention, label))
  }

  joined(" ", [subject(listed, citation), wrapped("(", words, ")")])
}

// A source's name is printed with its date, except in three cases: the sentence has it, as in "Ng
// (2020)"; the date is in a list that follows it; or minus.stet has let a minus leave it out.
fn dated_label(
  listed: Bibliography,
  citation: Citation,
  mention: Mention,
  is_in_list: Bool,
) -> Rich {
  entry = listed.entry(mention.key) else return unknown(mention)
  if citation.is_narrative or is_in_list or entry.is_unnamed_in(mention) {
    entry.work.cited_date()
  } else {
    entry.first.spans
  }
}

// Whether a mention goes on the list of `dates` before it, as in "(Ng, 2019, 2020)", where its name
// would only be said again. If it `leads_on`, joining words follow it.
fn joins_dates(listed: Bibliography, dates: [Mention], mention: Mention, leads_on: Bool) -> Bool {
  last = dates.last() else return false

  // Pages or the writer's own words would come between the two dates.
  if last.locator != :whole or not mention.prefix.is_empty() { return false }

  // Joining words on either side of a list would seem to be about all of its works.
  if last.is_joined or leads_on { return false }

  // A work that's in the list already would read as two.
  if dates.any(it => it.key == mention.key) { return false }

  // A key that keeps its name doesn't join dates that have none.
  if is_cited_by_name(listed, mention) and not is_cited_by_name(listed, dates[0]) { return false }

  print_same_name(listed, last, mention)
}

// A list gives its name just once, so this asks more than minus.stet's `have_same_authors` does.
// One of an author's works may be "A. Ng", to tell it from a namesake's, while another is "Ng".
fn print_same_name(listed: Bibliography, a: Mention, b: Mention) -> Bool {
  first = listed.entry(a.key)?.work else return false
  second = listed.entry(b.key)?.work else return false
  first.source.creators() == second.source.creators() and first.subject() == second.subject()
}

// A number that has a page or words of its own is kept out of the ranges. The words before the
// first, such as "see", introduce them all.
pub fn numbered_citation(listed: Bibliography, citation: Citation) -> Rich {
  proved require listed.style == :numbered
  claim every mention in citation.mentions { prints_by_number(listed, result, mention) }

  // Its ranges take in no source that it doesn't cite.
  claim before as_ranges(_, numbers) {
    every number in numbers {
      any mention in citation.mentions { listed.entry(mention.key)?.number == number }
    }
  }

  var words = Rich(), bare = List<Int>()
  var mentions = copy citation.mentions
  opening = upright(curled(replace(edit mentions[0].prefix, "")))
  for at, mention in mentions {
    invariant every done in citation.mentions[..at] {
      prints_by_number(listed, words, done)
        or (listed.entry(done.key) is some(waiting)
          and done.locator == :whole
          and bare.has(waiting.number))
    }

    invariant every number in bare {
      any cited in citation.mentions { listed.entry(cited.key)?.number == number }
    }

    entry = listed.entry(mention.key)
    leads_on = mentions.get(at + 1)?.is_joined else false
    if entry is some(found)
        and mention.prefix.is_empty()
        and mention.locator == :whole
        and not leads_on {
      bare.push(found.number)
    } else {
      if not bare.is_empty() {
        words = followed(words, "; ", as_ranges(citation, bare.take()))
      }

      label = entry?.first.spans else unknown(mention)
      words = followed(words, mention.separator(), with_own_words(listed, mention, label))
    }
  }

  inside = joined(" ", [opening, joined("; ", [words, as_ranges(citation, bare)])])
  joined(" ", [subject(listed, citation), wrapped("[", inside, "]")])
}

fn as_ranges(citation: Citation, numbers: [Int]) -> Rich {
  claim every number: Int {
    (result is [span] and takes_in(span.text, number)) == numbers.has(number)
  }

  upright(
    if citation.has_joining_words() { collapsed_in_order(numbers) } else { collapsed(numbers) }
  )
}

// The name that a narrative citation puts in its sentence. Any other citation has none.
pub fn subject(listed: Bibliography, citation: Citation) -> Rich {
  if not citation.is_narrative { return [] }
  name = listed.entry(citation.mentions[0].key)?.work.subject() else []
  wrapped("", name, citation.possessive)
}

// An unknown key has no name to take a possessive, which then follows its citation.
pub fn stranded_possessive(listed: Bibliography, part: Inline) -> Span? {
  :citation(citation) = part else return none
  if not citation.possessive.is_empty() and subject(listed, citation).is_empty() {
    Span { text: citation.possessive }
  } else {
    none
  }
}

pub fn unknown(mention: Mention) -> Rich {
  [Span { text: "@{mention.key}", flaw: :unknown(mention.key) }]
}

fn with_own_words(listed: Bibliography, mention: Mention, label: Rich) -> Rich {
  claim shows(result, listed.style.with_pages(label, mention)) and shows(result, label)

  joined(" ", [upright(curled(mention.prefix)), listed.style.with_pages(label, mention)])
}
