// Writes a citation that stands in the text, in the author-date or the numbered style.
import ./bibliography { Bibliography }
import ./essay { Citation, Inline, Mention }
import ./ranges { collapsed, collapsed_in_order }
import ./rich { Rich, Span, curled, joined, punctuated, upright, wrapped }

pub fn author_date_citation(listed: Bibliography, citation: Citation) -> Rich {
  mentions = in_listed_order(listed, citation)
  var words = Rich()
  for at, mention in mentions {
    // As in "(Ng, 2019, 2020)", where the name would only be said again. Joining words on either
    // side of that would seem to be about both works.
    leads_on = mentions.get(at + 1)?.is_joined else false
    repeats_name = mentions.get(at - 1) is some(before)
      and not before.is_joined
      and not leads_on
      and shares_name(listed, before, mention)
    label = match listed.entry(mention.key) {
      some(entry) if citation.is_narrative or repeats_name => entry.work.date()
      some(entry) => copy entry.first.spans
      none => unknown(mention)
    }

    separator = if repeats_name { ", " } else { mention.separator() }
    words = punctuated(words, separator) + with_own_words(listed, mention, label)
  }

  joined(" ", [subject(listed, citation), wrapped("(", words, ")")])
}

// Words such as "but see" only make sense in the order that they were written, and so do remarks.
fn in_listed_order(listed: Bibliography, citation: Citation) -> List<Mention> {
  mentions = citation.mentions
  if citation.has_joining_words() { return mentions }

  var ordered = List<Mention>()
  for mention in mentions { ordered.push_unique(mention) }
  if ordered.all(it => it.prefix.is_empty()) {
    ordered.sort_by(it => listed.entry(it.key)?.number else Int.max_value())
  }

  if with_remarks(ordered) == with_remarks(mentions) { ordered } else { mentions }
}

fn with_remarks(mentions: [Mention]) -> List<Mention> {
  mentions.filter(it => not it.remark.is_empty())
}

fn shares_name(listed: Bibliography, before: Mention, mention: Mention) -> Bool {
  if before.locator != :whole or not mention.prefix.is_empty() { return false }
  first = listed.entry(before.key)?.work else return false
  second = listed.entry(mention.key)?.work else return false
  first.source.authors == second.source.authors and first.subject() == second.subject()
}

// A number that has a page or words of its own is kept out of the ranges. The words before the
// first, such as "see", introduce them all.
pub fn numbered_citation(listed: Bibliography, citation: Citation) -> Rich {
  numbers = if citation.has_joining_words() { collapsed_in_order } else { collapsed }
  var words = Rich(), bare = List<Int>()
  var mentions = copy citation.mentions
  opening = upright(curled(replace(edit mentions[0].prefix, "")))
  for at, mention in mentions {
    entry = listed.entry(mention.key)
    leads_on = mentions.get(at + 1)?.is_joined else false
    if entry is some(found)
        and mention.prefix.is_empty()
        and mention.locator == :whole
        and not leads_on {
      bare.push(found.number)
    } else {
      if not bare.is_empty() {
        words = punctuated(words, "; ") + upright(numbers(bare.take()))
      }

      label = entry?.first.spans else unknown(mention)
      words = punctuated(words, mention.separator()) + with_own_words(listed, mention, label)
    }
  }

  inside = joined(" ", [opening, joined("; ", [words, upright(numbers(bare))])])
  joined(" ", [subject(listed, citation), wrapped("[", inside, "]")])
}

// The name that a narrative citation puts in its sentence. Any other citation has none.
pub fn subject(listed: Bibliography, citation: Citation) -> Rich {
  if not citation.is_narrative { return [] }
  name = listed.entry(citation.mentions[0].key)?.work.subject() else []
  if citation.is_possessive { wrapped("", name, "’s") } else { name }
}

// An unknown key has no name to take a possessive, which then follows its citation.
pub fn stranded_possessive(listed: Bibliography, part: Inline) -> Span? {
  :citation(citation) = part else return none
  if citation.is_possessive and subject(listed, citation).is_empty() {
    Span { text: "’s" }
  } else {
    none
  }
}

pub fn unknown(mention: Mention) -> Rich {
  [Span { text: "@{mention.key}", flaw: :unknown(mention.key) }]
}

fn with_own_words(listed: Bibliography, mention: Mention, label: Rich) -> Rich {
  joined(" ", [upright(curled(mention.prefix)), listed.style.with_pages(label, mention)])
}
