// A minus before a key, as in "[-@ng]", asks author-date to leave out the name. This file has both
// of the reasons to refuse that. in_text.stet's `dated_label` then prints the name or doesn't.
import ./bibliography {
  Bibliography, Entry, are_all_cited_apart, are_all_dated_apart, are_cited_apart, are_looks_taken,
  is_dated_apart, mentions_of,
}
import ./citation_order { in_listed_order }
import ./essay { Citation, Mention }
import ./label { look }
import ./rich { plain }

part proofs/minus

pub type Refusal =
  // Its date alone would look like the other source's citation. That holds for the whole essay.
  | looks_like
  // Its date would follow the other source's name, and be read as that author's. That holds for one
  // citation.
  | follows

// A source whose minus is refused because of another source.
pub data KeptName { key: Text, refusal: Refusal, other_key: Text }

// Each name that's kept anywhere in the essay, once. One that's kept everywhere comes first, and
// isn't listed again for a citation.
pub fn all_kept_names(listed: Bibliography, citations: [Citation]) -> List<KeptName> {
  var in_citations = List<KeptName>()
  for citation in citations {
    if not citation.mentions.any(it => it.has_minus) { continue }
    for kept in with_needed_names(listed, in_listed_order(listed, citation)).1 {
      in_citations.push_unique(kept)
    }
  }

  listed.kept_names + in_citations
}

pub spec fn is_heeded_or_listed(entry: Entry, cited: [Mention], kept_names: [KeptName]) -> Bool {
  if has_minus_on(entry.key(), cited) {
    entry.may_go_unnamed or any kept in kept_names { kept.key == entry.key() }
  }
}

// The first refusal. Returns the entries with `may_go_unnamed` set on each that has a minus and
// shares no look with another, and the names that the rest of those with a minus keep.
pub fn with_minuses_heeded(with_names: [Entry], cited: [Mention]) -> (List<Entry>, List<KeptName>) {
  proved require every entry in with_names { not entry.may_go_unnamed }
  proved require are_all_cited_apart(:author_date, with_names, cited)
  claim are_all_cited_apart(:author_date, result.0, cited)
  claim are_all_dated_apart(result.0)
  claim result.0.size == with_names.size
  claim every at, entry in result.0 {
    identical(entry, Entry { ..with_names[at], may_go_unnamed: entry.may_go_unnamed })
  }

  claim every entry in result.0 { is_heeded_or_listed(entry, cited, result.1) }

  looks = with_names.map(it => possible_looks(it, cited))
  var entries = with_names.list(), kept_names = List<KeptName>()
  for at, entry in with_names {
    invariant entries.size == with_names.size
    invariant every i, decided in entries {
      identical(decided, with_names[i])
        or (identical(decided, heeding_minus(with_names[i]))
          and has_minus_on(decided.key(), cited)
          and shares_no_look(i, looks))
    }

    invariant every done in entries[..at] { is_heeded_or_listed(done, cited, kept_names) }

    if not has_minus_on(entry.key(), cited) { continue }
    if first_alike(at, looks) is some(other) {
      other_key = with_names[other].key()
      kept_names.push(KeptName { key: entry.key(), refusal: :looks_like, other_key })
    } else {
      entries[at] = heeding_minus(entry)
    }
  }

  prove every at, entry in entries { has_only(looks[at], entry, cited) }
  proof all_stay_apart(with_names, entries, cited, looks)
  (entries, kept_names)
}

fn has_minus_on(key: Str, cited: [Mention]) -> Bool {
  cited.any(it => it.has_minus and it.key == key)
}

fn heeding_minus(entry: Entry) -> Entry { Entry { ..entry, may_go_unnamed: true } }

// Each look that an entry has in author-date, whether or not its minus is heeded. A date that
// stands alone also counts without any original year.
fn possible_looks(entry: Entry, cited: [Mention]) -> Set<Text> {
  claim entry.may_go_unnamed or has_only(result, entry, cited)
  claim if has_minus_on(entry.key(), cited) { has_only(result, heeding_minus(entry), cited) }

  mentions = mentions_of(entry.key(), cited)
  with_name = entry.looks(:author_date, mentions)
  if not has_minus_on(entry.key(), cited) { return Set.of(with_name) }
  dates: List<Text> = [look(plain(entry.work.cited_date())), look(plain(entry.work.date()))]
  Set.of(with_name + dates + heeding_minus(entry).looks(:author_date, mentions))
}

// Finds a source that shares a look with the one at `own`.
fn first_alike(own: Int, looks: [Set<Text>]) -> Int? {
  proved require 0 <= own < looks.size
  claim (result is none) == shares_no_look(own, looks)

  for at, others in looks {
    if at != own and looks[own].any(it => others.has(it)) { return at }
  }

  none
}

// The second refusal. Returns one citation's mentions without the minuses that it refuses, and the
// names that are kept by that.
pub fn with_needed_names(
  listed: Bibliography,
  typed: [Mention],
) -> (List<Mention>, List<KeptName>) {
  claim has_no_date_under_another_name(listed, result.0)
  claim result.0.size == typed.size
  claim every at, mention in typed {
    result.0[at] == mention
      or (result.0[at] == mention.without_minus() and result.1.any(it => it.key == mention.key))
  }

  var mentions = List<Mention>(), kept_names = List<KeptName>()
  for mention in typed {
    if listed.entry(mention.key) is some(entry)
        and entry.is_unnamed_in(mention)
        and mentions.last_where(it => is_cited_by_name(listed, it)) is some(before)
        and listed.entry(before.key) is some(earlier)
        and not have_same_authors(earlier, entry) {
      kept_names.push(KeptName { key: mention.key, refusal: :follows, other_key: before.key })
      mentions.push(mention.without_minus())
    } else {
      mentions.push(mention)
    }
  }

  (mentions, kept_names)
}

// Between a date that has no name and any other authors' name before it, another name is given.
spec fn has_no_date_under_another_name(listed: Bibliography, mentions: [Mention]) -> Bool {
  every j in 0..mentions.size {
    every i in 0..j {
      if listed.entry(mentions[i].key) is some(earlier)
          and listed.entry(mentions[j].key) is some(dated)
          and not earlier.is_unnamed_in(mentions[i])
          and dated.is_unnamed_in(mentions[j])
          and earlier.work.source.creators() != dated.work.source.creators() {
        any between in i + 1..j { is_cited_by_name(listed, mentions[between]) }
      }
    }
  }
}

// Its key has a source, and no minus takes out that source's name.
pub fn is_cited_by_name(listed: Bibliography, mention: Mention) -> Bool {
  listed.entry(mention.key) is some(entry) and not entry.is_unnamed_in(mention)
}

// This asks whose work a date is, so it ignores any initials that a citation adds to the name. A
// source that has no authors goes by its title.
fn have_same_authors(a: Entry, b: Entry) -> Bool {
  creators = a.work.source.creators()
  creators == b.work.source.creators()
    and (not creators.is_empty() or a.work.subject() == b.work.subject())
}
