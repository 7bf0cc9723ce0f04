// Every way of asking whether two sources are the same work. The more that a wrong "yes" would
// cost, and the less else there is to go on, the stricter the test. From strictest to loosest:
//
// - `are_copies` knows a source under any key, since nothing else about it differs.
// - `may_be_imported_as` compares an import's entry with the source that has its key. A "yes"
//   leaves the entry out, so details may be blank, but none may disagree.
// - `fingerprint` finds a work that may have been typed twice. That's only a warning, so it ignores
//   given names and most details.
// - `may_be_corrected_to` compares a source with what's under its key later. Any detail may have
//   been corrected, so it only notices another work altogether.
//
// `are_different_works` and `have_same_book_details` only look at a book's five details, which are
// its editors, translators, edition, volume and original year. Use them beside one of the above.
// Whether two citations look alike is another question, for look_alikes.stet.
import ./label { look, look_with_numbers_apart }
import ./names { GivenNames, forward, given_names, inverted, others }
import ./source { Author, Source }

// They differ in nothing but their keys, and how an edition or a line of editors was typed.
pub fn are_copies(a: Source, b: Source) -> Bool {
  claim if result { may_be_same_printing(a, b) }

  a.kind == b.kind
    and a.authors == b.authors
    and a.kind.main_details().all(it => (a.details.get(it) else "") == (b.details.get(it) else ""))
    and have_same_book_details(a, b)
}

// The gaps of the source that's `here` may have been filled since it was imported. An earlier
// import may also have dropped an edited book's editors, so that it has no creators to compare.
pub fn may_be_imported_as(here: Source, entry: Source) -> Bool {
  here.kind == entry.kind
    and (share_names_title_and_year(here, here.creators(), entry, entry.creators())
      or share_names_title_and_year(here, here.authors, entry, entry.authors))
    and here.kind.main_details().all(it => may_agree(here.get(it), entry.get(it)))
    and not are_different_works(here, entry)
}

// Of the given names, only the first person's initials count, and one may have more of those.
fn share_names_title_and_year(a: Source, by_a: [Author], b: Source, by_b: [Author]) -> Bool {
  fingerprint_with(by_a, a) == fingerprint_with(by_b, b)
    and (first_initials(by_a).starts_with(first_initials(by_b))
      or first_initials(by_b).starts_with(first_initials(by_a)))
}

fn first_initials(names: [Author]) -> Text {
  names.first().map(it => given_names(it, :initials)) else ""
}

// Two sources with the same fingerprint are probably one work, unless they `are_different_works`.
// It's a text and not a test of two, so that a whole bibliography can be grouped by it.
pub fn fingerprint(work: Source) -> Text { fingerprint_with(work.creators(), work) }

fn fingerprint_with(names: [Author], work: Source) -> Text {
  families = names.map(it => it.family).join("")
  [families, work.get(:title), work.get(:year)].map(it => look(it)).join("/")
}

// It's of the same kind, and no more than one of its names, title and year has changed.
pub fn may_be_corrected_to(before: Source, after: Source) -> Bool {
  agreements = [
    may_agree(full_names(before), full_names(after)),
    may_agree(before.get(:title), after.get(:title)),
    may_agree(before.get(:year), after.get(:year)),
  ]
  before.kind == after.kind and agreements.count(it => it) >= 2
}

fn full_names(work: Source) -> Text { work.creators().map(it => "{it.given}{it.family}").join("") }

// Two details may be one if they look the same, or if either hasn't been given.
fn may_agree(a: Str, b: Str) -> Bool { a.is_empty() or b.is_empty() or look(a) == look(b) }

// Both have one of the five details, and they disagree in it.
pub fn are_different_works(a: Source, b: Source) -> Bool {
  claim result or may_be_same_printing(a, b)

  numbers_disagree(a.book_volume(), b.book_volume())
    or numbers_disagree(a.edition(), b.edition())
    or numbers_disagree(a.get(:original_year), b.get(:original_year))
    or names_disagree(a.translators, b.translators)
    or (names_disagree(a.all_editors(), b.all_editors())
      and not lists_editors_of(a, b, [:in_full, :initials])
      and not lists_editors_of(b, a, [:in_full, :initials]))
}

// The claims' own account of that, apart from editors. It mustn't be merged with the code above.
pub spec fn may_be_same_printing(a: Source, b: Source) -> Bool {
  are_blank_or_alike(a.book_volume(), b.book_volume())
    and are_blank_or_alike(a.edition(), b.edition())
    and are_blank_or_alike(a.get(:original_year), b.get(:original_year))
    and not names_disagree(a.translators, b.translators)
}

spec fn are_blank_or_alike(a: Str, b: Str) -> Bool {
  a == "" or b == "" or look_with_numbers_apart(a) == look_with_numbers_apart(b)
}

// Each of the five details is the same in both, or blank in both.
pub fn have_same_book_details(a: Source, b: Source) -> Bool {
  a.book_volume() == b.book_volume()
    and a.edition() == b.edition()
    and a.get(:original_year) == b.get(:original_year)
    and a.translators == b.translators
    and (a.all_editors() == b.all_editors()
      or lists_editors_of(a, b, [:in_full])
      or lists_editors_of(b, a, [:in_full]))
}

// Unlike `may_agree`, this keeps numbers apart, since volumes 1–2 aren't volume 12.
fn numbers_disagree(a: Str, b: Str) -> Bool {
  not a.is_empty() and not b.is_empty() and look_with_numbers_apart(a) != look_with_numbers_apart(b)
}

fn names_disagree(a: [Author], b: [Author]) -> Bool {
  if a.is_empty() or b.is_empty() or a == b { return false }
  a.size != b.size or not all_pairs(a, b, may_be_one_person)
}

// This stops at the end of the shorter list.
fn all_pairs<T>(a: [T], b: [T], agree: fn(T, T) -> Bool) -> Bool {
  for at in 0..min(a.size, b.size) {
    if not agree(a[at], b[at]) { return false }
  }

  true
}

// "U. Roy" may be Uma Roy, but Ulf Roy can't be.
fn may_be_one_person(a: Author, b: Author) -> Bool {
  look(a.family) == look(b.family)
    and (look(a.given) == look(b.given)
      or all_pairs(
        looks_of_given_names(a),
        looks_of_given_names(b),
        (x, y) => may_be_one_name(x, y),
      ))
}

fn looks_of_given_names(person: Author) -> List<Text> {
  person.given.split_in(ascii_set(" .-")).list().map(it => look(it)).filter(it => not it.is_empty())
}

fn may_be_one_name(a: Str, b: Str) -> Bool {
  a == b or a == b.first_chars(1) or b == a.first_chars(1)
}

// The editors of `older` are one line, which has just those of `newer`, in order. It may have each
// name either way round, and anything from a comma to "and" between them.
fn lists_editors_of(older: Source, newer: Source, forms: [GivenNames]) -> Bool {
  if not older.has_line_of_editors() or newer.editors.is_empty() { return false }

  // These are what may be left of the line, after the names so far.
  var rests: List<Text> = [look(older.get(:editors))]
  for editor in newer.editors {
    var spellings = forms.flat_map(it => [look(forward(editor, it)), look(inverted(editor, it))])
    if editor == others { spellings.push("etal") }
    spellings += spellings.map(it => "and{it}")

    var next = List<Text>()
    for rest in rests {
      for spelling in spellings { next.push_unique(rest.strip_prefix(spelling) else continue) }
    }

    rests = next
  }

  rests.has("")
}
