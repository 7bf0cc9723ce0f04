// Compares sources by the details that tell one volume, edition or translation from another.
import ./label { look, look_with_pages }
import ./names { GivenNames, forward, inverted, others }
import ./source { Author, Source }

// Both have one of the five details, and they disagree in it.
pub fn are_different_works(a: Source, b: Source) -> Bool {
  claim result or may_be_same_printing(a, b)

  disagree(a.book_volume(), b.book_volume())
    or disagree(a.edition(), b.edition())
    or disagree(a.get(:original_year), b.get(:original_year))
    or names_disagree(a.translators, b.translators)
    or (names_disagree(a.all_editors(), b.all_editors())
      and not lists_editors_of(a, b, [:in_full, :initials])
      and not lists_editors_of(b, a, [:in_full, :initials]))
}

pub spec fn may_be_same_printing(a: Source, b: Source) -> Bool {
  are_blank_or_alike(a.book_volume(), b.book_volume())
    and are_blank_or_alike(a.edition(), b.edition())
    and are_blank_or_alike(a.get(:original_year), b.get(:original_year))
    and not names_disagree(a.translators, b.translators)
}

spec fn are_blank_or_alike(a: Str, b: Str) -> Bool {
  a == "" or b == "" or look_with_pages(a) == look_with_pages(b)
}

// They differ in nothing but their keys, and how an edition or a line of editors was typed.
pub fn are_copies(a: Source, b: Source) -> Bool {
  claim if result { may_be_same_printing(a, b) }

  a.kind == b.kind
    and a.authors == b.authors
    and a.kind.main_details().all(it => (a.details.get(it) else "") == (b.details.get(it) else ""))
    and have_same_book_details(a, b)
}

pub fn have_same_book_details(a: Source, b: Source) -> Bool {
  a.book_volume() == b.book_volume()
    and a.edition() == b.edition()
    and a.get(:original_year) == b.get(:original_year)
    and a.translators == b.translators
    and (a.all_editors() == b.all_editors()
      or lists_editors_of(a, b, [:in_full])
      or lists_editors_of(b, a, [:in_full]))
}

// Volumes 1–2 aren't volume 12.
fn disagree(a: Str, b: Str) -> Bool {
  not a.is_empty() and not b.is_empty() and look_with_pages(a) != look_with_pages(b)
}

fn names_disagree(a: [Author], b: [Author]) -> Bool {
  if a.is_empty() or b.is_empty() or a == b { return false }
  a.size != b.size or not all_pairs(a, b, may_be_one_person)
}

// This stops at the end of the shorter list.
fn all_pairs<T>(a: [T], b: [T], agree: fn(T, T) -> Bool) -> Bool {
  for at in 0..min(a.size, b.size) {
    if not agree(a[at], b[at]) { return false }
  }

  true
}

// "U. Roy" may be Uma Roy, but Ulf Roy can't be.
fn may_be_one_person(a: Author, b: Author) -> Bool {
  look(a.family) == look(b.family)
    and (look(a.given) == look(b.given)
      or all_pairs(given_names(a), given_names(b), (x, y) => may_be_one_name(x, y)))
}

fn given_names(person: Author) -> List<Text> {
  person.given.split_in(ascii_set(" .-")).list().map(it => look(it)).filter(it => not it.is_empty())
}

fn may_be_one_name(a: Str, b: Str) -> Bool {
  a == b or a == b.first_chars(1) or b == a.first_chars(1)
}

// The editors of `older` are one line, which has just those of `newer`, in order. It may have each
// name either way round, and anything from a comma to "and" between them.
fn lists_editors_of(older: Source, newer: Source, forms: [GivenNames]) -> Bool {
  if not older.has_line_of_editors() or newer.editors.is_empty() { return false }

  // These are what may be left of the line, after the names so far.
  var rests: List<Text> = [look(older.get(:editors))]
  for editor in newer.editors {
    var spellings = forms.flat_map(it => [look(forward(editor, it)), look(inverted(editor, it))])
    if editor == others { spellings.push("etal") }
    spellings += spellings.map(it => "and{it}")

    var next = List<Text>()
    for rest in rests {
      for spelling in spellings { next.push_unique(rest.strip_prefix(spelling) else continue) }
    }

    rests = next
  }

  rests.has("")
}
