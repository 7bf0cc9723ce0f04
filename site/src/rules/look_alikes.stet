// Works out what to add to the citations of sources that would look alike. These are proposals,
// and bibliography.stet has the last word on whether a citation is free.
import ./citable { Citable, Naming }
import ./essay { Mention }
import ./label { look, look_with_numbers_apart }
import ./names { given_names }
import ./rich { plain }
import ./source { Source }
import ./style { Style }

type Addition = initials | given_names | authors(shown: Int) | full_title | year

// These are tried in order, and year letters are the last resort.
fn additions(chosen: Style) -> List<Addition> {
  match chosen {
    :author_date => [:initials, :given_names, :authors(2), :authors(3), :authors(4), :authors(5)]
    :footnote => [:initials, :given_names, :full_title, :year]
    :numbered => []
  }
}

// `sources` are in the bibliography's order, which the year letters follow, and `mentions` has
// the mentions of each.
pub fn propose_namings(
  chosen: Style,
  sources: [Source],
  mentions: [List<Mention>],
) -> List<Naming> {
  var works = sources.map(it => Citable { source: it })
  var groups = look_alikes(chosen, works, mentions, List.filled_by(works.size, at => at))
  for addition in additions(chosen) {
    groups =
      groups.flat_map(group => add_if_it_helps(chosen, edit works, mentions, group, addition))
  }

  for group in groups {
    for position, at in group { works[at].naming.letter = position + 1 }
  }

  works.map(it => it.naming)
}

// Returns the groups that still look alike afterward.
fn add_if_it_helps(
  chosen: Style,
  edit works: List<Citable>,
  mentions: [List<Mention>],
  group: [Int],
  addition: Addition,
) -> List<List<Int>> {
  // "J. Smith" and "John Smith" may well be one person, so spelling one out wouldn't help.
  if addition == :given_names and group.any(at => has_only_initials(works[at].source)) {
    return [group]
  }

  before = group.map(at => works[at].naming)
  for at in group { add(edit works[at].naming, addition) }
  remaining = look_alikes(chosen, works, mentions, group)
  if remaining.first() == group {
    for position, at in group { works[at].naming = before[position] }
  }

  remaining
}

fn add(edit to: Naming, addition: Addition) {
  match addition {
    :initials => to.given = :initials
    :given_names => to.given = :in_full
    :authors(shown) => to.authors_shown = shown
    :full_title => to.has_full_title = true
    :year => to.has_year = true
  }
}

fn has_only_initials(cited: Source) -> Bool {
  first = cited.creators().first() else return true
  look(first.given) == look(given_names(first, :initials))
}

// Groups those of the positions in `among` whose citations look like another's, with or without
// their pages.
fn look_alikes(
  chosen: Style,
  works: [Citable],
  mentions: [List<Mention>],
  among: [Int],
) -> List<List<Int>> {
  // A group goes by the first position in it.
  var groups = Map<Int, List<Int>>(), group_by_look = Map<Text, Int>()
  for at in among {
    words = chosen.words_to_look_up(works[at], at + 1)
    looks = [look(plain(words))]
      + mentions[at].map(it => look_with_numbers_apart(plain(chosen.with_pages(words, it))))
    group = looks.filter_map(it => group_by_look.get(it)).first() else at
    for seen in looks { _ = group_by_look.get_or_insert(seen, group) }
    groups.get_or_insert(group, []).push(at)
  }

  groups.values().filter(group => group.size > 1)
}
