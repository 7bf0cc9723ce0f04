// The footnote style, which follows Chicago's notes and bibliography.
import ../citable { Citable }
import ../essay { Locator }
import ../names { all_forward, all_names, forward, inverted, is_cut_short, without_others, series }
import ../rich { Rich, curled, italic, joined, punctuated, shows, upright, wrapped }
import ../source { Author }

const most_authors_in_a_note = 3

// How a note first cites a source. The pages are added after it.
pub fn full_note(work: Citable) -> Rich {
  byline = work.byline(names_in_note(work.source.creators()), editors_mark(work))
  opening = joined(", ", [byline, work.title()])
  match work.source.kind {
    :book => book_note(work, opening)
    :article => joined(", ", [opening, journal_issue(work)])
    :web_page => joined(", ", [opening, work.detail(:site), work.date(), work.detail(:link)])
    :chapter => {
      book = wrapped("in ", italic(work.detail(:book_title)))
      book_note(work, joined(", ", [opening, book]))
    }
  }
}

// The `opening` ends with the book's title.
fn book_note(work: Citable, opening: Rich) -> Rich {
  editors = wrapped("ed. ", upright(curled(names_in_note(work.source.later_editors()))))
  translators = wrapped("trans. ", upright(curled(names_in_note(work.source.translators))))
  published = joined("; ", [work.detail(:original_year), imprint(work)])
  joined(", ", [opening, editors, translators, work.edition_and_volume()])
    + wrapped(" (", published, ")")
}

// How later notes cite it, as in "Watson, Double Helix". A book's page is no use without its
// volume.
pub fn short_note(work: Citable) -> Rich {
  volume = if work.source.kind == :book { wrapped("vol. ", work.detail(:volume)) } else { [] }
  short = joined(", ", [work.short_authors(), work.short_title(), volume])
  if work.naming.has_year or work.naming.letter > 0 {
    short + wrapped(" (", work.date(), ")")
  } else {
    short
  }
}

// If no page is cited, a first note gives all the pages of an article or a chapter.
pub fn full_note_with_locator(work: Citable, words: Rich, locator: Locator) -> Rich {
  before_pages = if work.source.kind == :article { ": " } else { ", " }
  match locator {
    :whole => joined(before_pages, [words, work.detail(:pages)])
    :pages(pages) => joined(before_pages, [words, upright(pages)])
    :other(_) => with_locator(words, locator)
  }
}

pub fn with_locator(words: Rich, locator: Locator) -> Rich {
  match locator {
    :whole => words
    :pages(place) | :other(place) => joined(", ", [words, upright(curled(place))])
  }
}

pub fn reference(work: Citable) -> Rich {
  claim if work.source.kind.has_book() {
    work.has_edition_volume_and_original_year_in(result)
      and shows(result, names(work.source.translators))
      and (work.source.editors_stand_in() or shows(result, names(work.source.all_editors())))
  }

  authors = without_others(work.source.creators())
  var listed = authors.map(it => forward(it, :in_full))
  if authors.first() is some(first) { listed[0] = inverted(first, :in_full) }
  byline = work.byline(all_names(work.source.creators(), listed, "and"), editors_mark(work))
  original = wrapped("First published ", work.detail(:original_year))
  sentences = joined(". ", [byline, work.title(), publication(work), original, work.detail(:link)])
  punctuated(sentences, ".")
}

fn editors_mark(work: Citable) -> Text { ", {work.role_of_editors().lower_ascii()}" }

fn names_in_note(people: [Author]) -> Text {
  listed = people.map(it => forward(it, :in_full))
  are_many = listed.size > most_authors_in_a_note or is_cut_short(people)
  if are_many { "{listed[0]} et al." } else { series(listed, "and") }
}

fn names(people: [Author]) -> Rich { upright(curled(all_forward(people, :in_full, "and"))) }

fn publication(work: Citable) -> Rich {
  match work.source.kind {
    :book => joined(". ", [
      wrapped("Edited by ", names(work.source.later_editors())),
      wrapped("Translated by ", names(work.source.translators)),
      work.detail(:edition),
      wrapped("Vol. ", work.detail(:volume)),
      imprint(work),
    ])
    :article => joined(": ", [journal_issue(work), work.detail(:pages)])
    :web_page => joined(", ", [work.detail(:site), work.date()])
    :chapter => {
      book = joined(", ", [
        wrapped("In ", italic(work.detail(:book_title))),
        wrapped("edited by ", names(work.source.all_editors())),
        wrapped("translated by ", names(work.source.translators)),
        work.edition_and_volume(),
        work.detail(:pages),
      ])
      joined(". ", [book, imprint(work)])
    }
  }
}

fn imprint(work: Citable) -> Rich { joined(", ", [work.detail(:publisher), work.date()]) }

fn journal_issue(work: Citable) -> Rich {
  volume = joined(" ", [italic(work.detail(:journal)), work.detail(:volume)])
  issue = joined(", ", [volume, wrapped("no. ", work.detail(:issue))])
  joined(" ", [issue, wrapped("(", work.date(), ")")])
}
