// The author-date style, which follows APA's.
import ../citable { Citable }
import ../names { GivenNames, all_forward, all_names, inverted, without_others }
import ../rich { Rich, curled, italic, joined, punctuated, shows, upright, wrapped }
import ../source { Author }

// As in "Watson & Crick, 1953a".
pub fn label(work: Citable) -> Rich { joined(", ", [work.subject("&"), work.cited_date()]) }

pub fn reference(work: Citable) -> Rich {
  claim if work.source.kind.has_book() {
    work.has_edition_volume_and_original_year_in(result)
      and shows(result, names(work.source.translators))
      and (work.source.editors_stand_in() or shows(result, names(work.source.all_editors())))
  }

  title = match work.source.kind {
    :book => joined(" ", [italic(work.bare_title()), about_book(work)])
    :web_page => italic(work.bare_title())
    :article | :chapter => work.bare_title()
  }

  date = wrapped("(", work.date(), ")")
  opening = if work.source.creators().is_empty() {
    [byline(work), title, date]
  } else {
    [byline(work), date, title]
  }

  sentences = joined(". ", [joined(". ", opening), publication(work)])
  original = wrapped("(Original work published ", work.detail(:original_year), ")")
  joined(" ", [punctuated(sentences, "."), original, work.detail(:link)])
}

// If a citation spells out a given name, the reader has to be able to find that here.
fn byline(work: Citable) -> Rich {
  authors = without_others(work.source.creators())
  first = if work.naming.given == :in_full { GivenNames.in_full } else { :initials }
  listed =
    List.filled_by(authors.size, i => inverted(authors[i], if i == 0 { first } else { :initials }))
  work.byline(all_names(work.source.creators(), listed, "&"), " ({work.role_of_editors()})")
}

fn publication(work: Citable) -> Rich {
  match work.source.kind {
    :book => work.detail(:publisher)
    :web_page => work.detail(:site)
    :article => {
      issue = italic(work.detail(:volume)) + wrapped("(", work.detail(:issue), ")")
      joined(", ", [italic(work.detail(:journal)), issue, work.detail(:pages)])
    }
    :chapter => {
      editors = wrapped("", names(work.source.all_editors()), " ({work.role_of_editors()})")
      book = joined(" ", [italic(work.detail(:book_title)), about_book(work)])
      joined(". ", [wrapped("In ", joined(", ", [editors, book])), work.detail(:publisher)])
    }
  }
}

// The parentheses after a book's title. A chapter's entry has named the editors before that.
fn about_book(work: Citable) -> Rich {
  is_chapter = work.source.kind == :chapter
  editors = if is_chapter { [] } else { names(work.source.later_editors()) }
  pages = if is_chapter { work.labeled_pages() } else { [] }
  inside = joined("; ", [
    wrapped("", editors, ", {work.role_of_editors()}"),
    wrapped("", names(work.source.translators), ", Trans."),
    joined(", ", [work.detail(:edition), wrapped("Vol. ", work.detail(:volume)), pages]),
  ])
  wrapped("(", inside, ")")
}

fn names(people: [Author]) -> Rich { upright(curled(all_forward(people, :initials, "&"))) }
