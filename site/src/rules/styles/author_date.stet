// The author-date style, which follows APA's.
import ../names { GivenNames, all_names, inverted, named }
import ../naming { Named }
import ../rich { Rich, italic, joined, punctuated, wrapped }

// As in "Watson & Crick, 1953a".
pub fn label(work: Named) -> Rich { joined(", ", [work.subject("&"), work.date()]) }

pub fn reference(work: Named) -> Rich {
  title = if work.source.kind is :book | :web_page {
    italic(work.bare_title())
  } else {
    work.bare_title()
  }

  date = wrapped("(", work.date(), ")")
  opening = if work.source.authors.is_empty() {
    [byline(work), title, date]
  } else {
    [byline(work), date, title]
  }

  sentences = joined(". ", [joined(". ", opening), publication(work)])
  joined(" ", [punctuated(sentences, "."), work.detail(:link)])
}

// If a citation spells out a given name, the reader has to be able to find that here.
fn byline(work: Named) -> Rich {
  authors = named(work.source.authors)
  first = if work.naming.given == :in_full { GivenNames.in_full } else { :initials }
  listed =
    List.filled_by(authors.size, i => inverted(authors[i], if i == 0 { first } else { :initials }))
  work.byline(all_names(work.source.authors, listed, "&"))
}

fn publication(work: Named) -> Rich {
  match work.source.kind {
    :book => work.detail(:publisher)
    :web_page => work.detail(:site)
    :article => {
      issue = italic(work.detail(:volume)) + wrapped("(", work.detail(:issue), ")")
      joined(", ", [italic(work.detail(:journal)), issue, work.detail(:pages)])
    }
    :chapter => {
      editors = wrapped("", work.detail(:editors), " ({work.role_of_editors()})")
      book =
        joined(" ", [italic(work.detail(:book_title)), wrapped("(", work.labeled_pages(), ")")])
      joined(". ", [wrapped("In ", joined(", ", [editors, book])), work.detail(:publisher)])
    }
  }
}
