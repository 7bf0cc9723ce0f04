// The numbered style, which follows IEEE's.
import ../names { all_names, forward, named }
import ../naming { Named }
import ../rich { Rich, italic, joined, punctuated, wrapped }

pub fn reference(work: Named) -> Rich {
  listed = named(work.source.authors).map(it => forward(it, :initials))
  byline = work.byline(all_names(work.source.authors, listed, "and"))
  sentences = joined(", ", [byline, publication(work)])
  joined(" ", [punctuated(sentences, "."), work.detail(:link)])
}

fn publication(work: Named) -> Rich {
  imprint = joined(", ", [work.detail(:publisher), work.date()])
  match work.source.kind {
    :book => joined(". ", [work.title(), imprint])
    :web_page => joined(", ", [work.title(), work.detail(:site), work.date()])
    :article => joined(", ", [
      work.title(),
      italic(work.detail(:journal)),
      wrapped("vol. ", work.detail(:volume)),
      wrapped("no. ", work.detail(:issue)),
      work.labeled_pages(),
      work.date(),
    ])
    :chapter => {
      editors = wrapped("", work.detail(:editors), ", {work.role_of_editors()}")
      book = joined(", ", [work.title(), wrapped("in ", italic(work.detail(:book_title))), editors])
      joined(". ", [book, joined(", ", [imprint, work.labeled_pages()])])
    }
  }
}
