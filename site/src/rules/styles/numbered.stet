// The numbered style, which follows IEEE's.
import ../citable { Citable }
import ../names { all_forward }
import ../rich { Rich, curled, italic, joined, punctuated, shows, upright, wrapped }
import ../source { Author }

pub fn reference(work: Citable) -> Rich {
  claim if work.source.kind.has_book() {
    work.has_edition_volume_and_original_year_in(result)
      and shows(result, names(work.source.translators))
      and (work.source.editors_stand_in() or shows(result, names(work.source.all_editors())))
  }

  listed = all_forward(work.source.creators(), :initials, "and")
  byline = work.byline(listed, ", {work.role_of_editors()}")
  original = wrapped("First published ", work.detail(:original_year))
  sentences = joined(". ", [joined(", ", [byline, publication(work)]), original])
  joined(" ", [punctuated(sentences, "."), work.detail(:link)])
}

fn publication(work: Citable) -> Rich {
  imprint = joined(", ", [work.detail(:publisher), work.date()])
  match work.source.kind {
    :book => joined(". ", [joined(", ", [work.title(), about_book(work)]), imprint])
    :web_page => joined(", ", [work.title(), work.detail(:site), work.date()])
    :article => joined(", ", [
      work.title(),
      italic(work.detail(:journal)),
      wrapped("vol. ", work.detail(:volume)),
      wrapped("no. ", work.detail(:issue)),
      work.labeled_pages(),
      work.date(),
    ])
    :chapter => {
      book = wrapped("in ", italic(work.detail(:book_title)))
      titles = joined(", ", [work.title(), book, about_book(work)])
      joined(". ", [titles, joined(", ", [imprint, work.labeled_pages()])])
    }
  }
}

fn about_book(work: Citable) -> Rich {
  joined(", ", [
    wrapped("", names(work.source.later_editors()), ", {work.role_of_editors()}"),
    wrapped("", names(work.source.translators), ", Trans."),
    work.edition_and_volume(),
  ])
}

fn names(people: [Author]) -> Rich { upright(curled(all_forward(people, :initials, "and"))) }
