// The three citation styles, and what each one writes for a single source.
import unicode
import ./citable { Citable }
import ./essay { Locator, Mention }
import ./page_wording { with_page_label }
import ./rich { Rich, curled, joined, plain, punctuated, shows, upright, wrapped }
import ./styles/author_date
import ./styles/footnote
import ./styles/numbered

pub table Style | label: Str    | list_heading: Str | model: Str {
  author_date   | "Author–date" | "References"      | "APA"
  numbered      | "Numbered"    | "References"      | "IEEE"
  footnote      | "Footnotes"   | "Bibliography"    | "Chicago"
}

// `number` is the source's position in the bibliography, counted from 1.
pub fn Style.first_citation(self, work: Citable, number: Int) -> Rich {
  if self == :footnote { footnote.full_note(work) } else { @later_citation(work, number) }
}

pub fn Style.later_citation(self, work: Citable, number: Int) -> Rich {
  match self {
    :author_date => author_date.label(work)
    :numbered => upright("{number}")
    :footnote => footnote.short_note(work)
  }
}

// What a reader looks up in the bibliography, where an original year is no help.
pub fn Style.words_to_look_up(self, work: Citable, number: Int) -> Rich {
  var undated = copy work
  undated.source.details.swap_remove(:original_year)
  @later_citation(undated, number)
}

// Follows the `words` that name a source with a mention's pages and remark.
pub fn Style.with_pages(self, words: Rich, mention: Mention) -> Rich {
  claim shows(result, words)

  if self == :numbered {
    place = punctuated(labeled(mention.locator), curled(mention.remark))
    if reads_as_another_source(plain(place)) {
      return joined(" ", [words, wrapped("(", place, ")")])
    }
  }

  located = if self == :footnote {
    footnote.with_locator(words, mention.locator)
  } else {
    joined(", ", [words, labeled(mention.locator)])
  }

  punctuated(located, curled(mention.remark))
}

// In "[1, p. 2; 3]", the 3 would be a source.
fn reads_as_another_source(place: Str) -> Bool {
  parts = place.split(';').list()
  parts[1..].any(it => it.char_list().first_where(unicode.is_word_char) is some('0'..='9'))
}

// Adds them to the `words` that first cite it.
pub fn Style.first_with_pages(self, work: Citable, words: Rich, mention: Mention) -> Rich {
  claim shows(result, words)
  claim if self != :footnote { result == @with_pages(words, mention) }

  if self != :footnote { return @with_pages(words, mention) }
  punctuated(footnote.full_note_with_locator(work, words, mention.locator), curled(mention.remark))
}

fn labeled(locator: Locator) -> Rich {
  match locator {
    :whole => []
    :pages(pages) => upright(with_page_label(pages))
    :other(words) => upright(curled(words))
  }
}

pub fn Style.reference(self, work: Citable) -> Rich {
  claim if work.source.kind.has_book() { work.has_edition_volume_and_original_year_in(result) }

  match self {
    :author_date => author_date.reference(work)
    :numbered => numbered.reference(work)
    :footnote => footnote.reference(work)
  }
}
