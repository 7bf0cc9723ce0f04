// The pieces that every style builds its citations and references from.
import ./names { GivenNames, short_names }
import ./page_wording { printed_pages, with_page_label }
import ./rich { Rich, Span, curled, italic, joined, quoted, shows, upright, wrapped }
import ./source { Detail, Source, is_needed }

// How much a citation has to say to tell its source from the others.
pub data Naming {
  given: GivenNames = :left_out,
  authors_shown: Int = 1,
  has_full_title: Bool = false,
  has_year: Bool = false,
  // This is 1 for the "a" in 1953a, and 0 if the year needs no letter.
  letter: Int = 0,
}

// A source, with the choices about how to write it. If it `shows_gaps`, a detail that's missing is
// written as a prompt, such as "publisher?".
pub data Citable { source: Source, naming: Naming = Naming {}, shows_gaps: Bool = false }

pub fn Citable.detail(self, detail: Detail) -> Rich {
  text = @source.get(detail)
  if text.is_empty() { return @gap(detail) }
  upright(match detail {
    :pages => printed_pages(text)
    :link => if text.starts_with("10.") { "https://doi.org/{text}" } else { text }
    :edition => curled(@source.edition())
    else => curled(text)
  })
}

pub fn Citable.labeled_pages(self) -> Rich {
  pages = printed_pages(@source.get(:pages))
  if pages.is_empty() { @gap(:pages) } else { upright(with_page_label(pages)) }
}

pub fn Citable.role_of_editors(self) -> Text {
  are_several = if @source.has_line_of_editors() {
    [" and ", "&", ",", ";", " et al"].any(it => @source.get(:editors).contains(it))
  } else {
    @source.editors.size > 1
  }

  if are_several { "Eds." } else { "Ed." }
}

// As in "2nd ed., vol. 3".
pub fn Citable.edition_and_volume(self) -> Rich {
  joined(", ", [@detail(:edition), wrapped("vol. ", @detail(:volume))])
}

pub spec fn Citable.has_edition_volume_and_original_year_in(self, entry: [Span]) -> Bool {
  shows(entry, @detail(:edition))
    and shows(entry, @detail(:volume))
    and shows(entry, @detail(:original_year))
}

fn Citable.gap(self, detail: Detail) -> Rich {
  if not @shows_gaps or not is_needed(@source.kind, detail) { return [] }
  @stand_in("{detail.label.lower_ascii()}?", detail)
}

fn Citable.stand_in(self, text: Str, detail: Detail) -> Rich {
  [Span { text, flaw: :missing(@source.key, detail) }]
}

// Takes the creators as a style has listed them, and shows the gap if there are none.
pub fn Citable.byline(self, listed: Str, editors_mark: Str) -> Rich {
  if listed.is_empty() { return @gap(:authors) }
  wrapped("", upright(curled(listed)), if @source.editors_stand_in() { editors_mark } else { "" })
}

pub fn Citable.short_authors(self, conjunction: Str = "and") -> Rich {
  upright(
    curled(short_names(@source.creators(), conjunction, @naming.given, @naming.authors_shown))
  )
}

// What a sentence calls the source. With nobody to name, that's its title.
pub fn Citable.subject(self, conjunction: Str = "and") -> Rich {
  if @source.creators().is_empty() { @short_title() } else { @short_authors(conjunction) }
}

pub fn Citable.date(self) -> Rich {
  year = @source.get(:year)
  is_number = year.bytes.last() is some('0'..='9')
  suffix = "{if is_number or @naming.letter == 0 { "" } else { "-" }}{year_letters(@naming.letter)}"
  if year.is_empty() { @stand_in("n.d.{suffix}", :year) } else { upright("{year}{suffix}") }
}

// As in "1920/2020a".
pub fn Citable.cited_date(self) -> Rich { joined("/", [@detail(:original_year), @date()]) }

// Counts a, b and so on to z, and then aa.
fn year_letters(letter: Int) -> Text {
  if letter <= 0 { return "" }
  "{year_letters((letter - 1) / 26)}{Char('a' + u8((letter - 1) % 26))}"
}

pub fn Citable.bare_title(self) -> Rich {
  if @source.get(:title).is_empty() { @stand_in("Untitled", :title) } else { @detail(:title) }
}

pub fn Citable.title(self) -> Rich { @set_as_title(@bare_title()) }

pub fn Citable.short_title(self) -> Rich {
  if @naming.has_full_title { return @title() }
  @set_as_title(@bare_title().map(it => Span { ..it, text: shortened(it.text) }))
}

fn Citable.set_as_title(self, words: [Span]) -> Rich {
  if @source.kind == :book { italic(words) } else { quoted(words) }
}

const short_title_words = 5
const articles: [Str] = ["a", "an", "the"]

const linking_words: [Str] = [
  "and", "as", "at", "by", "for", "from", "in", "of", "on", "or", "to", "with",
]

// Drops the subtitle and an opening article. If the rest is still long, it stops before a linking
// word, so as not to end in the middle of a phrase or a quotation.
fn shortened(title: Str) -> Text {
  var words = without_article(title.cut_text(": ").0).words().list()
  if words.is_empty() { return title }
  if words.size <= short_title_words { return words.join(" ") }

  phrase_end = words[2..].find_where(it => linking_words.has(it.lower_ascii()))
  words.truncate(phrase_end.map(it => it + 2) else words.size)
  short = words.join(" ")
  if short.count("“") == short.count("”") { short.trim_suffix(",") } else { title }
}

pub fn without_article(title: Str) -> Str {
  (first_word, some(rest)) = title.cut(' ') else return title
  if articles.has(first_word.lower_ascii()) { rest } else { title }
}
