// A source is something that an essay can cite, with the details that its kind calls for.
import json { Json }
import ./edition { printed_edition }
import ./keys { CiteKey }

pub table Kind | label: Str {
  book         | "Book"
  article      | "Article"
  chapter      | "Chapter"
  web_page     | "Web page"
}

pub table Detail | label: Str {
  authors        | "Author"
  title          | "Title"
  year           | "Year"
  journal        | "Journal"
  book_title     | "Book title"
  site           | "Website"
  editors        | "Editors"
  publisher      | "Publisher"
  volume         | "Volume"
  issue          | "Issue"
  pages          | "Pages"
  link           | "Link"
  edition        | "Edition"
  original_year  | "Original year"
}

// An organization has only a family name.
pub data Author { family: Text, given: Text = "" }

pub data Source {
  key key: CiteKey,
  kind: Kind = :book,
  authors: List<Author> = [],
  details: Map<Detail, Text> = Map(),
  editors: List<Author> = [],
  translators: List<Author> = [],
}

pub Source is Json

// Only these have editors, translators, an edition, a book's volume and an original year.
pub fn Kind.has_book(self) -> Bool { self is :book | :chapter }

// What a kind of source has besides its lists of names.
pub fn Kind.details(self) -> List<Detail> { @main_details() + @further_details() }

// These aren't quite a book's five details, whose editors and translators are lists of names. Here
// `editors` is one line, which is how a chapter's were saved before they had a list.
pub fn Kind.further_details(self) -> List<Detail> {
  if @has_book() { [:editors, :edition, :volume, :original_year] } else { [] }
}

// These are in the order that a form asks for them.
pub fn Kind.main_details(self) -> List<Detail> {
  match self {
    :book => [:title, :publisher, :year, :link]
    :article => [:title, :journal, :year, :volume, :issue, :pages, :link]
    :chapter => [:title, :book_title, :publisher, :year, :pages, :link]
    :web_page => [:title, :site, :year, :link]
  }
}

pub table is_needed(kind: Kind, detail: Detail) -> Bool {
  :web_page | :link                                 => true
  :article  | :volume                               => true
  _         | :link or :issue or :editors or :site  => false
  _         | :edition or :volume or :original_year => false
  _         | _                                     => true
}

// A page shows any run of spaces as one, so spaces alone must never tell two sources apart.
pub fn tidy(text: Str) -> Text {
  var spaced = ""
  for letter in text.chars {
    spaced.push_char(if letter.is_space() { ' ' } else { letter })
  }

  spaced.words().list().join(" ")
}

// This is tidied, and is empty if the detail hasn't been given.
pub fn Source.get(self, detail: Detail) -> Text { tidy(@details.get(detail) else "") }

pub fn Source.edition(self) -> Text { printed_edition(@get(:edition)) }

// An article's volume is its journal's, which doesn't tell one work from another.
pub fn Source.book_volume(self) -> Text {
  if @kind.has_book() { @get(:volume) } else { "" }
}

// Editors that were saved as one line count as one name, until a list replaces them.
pub fn Source.all_editors(self) -> List<Author> {
  if @has_line_of_editors() { [Author { family: @get(:editors) }] } else { @editors }
}

pub fn Source.has_line_of_editors(self) -> Bool {
  @editors.is_empty() and not @get(:editors).is_empty()
}

pub fn Source.editors_stand_in(self) -> Bool {
  @kind == :book and @authors.is_empty() and not @all_editors().is_empty()
}

// Those whom it's cited by and listed under: its authors, or the editors who stand in for them.
pub fn Source.creators(self) -> List<Author> {
  if @editors_stand_in() { @all_editors() } else { @authors }
}

// Editors who stand in are named at the front of an entry, and not again.
pub fn Source.later_editors(self) -> List<Author> {
  if @editors_stand_in() { [] } else { @all_editors() }
}

pub fn Source.missing(self) -> List<Detail> {
  var missing = @kind.details().filter(it => is_needed(@kind, it) and @get(it).is_empty())
  if @creators().is_empty() { missing.insert(0, :authors) }
  missing
}
