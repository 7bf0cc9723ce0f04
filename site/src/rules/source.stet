// A source is something that an essay can cite, with the details that its kind calls for.
import json { Json }
import ./keys { CiteKey }

pub table Kind | label: Str {
  book         | "Book"
  article      | "Article"
  chapter      | "Chapter"
  web_page     | "Web page"
}

pub table Detail | label: Str {
  authors        | "Author"
  title          | "Title"
  year           | "Year"
  journal        | "Journal"
  book_title     | "Book title"
  site           | "Website"
  editors        | "Editors"
  publisher      | "Publisher"
  volume         | "Volume"
  issue          | "Issue"
  pages          | "Pages"
  link           | "Link"
}

// An organization has only a family name.
pub data Author { family: Text, given: Text = "" }

pub data Source {
  key key: CiteKey,
  kind: Kind = :book,
  authors: List<Author> = [],
  details: Map<Detail, Text> = Map(),
}

pub Source is Json

// What a kind of source has besides its authors, in the order that a form asks for it.
pub fn Kind.details(self) -> List<Detail> {
  match self {
    :book => [:title, :publisher, :year, :link]
    :article => [:title, :journal, :year, :volume, :issue, :pages, :link]
    :chapter => [:title, :book_title, :editors, :publisher, :year, :pages, :link]
    :web_page => [:title, :site, :year, :link]
  }
}

pub table is_needed(kind: Kind, detail: Detail) -> Bool {
  :web_page | :link                                => true
  _         | :link or :issue or :editors or :site => false
  _         | _                                    => true
}

// A page shows any run of spaces as one, so spaces alone must never tell two sources apart.
pub fn tidy(text: Str) -> Text {
  var spaced = ""
  for letter in text.chars {
    spaced.push_char(if letter.is_space() { ' ' } else { letter })
  }

  spaced.words().list().join(" ")
}

// This is empty if the detail hasn't been given.
pub fn Source.get(self, detail: Detail) -> Text { tidy(@details.get(detail) else "") }

pub fn Source.missing(self) -> List<Detail> {
  var missing = @kind.details().filter(it => is_needed(@kind, it) and @get(it).is_empty())
  if @authors.is_empty() { missing.insert(0, :authors) }
  missing
}
