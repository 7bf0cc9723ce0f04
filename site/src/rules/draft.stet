// A source while it's in the form, where it may be incomplete.
import ./keys { CiteKey }
import ./library { Library }
import ./source { Author, Detail, Kind, Source, tidy }

pub data Draft {
  // This is the source as it was when the form opened, or none for a new source.
  replaced: Source? = none,
  key: Text = "",
  kind: Kind = :book,
  authors: List<Author> = [Author { family: "" }],
  // Details of other kinds are kept until it's saved, in case the kind is changed back.
  details: Map<Detail, Text> = Map(),
}

pub table Mistake | advice: Str {
  blank           | "Give an author or a title. The rest can wait."
  malformed_key   | "A key can have letters and digits, but no spaces or accents."
  key_is_taken    | "Another source has that key."
  gone            | "This source was renamed or deleted in another tab, or replaced there, so nothing has been changed."
}

pub fn draft_of(saved: Source) -> Draft {
  var draft = Draft { replaced: saved, key: saved.key, kind: saved.kind, details: saved.details }

  if not saved.authors.is_empty() { draft.authors = saved.authors }
  draft
}

pub fn Draft.get(self, detail: Detail) -> Text { @details.get(detail) else "" }

// The key that the source gets if none is typed.
pub fn Draft.default_key(self, shelf: Library) -> Text {
  @replaced?.key else shelf.suggest_key(@named_authors(), @get(:title), @get(:year))
}

pub spec fn Draft.is_given_by(self, listed: Source) -> Bool {
  listed.kind == @kind
    and listed.authors == @named_authors()
    and listed.details.get(:title) == tidy(@get(:title))
}

pub fn Draft.finish(self, shelf: Library) -> Source {
  authors = @named_authors()
  if authors.is_empty() and tidy(@get(:title)).is_empty() { fail Mistake.blank }

  typed: Text = @key.trim().trim_prefix("@")
  key = CiteKey.of(if typed.is_empty() { @default_key(shelf) } else { typed })
    else fail Mistake.malformed_key
  if shelf.has(key) and @replaced?.key != key { fail Mistake.key_is_taken }

  // A plain book is saved as it always was, so that a tab with the older page can still read it.
  kept = @kind.main_details() + @kind.book_details().filter(it => not tidy(@get(it)).is_empty())
  Source { key, kind: @kind, authors, details: Map.of(kept, it => (it, tidy(@get(it)))) }
}

// Takes in what another tab has corrected since the form opened, wherever nothing else was typed.
pub fn Draft.caught_up(self, shelf: Library) -> Draft {
  opened = @replaced else return self
  (start, now) = (draft_of(opened), draft_of(shelf.still_here(opened) else fail Mistake.gone))
  var merged = copy self
  if @authors == start.authors { merged.authors = now.authors }
  for detail in Detail.all {
    if @get(detail) == start.get(detail) { merged.details[detail] = now.get(detail) }
  }

  merged
}

// A lone name, such as Plato's, is a family name whichever box it was typed in.
pub fn Draft.named_authors(self) -> List<Author> {
  @authors.filter_map(author => match (tidy(author.family), tidy(author.given)) {
    ("", "") => none
    ("", lone) => Author { family: lone }
    (family, given) => Author { family, given }
  })
}
