// A source while it's in the form, where it may be incomplete.
import ./keys { CiteKey }
import ./library { Library }
import ./source { Author, Detail, Kind, Source, tidy }

pub data Draft {
  // This is the source as it was when the form opened, or none for a new source.
  replaced: Source? = none,
  key: Text = "",
  kind: Kind = :book,
  authors: List<Author> = [Author { family: "" }],
  // Details of other kinds are kept until it's saved, in case the kind is changed back.
  details: Map<Detail, Text> = Map(),
  editors: List<Author> = [Author { family: "" }],
  translators: List<Author> = [Author { family: "" }],
}

pub table Mistake | advice: Str {
  blank           | "Give an author or a title. The rest can wait."
  malformed_key   | "A key can have letters and digits, but no spaces or accents."
  key_is_taken    | "Another source has that key."
  gone            | "This source was renamed or deleted in another tab, or replaced there, so nothing has been changed."
}

pub fn draft_of(saved: Source) -> Draft {
  var draft = Draft { replaced: saved, key: saved.key, kind: saved.kind, details: saved.details }

  if not saved.authors.is_empty() { draft.authors = saved.authors }
  if not saved.editors.is_empty() { draft.editors = saved.editors }
  if not saved.translators.is_empty() { draft.translators = saved.translators }
  draft
}

// Unlike `Source.get`, this doesn't tidy the text, since a field has to show the spaces that are
// being typed into it.
pub fn Draft.as_typed(self, detail: Detail) -> Text { @details.get(detail) else "" }

// It has any editor, translator, edition, volume or original year.
pub fn Draft.has_book_details(self) -> Bool {
  not filled_in(@editors + @translators).is_empty()
    or Kind.book.further_details().any(it => not tidy(@as_typed(it)).is_empty())
}

// The key that the source gets if none is typed.
pub fn Draft.default_key(self, shelf: Library) -> Text {
  @replaced?.key else shelf.suggest_key(@unkeyed().creators(), @as_typed(:title), @as_typed(:year))
}

pub spec fn Draft.is_given_by(self, listed: Source) -> Bool {
  listed.kind == @kind
    and listed.authors == filled_in(@authors)
    and listed.details.get(:title) == tidy(@as_typed(:title))
    and if @kind.has_book() {
      listed.editors == filled_in(@editors)
        and listed.translators == filled_in(@translators)
        and every detail in [Detail.edition, :volume, :original_year] {
          (listed.details.get(detail) else "") == tidy(@as_typed(detail))
        }
    }
}

pub fn Draft.finish(self, shelf: Library) -> Source {
  claim if succeeds { identical(result, Source { ..@unkeyed(), key: result.key }) }

  finished = @unkeyed()
  if finished.creators().is_empty() and tidy(@as_typed(:title)).is_empty() { fail Mistake.blank }

  typed: Text = @key.trim().trim_prefix("@")
  key = CiteKey.of(if typed.is_empty() { @default_key(shelf) } else { typed })
    else fail Mistake.malformed_key
  if shelf.has(key) and @replaced?.key != key { fail Mistake.key_is_taken }

  Source { ..finished, key }
}

// The source that it would be saved as, before it's checked or given its key.
pub fn Draft.unkeyed(self) -> Source {
  claim @is_given_by(result)

  editors = if @kind.has_book() { filled_in(@editors) } else { [] }
  translators = if @kind.has_book() { filled_in(@translators) } else { [] }

  // A plain book is saved as it always was, so that a tab with the older page can still read it.
  // Editors that are given by name replace a line of them.
  given = @kind.further_details()
    .filter(it => not tidy(@as_typed(it)).is_empty() and (it != :editors or editors.is_empty()))
  details = Map.of(@kind.main_details() + given, it => (it, tidy(@as_typed(it))))
  Source { key: "draft", kind: @kind, authors: filled_in(@authors), details, editors, translators }
}

// Takes in what another tab has corrected since the form opened, wherever nothing else was typed.
pub fn Draft.caught_up(self, shelf: Library) -> Draft {
  opened = @replaced else return self
  (start, now) = (draft_of(opened), draft_of(shelf.still_here(opened) else fail Mistake.gone))
  var merged = copy self
  if @authors == start.authors { merged.authors = now.authors }
  if @translators == start.translators { merged.translators = now.translators }
  for detail in Detail.all {
    if @as_typed(detail) == start.as_typed(detail) { merged.details[detail] = now.as_typed(detail) }
  }

  // Another tab's list of editors would replace a line of them that was corrected here.
  has_new_line =
    @as_typed(:editors) != start.as_typed(:editors) and not @as_typed(:editors).is_blank()
  if @editors == start.editors and not has_new_line { merged.editors = now.editors }

  merged
}

// A lone name, such as Plato's, is a family name whichever box it was typed in.
fn filled_in(rows: [Author]) -> List<Author> {
  rows.filter_map(author => match (tidy(author.family), tidy(author.given)) {
    ("", "") => none
    ("", lone) => Author { family: lone }
    (family, given) => Author { family, given }
  })
}
