// The project that's open, and all that follows from it.
import storage
import widgets/toasts
import ./rules/bibliography { Bibliography }
import ./rules/draft { Draft }
import ./rules/import_report { ImportReport, report_on }
import ./rules/minus { all_kept_names }
import ./rules/parse { parse_essay }
import ./rules/problems { find_problems }
import ./rules/project { Project }
import ./rules/style { Style }
import ./rules/typeset { typeset }
import ./sample { sample_project }

// This area outlasts a crash of the browser.
live saved = storage.slot("project", sample_project(), area: :unsent)
live saved_reports = storage.slot("import-reports", List<ImportReport>(), area: :unsent)

// Those that haven't been dismissed, with the latest first.
pub live import_reports = @saved_reports.value

pub live current = @saved.value
pub live text = @current.essay
pub live shelf = @current.library
pub live chosen_style = @current.style
pub live is_sample = @current == Project { ..sample_project(), style: @chosen_style }
pub live is_unreadable = @saved.is_unreadable
pub live is_blank = @text.is_blank() and @shelf.sources.is_empty()

pub live essay = parse_essay(@text)
pub live citations = @essay.citations()
live places = @essay.places_by_key()
live mentions = @essay.mentions()
live cited_keys = @mentions.map(it => it.key)
pub live listed = Bibliography(@chosen_style, @shelf, @mentions)
pub live paper = typeset(@essay, @listed)

// The citations move with each keystroke but this rarely changes, so the problems aren't redone.
live kept_names = all_kept_names(@listed, @citations)
pub live problems = find_problems(@cited_keys, @listed, @kept_names)

pub fn places_citing(key: Str) -> List<Int> { @places.get(key) else [] }

pub fn open(next: Project) { @saved.set(next) }

pub fn write(typed: Str) { @saved.change(it => it.essay = typed) }

pub fn choose_style(chosen: Style) { @saved.change(it => it.style = chosen) }

pub fn save_form(typed: Draft) { @saved.change(it => it.save_form(typed)) }

pub fn import_sources(drafts: [Draft], unread_keys: [Text]) {
  report = report_on(drafts, @saved.change(it => it.import_sources(drafts)), unread_keys)
  if report.lists_nothing() { return toasts.show(report.summary()) }
  @saved_reports.change(it => it.insert(0, report))
}

pub fn dismiss_import_reports() { @saved_reports.set([]) }

pub action delete_source(key: Text) {
  overlap if running

  deleted = copy (@shelf.get(key) else return)
  @saved.change(it => it.library.remove(key))
  if await toasts.show_with_button("Deleted @{key}.", "Undo")
      and not @saved.change(it => it.save_source(deleted, none)) {
    toasts.show("Another source now has the key @{key}.", kind: :error)
  }
}
