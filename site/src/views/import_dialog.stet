// The dialog that takes sources as BibTeX, whether it's pasted or in a file.
import uploads
import widgets/dialog
import widgets/toasts
import ../desk
import ../formats/bibtex
import ./import_reports { UnreadEntry }
import ./workspace { show_sources }

const example =
  `@book{darwin1859, author = {Darwin, Charles}, title = {On the Origin of Species}, …}`

var is_open = false

pub fn start_import() { @is_open = true }

// This is drawn outside the workspace, where a change of layout can't hide it.
pub view ImportDialog() {
  if @is_open { <ImportForm on.close={@is_open = false}/> }
}

view ImportForm(on.close) {
  var text = ""
  live reading = bibtex.read_entries(@text)

  action read_file(file: File) {
    queue if running

    match await Files.read_text(file) {
      some(contents) => @text.add("{contents}\n")
      none => toasts.show("{Files.name(file)} couldn’t be read as text.", kind: :error)
    }
  }

  fn add_sources() {
    desk.import_sources(@reading.drafts, @reading.unread_keys)
    show_sources()
    on.close()
  }

  <dialog.AlertDialog aria-label="Import sources" on.close={on.close()}>
    <form on.submit={add_sources()} on.drop={for file in event.files { read_file(file) }}>
      <h2>"Import sources"</h2>
      <p class="muted">
        "In Google Scholar, Zotero or your library’s catalog, choose Cite or Export, and then BibTeX. Paste that here."
      </p>
      <textarea
        aria-label="BibTeX"
        spellcheck="false"
        placeholder={example}
        value={edit @text}
      ></textarea>
      if @reading.unread_keys is [first, ..] {
        others = @reading.unread_keys.size - 1
        <p class="unread" role="status">
          <UnreadEntry name={first}/>
          if others > 0 { " and {others.with_noun("other entry", "other entries")}" }
          " couldn’t be read."
        </p>
      }
      <footer>
        <uploads.FileButton
          class="ghost choose"
          accept=".bib,.txt"
          on.files={for file in value { read_file(file) }}
        >
          "Choose a file"
        </uploads.FileButton>
        <button type="button" on.click={on.close()}>"Cancel"</button>
        <button
          class="primary"
          disabled={@reading.drafts.is_empty() and @reading.unread_keys.is_empty()}
        >
          "Add {@reading.drafts.size.with_noun("source", "sources")}"
        </button>
      </footer>
    </form>
  </dialog.AlertDialog>
}
