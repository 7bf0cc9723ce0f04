// The ways to get an essay out of the page, and to put another in its place.
import browser
import icons { Icon }
import json
import widgets/dialog
import widgets/floating
import widgets/menus { Menu, MenuItem }
import widgets/toasts
import ../desk
import ../formats/clipping { Clipping }
import ../formats/docx
import ../rules/library { Library }
import ../rules/project { Project }
import ../sample { sample_project }

pub view DownloadButton() {
  <button aria-label="Download for Word" on.click={download_document()}>
    <Icon name={icons.download}/>
    <span><span class="wide-only">"Download for "</span> "Word"</span>
  </button>
}

pub view FileMenu() {
  <Menu class="ghost icon" aria-label="More" placement={floating.Placement { align: :end }}>
    view label() { <Icon name={icons.ellipsis}/> }
    <MenuItem on.click={copy_out(clipping.of_paper(desk.paper))}>"Copy the essay"</MenuItem>
    <MenuItem
      disabled={desk.listed.entries.is_empty()}
      on.click={copy_out(clipping.of_bibliography(desk.listed))}
    >
      "Copy the bibliography"
    </MenuItem>
    <hr/>
    <MenuItem on.click={download_backup()}>"Save a backup"</MenuItem>
    <MenuItem on.click={Window.click_match("#backup", 0)}>"Open a backup…"</MenuItem>
    <hr/>
    <MenuItem on.click={start_afresh()}>"Start a new essay"</MenuItem>
    <MenuItem on.click={offer(sample_project())}>"Open the sample essay"</MenuItem>
  </Menu>

  // A new key replaces the field, so that the same file can be chosen again.
  <input
    id="backup"
    class="sr-only"
    type="file"
    accept=".json"
    tabindex="-1"
    aria-label="Backup file"
    key={@backups_read}
    on.change={for file in event.files { open_backup(file) }}
  />
}

var backups_read = 0

fn download_document() {
  bytes = docx.write(desk.paper)
  Files.download(Files.from_bytes("{desk.essay.name()}.docx", docx.content_type, bytes))
  report("Downloaded")
}

action copy_out(copied: Clipping) {
  skip if running

  item = ClipboardItem([("text/html", copied.html), ("text/plain", copied.text)])
  await navigator.clipboard.write([item]) catch _ {
    return toasts.show("This browser wouldn’t copy it. Try downloading it for Word.", kind: :error)
  }

  report("Copied")
}

fn report(done: Str) {
  if desk.problems.is_empty() { return toasts.show("{done}.", kind: :success) }
  left = desk.problems.size.with_noun("thing", "things")
  toasts.show("{done}, with {left} still to check.", kind: :warning)
}

fn download_backup() {
  Files.download(
    Files.from_bytes("{desk.essay.name()}.json", "application/json", json.encode(desk.current))
  )
}

action open_backup(file: File) {
  skip if running

  text = await Files.read_text(file) else ""
  @backups_read += 1
  match json.try_decode<Project>(text) {
    some(opened) => offer(opened)
    none => toasts.show("That file isn’t a backup from this page.", kind: :error)
  }
}

pub fn start_afresh() {
  offer(Project { essay: "", library: Library(), style: desk.chosen_style })
}

// Replaces the open project, but asks first if that would lose any of the person's own work.
action offer(next: Project) {
  skip if running

  detail =
    "The text and the sources that are here now will be erased. To keep them, save a backup first."
  if desk.is_sample
      or desk.is_blank
      or await dialog.confirm(
        "Replace this essay?",
        detail: detail,
        accept: "Replace",
        is_destructive: true,
      ) {
    desk.open(next)
  }
}
