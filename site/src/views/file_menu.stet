// The ways to get an essay out of the page.
import icons { Icon }
import widgets/toasts
import ../desk
import ../formats/docx

pub view DownloadButton() {
  <button aria-label="Download for Word" on.click={download_document()}>
    <Icon name={icons.download}/>
    <span><span class="wide-only">"Download for "</span> "Word"</span>
  </button>
}

fn download_document() {
  Files.download(
    Files.from_bytes("{desk.essay.name()}.docx", docx.content_type, docx.write(desk.paper))
  )
  report("Downloaded")
}

fn report(done: Str) {
  if desk.problems.is_empty() {
    toasts.show("{done}.", kind: :success)
  } else {
    toasts.show(
      "{done}, with {desk.problems.size.with_noun("thing", "things")} still to check.",
      kind: :warning,
    )
  }
}
