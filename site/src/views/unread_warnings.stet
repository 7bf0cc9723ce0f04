// Offers back each saved essay that couldn't be read.
import widgets/dialog
import ../desk
import ../unread

pub view UnreadWarnings() {
  for text in unread.texts {
    <div class="alert warning" role="alert">
      <p>
        "Your saved essay couldn’t be read"
        if desk.is_sample { ", so this is the sample" }
        ". Its text has been kept. If you have a backup, open it from the menu."
      </p>
      <button class="small" on.click={download(text)}>"Download the text"</button>
      <button class="small ghost" on.click={ask_to_discard(text)}>"Discard the text"</button>
    </div>
  }
}

fn download(text: Str) {
  Files.download(Files.from_bytes("Unreadable essay.txt", "text/plain", text))
}

action ask_to_discard(text: Text) {
  skip if running

  if await dialog.confirm(
    "Discard the text that couldn’t be read?",
    detail: "It will be erased from this browser, so download it first if you may want it. The essay that’s open now will stay.",
    accept: "Discard",
    is_destructive: true,
  ) {
    unread.discard(text)
  }
}
