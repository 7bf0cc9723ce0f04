import widgets/dialog
import widgets/toasts
import widgets/tooltips
import ./desk
import ./views/source_form { SourceDialog }
import ./views/top_bar { TopBar }
import ./views/workspace { Workspace }

view Page() {
  <div class="app">
    <TopBar/>
    if desk.is_unreadable {
      <p class="alert warning" role="alert">
        "Your saved essay couldn’t be read, so this is the sample. If you have a backup, open it from the menu."
      </p>
    }
    <Workspace/>
    <SourceDialog/>
    <dialog.ConfirmDialog/>
    <toasts.ToastList/>
    <tooltips.Tooltips/>
  </div>
}
