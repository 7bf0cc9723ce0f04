import widgets/dialog
import widgets/toasts
import widgets/tooltips
import ./views/source_form { SourceDialog }
import ./views/top_bar { TopBar }
import ./views/workspace { Workspace }

view Page() {
  <div class="app">
    <TopBar/>
    <Workspace/>
    <SourceDialog/>
    <dialog.ConfirmDialog/>
    <toasts.ToastList/>
    <tooltips.Tooltips/>
  </div>
}
