import widgets/dialog
import widgets/toasts
import widgets/tooltips
import ./unread
import ./views/import_dialog { ImportDialog }
import ./views/source_form { SourceDialog }
import ./views/top_bar { TopBar }
import ./views/unread_warnings { UnreadWarnings }
import ./views/workspace { Workspace }

claim before unread.discard(_) { dialog.confirm returned true }

view Page() {
  <div class="app">
    <TopBar/>
    <UnreadWarnings/>
    <Workspace/>
    <SourceDialog/>
    <ImportDialog/>
    <dialog.ConfirmDialog/>
    <toasts.ToastList/>
    <tooltips.Tooltips/>
  </div>
}
