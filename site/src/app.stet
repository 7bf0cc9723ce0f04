import extra/panes { Pane, Panes }
import widgets/dialog
import widgets/toasts
import widgets/tooltips
import ./views/editor { Editor }
import ./views/preview { Preview }
import ./views/source_form { SourceDialog }
import ./views/sources { Sources }
import ./views/top_bar { TopBar }

const layout = [
  Pane { label: "Sources", size: 310, least: 250, collapses: true },
  Pane { label: "Essay", least: 300 },
  Pane { label: "Preview", least: 340 },
]

view Page() {
  <div class="app">
    <TopBar/>
    <main>
      <Panes panes={layout}>
        view pane(index) {
          match index {
            0 => <Sources/>
            1 => <Editor/>
            else => <Preview/>
          }
        }
      </Panes>
    </main>
    <SourceDialog/>
    <dialog.ConfirmDialog/>
    <toasts.ToastList/>
    <tooltips.Tooltips/>
  </div>
}
