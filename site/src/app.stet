import extra/panes { Pane, Panes }
import ./views/editor { Editor }
import ./views/preview { Preview }
import ./views/top_bar { TopBar }

const layout = [Pane { label: "Essay", least: 300 }, Pane { label: "Preview", least: 340 }]

view Page() {
  <div class="app">
    <TopBar/>
    <main>
      <Panes panes={layout}>
        view pane(index) {
          if index == 0 { <Editor/> } else { <Preview/> }
        }
      </Panes>
    </main>
  </div>
}
