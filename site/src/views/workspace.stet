// The page's three parts, which are side by side if there's room, and otherwise in tabs.
import extra/panes { Pane, Panes }
import widgets/tabs
import ./editor { Editor }
import ./preview { Preview }
import ./sources { Sources }

table Part | label: Str {
  sources  | "Sources"
  essay    | "Essay"
  preview  | "Preview"
}

const narrow = "(max-width: 1000px)"

const layout = [
  Pane { label: Part.sources.label, size: 310, least: 250, collapses: true },
  Pane { label: Part.essay.label, least: 320 },
  Pane { label: Part.preview.label, least: 360 },
]

var is_narrow = Window.matches_media(narrow)
var open_tab = Part.essay

task follow_width {
  loop {
    await Window.wait_for(["resize"])
    @is_narrow = Window.matches_media(narrow)
  }
}

pub fn show_essay() { @open_tab = :essay }

pub view Workspace() {
  if @is_narrow {
    <main class="tabbed">
      <tabs.Tabs
        id="parts"
        aria-label="Parts of the page"
        items={Part.all}
        selected={@open_tab}
        on.select={@open_tab = value}
      >
        view label(part) { {part.label} }
      </tabs.Tabs>
      // The others are only hidden, so that the essay keeps its caret and its Undo.
      <tabs.Panel id="parts" class="panel">
        for part in Part.all {
          <div class="part" class.behind={part != @open_tab}><Contents part={part}/></div>
        }
      </tabs.Panel>
    </main>
  } else {
    <main>
      <Panes panes={layout}>
        view pane(index) { <Contents part={Part.all[index]}/> }
      </Panes>
    </main>
  }
}

view Contents(part: Part) {
  match part {
    :sources => <Sources/>
    :essay => <Editor/>
    :preview => <Preview/>
  }
}
