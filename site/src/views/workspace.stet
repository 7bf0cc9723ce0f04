// The page's three parts, which are side by side if there's room, and otherwise in tabs.
import extra/panes { Pane, Panes }
import widgets/tabs
import ./editor { Editor }
import ./preview { Preview }
import ./sources { Sources }

table Part | label: Str {
  sources  | "Sources"
  essay    | "Essay"
  preview  | "Preview"
}

const narrow = "(max-width: 1000px)"

const layout = [
  Pane { label: Part.sources.label, size: 310, least: 250, collapses: true },
  Pane { label: Part.essay.label, least: 320 },
  Pane { label: Part.preview.label, least: 360 },
]

var is_narrow = Window.matches_media(narrow)
var open_tab = Part.essay
var sizes = List<Int>()

task follow_width {
  loop {
    await Window.wait_for(["resize"])
    @is_narrow = Window.matches_media(narrow)

    // A pane that had been shut would make an empty tab.
    if @is_narrow { @sizes = [] }
  }
}

pub fn show_essay() { @open_tab = :essay }

pub fn show_sources() {
  if @is_narrow { @open_tab = :sources }
}

// Both layouts have the same elements, since the essay's caret and Undo would go with its field.
// With tabs, the style sheet shows one pane and hides the rest.
pub view Workspace() {
  <main class.tabbed={@is_narrow}>
    if @is_narrow {
      <tabs.Tabs
        id="parts"
        aria-label="Parts of the page"
        items={Part.all}
        selected={@open_tab}
        on.select={@open_tab = value}
      >
        view label(part) { {part.label} }
      </tabs.Tabs>
    }
    <tabs.Panel
      id="parts"
      class="panel"
      role={if @is_narrow { "tabpanel" } else { "none" }}
      tabindex={if @is_narrow { 0 } else { none }}
    >
      <Panes panes={layout} sizes={edit @sizes}>
        view pane(index) {
          part = Part.all[index]
          <div class="part" class.behind={@is_narrow and part != @open_tab}>
            <Contents part={part}/>
          </div>
        }
      </Panes>
    </tabs.Panel>
  </main>
}

view Contents(part: Part) {
  match part {
    :sources => <Sources/>
    :essay => <Editor/>
    :preview => <Preview/>
  }
}
