// The three panes: what's typed, how it will print, and what's wrong with it.
import extra/panes { Pane, Panes }
import widgets/tabs
import ../cursor { Panel }
import ./editor { Editor }
import ./figure_list { FigureList }
import ./preview { Preview }
import ./term_list { TermList }
import ./warning_list { WarningList }

const layout = [
  Pane { label: "Editor", size: 460, least: 340 },
  Pane { label: "Preview", least: 360 },
  Pane { label: "Warnings", size: 290, least: 240, collapses: true },
]

pub view Workspace() {
  <Panes panes={layout}>
    view pane(index) {
      match index {
        0 => <Tabbed panels={Panel.all}/>
        1 => <Preview/>
        else => <div class="panel"><WarningList/></div>
      }
    }
  </Panes>
}

view Tabbed(panels: [Panel]) {
  <div class="tabbed">
    <tabs.Tabs
      id="panels"
      aria-label="Parts of the deed"
      items={panels}
      selected={cursor.panel}
      on.select={cursor.open_panel(value)}
    >
      view label(panel) { {panel.label} }
    </tabs.Tabs>
    <tabs.Panel id="panels" class="panel" key={cursor.panel}>
      match cursor.panel {
        :clauses => <Editor/>
        :terms => <TermList/>
        :figures => <FigureList/>
      }
    </tabs.Panel>
  </div>
}
