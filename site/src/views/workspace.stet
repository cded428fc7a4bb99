// The three panes: what's typed, how it will print, and what's wrong with it.
import extra/panes { Pane, Panes }
import widgets/tabs
import ../cursor { Panel }
import ./editor { Editor }
import ./figure_list { FigureList }
import ./preview { Preview }
import ./term_list { OpenTerm, TermList }
import ./warning_list { WarningList }
import ../draft

const layout = [
  Pane { label: "Editor", size: 440, least: 340 },
  Pane { label: "Preview", least: 480 },
  Pane { label: "Warnings", size: 290, least: 240, collapses: true },
]

const editor_panels = [Panel.clauses, Panel.terms, Panel.figures]
const narrow_window = "(max-width: 1099px)"

var is_narrow = Window.matches_media(narrow_window)

task follow_window {
  loop {
    await Window.wait_for(["resize"])
    @is_narrow = Window.matches_media(narrow_window)
  }
}

// A window with no room for the panes has a tab for each instead.
pub view Workspace() {
  if @is_narrow {
    <Tabbed panels={Panel.all}/>
    if cursor.panel != :preview { <div class="paper-only"><Preview/></div> }
  } else {
    <SideBySide/>
  }
  <OpenTerm/>
}

view SideBySide() {
  <Panes panes={layout}>
    view pane(index) {
      match index {
        0 => <Tabbed panels={editor_panels}/>
        1 => <Preview/>
        else => <div class="panel"><WarningList/></div>
      }
    }
  </Panes>
}

view Tabbed(panels: [Panel]) {
  live shown = if panels.has(cursor.panel) { cursor.panel } else { Panel.clauses }

  <div class="tabbed">
    <tabs.Tabs
      id="panels"
      aria-label="Parts of the deed"
      items={panels}
      selected={@shown}
      on.select={cursor.open_panel(value)}
    >
      view label(panel) {
        {panel.label}
        if panel == :warnings and draft.warning_count > 0 {
          <span class="badge danger">"{draft.warning_count}"</span>
        }
      }
    </tabs.Tabs>
    <tabs.Panel id="panels" class="panel" key={@shown}>
      match @shown {
        :clauses => <Editor/>
        :terms => <TermList/>
        :figures => <FigureList/>
        :preview => <Preview/>
        :warnings => <WarningList/>
      }
    </tabs.Panel>
  </div>
}
