import icons { Icon }
import extra/panes { Pane, Panes }
import ./views/editor { Editor }
import ./views/preview { Preview }

const layout = [
  Pane { label: "Editor", size: 480, least: 340 },
  Pane { label: "Preview", least: 320 },
]

view Page() {
  <div class="app">
    <header class="bar">
      <h1><Icon name={icons.columns_2}/>"Two Language Deed Editor"</h1>
    </header>
    <main>
      <Panes panes={layout}>
        view pane(index) {
          if index == 0 { <div class="panel"><Editor/></div> } else { <Preview/> }
        }
      </Panes>
    </main>
  </div>
}
