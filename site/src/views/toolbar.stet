// The buttons that act on the whole deed.
import icons { Icon }
import uploads
import widgets/dialog
import widgets/menus { Menu, MenuItem }
import ../deed/sample { sample_deed }
import ../draft
import ../files
import ./help { Help }
import ./paste_dialog { PasteDialog }
import ./replace_dialog { ReplaceDialog }

action print_deed() {
  skip if running

  if draft.warning_count > 0 {
    question = "Print with {draft.warning_count.with_noun("warning", "warnings")}?"
    detail = "Holes and broken references show on paper, but underlines don't."
    if not await dialog.confirm(question, detail: detail, accept: "Print anyway") { return }

    // A dialog that's still open would be printed in place of the deed.
    await next_draw()
  }

  Window.print()
}

pub view Toolbar() {
  var shows_help = false

  <button
    class="ghost icon"
    aria-label="Undo"
    data-tip="Undo"
    disabled={not draft.can_undo}
    on.click={draft.undo()}
  >
    <Icon name={icons.undo_2}/>
  </button>
  <button
    class="ghost icon"
    aria-label="Redo"
    data-tip="Redo"
    disabled={not draft.can_redo}
    on.click={draft.redo()}
  >
    <Icon name={icons.redo_2}/>
  </button>
  <button
    class="ghost icon"
    aria-label="Help"
    data-tip="How it works"
    on.click={@shows_help = true}
  >
    <Icon name={icons.circle_question_mark}/>
  </button>
  if @shows_help { <Help on.close={@shows_help = false}/> }
  <FileControls/>
  <button class="primary" on.click={print_deed()}><Icon name={icons.printer}/>"Print"</button>
}

view FileControls() {
  var is_pasting = false
  var is_replacing = false

  <uploads.FileButton
    id="deed-file"
    class="ghost wide-only"
    accept=".json"
    multiple={false}
    on.files={for file in value { files.open_file(file) }}
  >
    <Icon name={icons.folder_open}/>"Open"
  </uploads.FileButton>
  <button class="ghost wide-only" on.click={files.save_file()}>
    <Icon name={icons.download}/>"Save"
  </button>
  <Menu class="ghost" aria-label="Deed">
    view label() { "Deed" <Icon name={icons.chevron_down}/> }
    <MenuItem on.click={files.switch_to(files.blank_deed())}>"New deed"</MenuItem>
    <MenuItem on.click={@is_pasting = true}>"Paste a deed…"</MenuItem>
    <MenuItem on.click={@is_replacing = true}>"Replace…"</MenuItem>
    <MenuItem on.click={Window.click_match("#deed-file", 0)}>"Open a file…"</MenuItem>
    <MenuItem on.click={files.save_file()}>"Save to a file"</MenuItem>
    <MenuItem on.click={files.switch_to(sample_deed())}>"Show the sample"</MenuItem>
  </Menu>
  if @is_pasting { <PasteDialog on.close={@is_pasting = false}/> }
  if @is_replacing { <ReplaceDialog on.close={@is_replacing = false}/> }
}
