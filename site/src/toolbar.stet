// The bar at the top of the page, and the keys that do the same as its buttons.
import icons { Icon }
import uploads
import widgets/menus { Menu, MenuItem }
import widgets/shortcuts
import ./desk
import ./documents
import ./examples { Example }
import ./typing

type Command = undo | redo

const commands: List<shortcuts.Command<Command>> = [
  shortcuts.Command { id: Command.undo, label: "Undo", keys: "mod+z" },
  shortcuts.Command { id: Command.redo, label: "Redo", keys: "mod+shift+z" },
]

var keys = shortcuts.Listener()

pub fn press(key: KeyEvent) {
  // In a field these keys would be left to the browser, whose undo knows nothing of the sheet.
  command = @keys.press(KeyEvent { ..key, in_text_field: false }, commands) else return
  match command {
    :undo => if typing.is_waiting { typing.drop() } else { desk.undo() }
    :redo => if not typing.is_waiting { desk.redo() }
  }
}

// The menu has to close first, or it would be printed.
action print() {
  skip if running

  await next_draw()
  Window.print()
}

pub view Toolbar() {
  <header class="top-bar">
    <div class="about">
      <span class="wordmark">"Markups Through the Group"</span>
      <span class="tagline wide-only">
        "Follow a product through related companies, and see where its profit lands."
      </span>
    </div>
    <button
      class="ghost icon"
      aria-label="Undo"
      data-tip="Undo"
      disabled={not desk.can_undo}
      on.click={desk.undo()}
    >
      <Icon name={icons.undo_2}/>
    </button>
    <button
      class="ghost icon"
      aria-label="Redo"
      data-tip="Redo"
      disabled={not desk.can_redo}
      on.click={desk.redo()}
    >
      <Icon name={icons.redo_2}/>
    </button>
    <Menu class="ghost" aria-label="New">
      view label() {
        <Icon name={icons.file_plus}/><span class="wide-only">"New"</span>
      }
      for example in Example.all {
        <MenuItem on.click={documents.start_from(example)}>{example.label}</MenuItem>
      }
    </Menu>
    <uploads.FileButton
      class="ghost"
      aria-label="Open"
      accept=".json,application/json"
      multiple={false}
      on.files={for file in value { documents.open(file) }}
    >
      <Icon name={icons.folder_open}/><span class="wide-only">"Open"</span>
    </uploads.FileButton>
    <Menu class="ghost" aria-label="Export">
      view label() {
        <Icon name={icons.download}/><span class="wide-only">"Export"</span>
      }
      <MenuItem on.click={documents.save()}>"Save the sheet to a file"</MenuItem>
      <MenuItem on.click={documents.download_figures()}>"Download the figures as CSV"</MenuItem>
      <MenuItem on.click={print()}>"Print the whole report"</MenuItem>
    </Menu>
  </header>
}
