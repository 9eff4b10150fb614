// The bar at the top of the page, and the keys that do the same as its buttons.
import icons { Icon }
import widgets/shortcuts
import ./desk

pub type Command = undo | redo

pub const commands: List<shortcuts.Command<Command>> = [
  shortcuts.Command { id: Command.undo, label: "Undo", keys: "mod+z" },
  shortcuts.Command { id: Command.redo, label: "Redo", keys: "mod+shift+z" },
]

pub fn run(command: Command) {
  match command {
    :undo => desk.undo()
    :redo => desk.redo()
  }
}

pub view Toolbar() {
  <header class="top-bar">
    <span class="wordmark">"Markups Through the Group"</span>
    <button
      class="ghost icon"
      aria-label="Undo"
      data-tip="Undo"
      disabled={not desk.can_undo}
      on.click={desk.undo()}
    >
      <Icon name={icons.undo_2}/>
    </button>
    <button
      class="ghost icon"
      aria-label="Redo"
      data-tip="Redo"
      disabled={not desk.can_redo}
      on.click={desk.redo()}
    >
      <Icon name={icons.redo_2}/>
    </button>
  </header>
}
