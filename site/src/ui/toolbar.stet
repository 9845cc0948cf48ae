import icons { Icon }
import ../changes
import ../history
import ../screens
import ./part_menu { PartMenu }

pub view Toolbar() {
  <div class="toolbar">
    <button
      class="ghost icon"
      aria-label="Undo"
      data-tip="Undo"
      disabled={not history.can_go(:back)}
      on.click={changes.undo()}
    >
      <Icon name={icons.undo_2}/>
    </button>
    <button
      class="ghost icon"
      aria-label="Redo"
      data-tip="Redo"
      disabled={not history.can_go(:forward)}
      on.click={changes.redo()}
    >
      <Icon name={icons.redo_2}/>
    </button>
    <PartMenu/>
    <button class="ghost" on.click={screens.set_help_open(true)}>"Help"</button>
  </div>
}
