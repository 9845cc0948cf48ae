import icons { Icon }
import ../desk
import ../screens
import ./part_menu { PartMenu }

pub view Toolbar() {
  <div class="toolbar">
    <button
      class="ghost icon"
      aria-label="Undo"
      data-tip="Undo"
      disabled={not desk.can_undo}
      on.click={desk.undo_step()}
    >
      <Icon name={icons.undo_2}/>
    </button>
    <button
      class="ghost icon"
      aria-label="Redo"
      data-tip="Redo"
      disabled={not desk.can_redo}
      on.click={desk.redo_step()}
    >
      <Icon name={icons.redo_2}/>
    </button>
    <PartMenu/>
    <button class="ghost" on.click={screens.set_help_open(true)}>"Help"</button>
  </div>
}
