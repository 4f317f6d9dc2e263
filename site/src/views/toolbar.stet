import icons { Icon }
import ../saved

pub view Toolbar() {
  <div class="tools">
    <button
      class="ghost icon"
      aria-label="Undo"
      data-tip="Undo"
      disabled={not saved.can_undo}
      on.click={saved.undo_change()}
    >
      <Icon name={icons.undo_2}/>
    </button>
    <button
      class="ghost icon"
      aria-label="Redo"
      data-tip="Redo"
      disabled={not saved.can_redo}
      on.click={saved.redo_change()}
    >
      <Icon name={icons.redo_2}/>
    </button>
  </div>
}
