import icons { Icon }
import ../saved
import ./office_sheet { OfficeSheet }

pub view Toolbar() {
  var is_sheet_open = false

  <div class="tools">
    <button
      class="ghost icon"
      aria-label="Undo"
      data-tip="Undo"
      disabled={not saved.can_undo}
      on.click={saved.undo_change()}
    >
      <Icon name={icons.undo_2}/>
    </button>
    <button
      class="ghost icon"
      aria-label="Redo"
      data-tip="Redo"
      disabled={not saved.can_redo}
      on.click={saved.redo_change()}
    >
      <Icon name={icons.redo_2}/>
    </button>
    <button aria-label="Days off" on.click={@is_sheet_open = true}>
      <Icon name={icons.calendar_off}/><span class="wide-only">"Days off"</span>
    </button>
  </div>
  if @is_sheet_open { <OfficeSheet on.close={@is_sheet_open = false}/> }
}
