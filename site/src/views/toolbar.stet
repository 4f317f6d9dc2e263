import icons { Icon }
import ../saved
import ./files_dialog { FilesDialog }
import ./office_sheet { OfficeSheet }

pub view Toolbar() {
  var is_sheet_open = false
  var is_exporting = false

  <div class="tools">
    <button
      class="ghost icon"
      aria-label="Undo"
      data-tip="Undo"
      disabled={not saved.can_undo}
      on.click={saved.undo_change()}
    >
      <Icon name={icons.undo_2}/>
    </button>
    <button
      class="ghost icon"
      aria-label="Redo"
      data-tip="Redo"
      disabled={not saved.can_redo}
      on.click={saved.redo_change()}
    >
      <Icon name={icons.redo_2}/>
    </button>
    <button aria-label="Days off" on.click={@is_sheet_open = true}>
      <Icon name={icons.calendar_off}/><span class="wide-only">"Days off"</span>
    </button>
    <button aria-label="Export" on.click={@is_exporting = true}>
      <Icon name={icons.download}/><span class="wide-only">"Export"</span>
    </button>
  </div>
  if @is_exporting { <FilesDialog on.close={@is_exporting = false}/> }
  if @is_sheet_open { <OfficeSheet on.close={@is_sheet_open = false}/> }
}
