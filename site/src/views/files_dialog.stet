// Taking the dates elsewhere, and keeping a copy of the plan.
import browser
import icons { Icon }
import json
import uploads
import widgets/dialog
import widgets/toasts
import ../rules/older_plans { read_plan }
import ../saved
import ../viewing
import ../words/downloads

pub view FilesDialog(on.close) {
  <dialog.Dialog aria-label="Export and backup" on.close={on.close()}>
    <div class="stack">
      <header class="row">
        <h2>"Export and backup"</h2>
        <button class="ghost icon end" aria-label="Close" on.click={on.close()}>
          <Icon name={icons.x}/>
        </button>
      </header>
      <Downloads/>
      <Backup on.restore={on.close()}/>
    </div>
  </dialog.Dialog>
}

view Downloads() {
  var only: Int? = none
  live chosen = saved.plan.series.filter(it => @only is none or @only == it.id)

  <h3 class="eyebrow">"The dates of {viewing.year}"</h3>
  <select aria-label="Series to export" value={edit @only}>
    <option value="">"All series"</option>
    for series in saved.plan.series { <option value="{series.id}">{series.title()}</option> }
  </select>
  <div class="row">
    <button
      disabled={@chosen.is_empty()}
      on.click={download(
        downloads.icalendar(@chosen, saved.almanac, viewing.year, Clock.now()),
        "ics",
      )}
    >
      <Icon name={icons.calendar_plus}/>"For a calendar (.ics)"
    </button>
    <button
      disabled={@chosen.is_empty()}
      on.click={download(downloads.spreadsheet(@chosen, saved.almanac, viewing.year), "csv")}
    >
      <Icon name={icons.sheet}/>"For a spreadsheet (.csv)"
    </button>
  </div>
}

fn download(text: Str, extension: Str) {
  Files.download(File([text], "dates-{viewing.year}.{extension}"))
}

view Backup(on.restore) {
  action restore(file: File) {
    queue if running

    text = await Files.read_text(file)
    if text is some(contents) and read_plan(contents) is some(plan) {
      saved.change(it => it = copy plan)
      toasts.show("The backup has replaced your plan. Undo brings that back.", kind: :success)
      await on.restore()
    } else {
      toasts.show("That file isn't a backup from this page, so nothing has changed.", kind: :error)
    }
  }

  <h3 class="eyebrow">"Your plan"</h3>
  <p>"It's kept only in this browser. A backup has every series and every day off."</p>
  <div class="row">
    <button on.click={Files.download(File([json.encode(saved.plan)], "repeating-dates.json"))}>
      <Icon name={icons.download}/>"Save a backup"
    </button>
    <uploads.FileButton
      accept=".json"
      multiple={false}
      on.files={for file in value { restore(file) }}
    >
      <Icon name={icons.upload}/>"Restore a backup"
    </uploads.FileButton>
  </div>
}
