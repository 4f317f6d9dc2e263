import widgets/dialog
import widgets/toasts
import widgets/tooltips
import ./saved
import ./undo_keys
import ./viewing
import ./views/editor { Editor }
import ./views/readback_card { ReadbackCard }
import ./views/series_list { SeriesList }
import ./views/toolbar { Toolbar }
import ./views/year_view { YearView }

view Page() {
  live color = viewing.series?.color else :green

  <div class="page ink-{@color.name}" on.mount={undo_keys.listen()}>
    <header class="bar">
      <h1><img src="/icon.svg" alt="" width="28" height="28"/>"Repeating Date Builder"</h1>
      <Toolbar/>
    </header>
    <main>
      <div class="workbench">
        <SeriesList/>
        if viewing.series is some(series) { <Editor key={series.id} series={series}/> }
      </div>
      <div class="results">
        if saved.is_unreadable {
          <p class="alert warning" role="alert">
            "Your saved plan couldn't be read, so this is the example. Export can restore a backup."
          </p>
        }
        if viewing.series is some(series) {
          <ReadbackCard series={series}/>
          <YearView series={series}/>
        } else {
          <div class="empty">
            <h2>"Nothing repeats yet"</h2>
            <p>"Add a series, such as a payday or a meeting, to see its dates here."</p>
          </div>
        }
      </div>
    </main>
    <dialog.ConfirmDialog/>
    <toasts.ToastList/>
    <tooltips.Tooltips/>
  </div>
}
