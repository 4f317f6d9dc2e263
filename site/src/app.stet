import widgets/tooltips
import ./viewing
import ./views/editor { Editor }
import ./views/readback_card { ReadbackCard }
import ./views/series_list { SeriesList }
import ./views/year_view { YearView }

view Page() {
  live color = viewing.series?.color else :green

  <div class="page ink-{@color.name}">
    <header class="bar">
      <h1><img src="/icon.svg" alt="" width="28" height="28"/>"Repeating Date Builder"</h1>
    </header>
    <main>
      <div class="workbench">
        <SeriesList/>
        if viewing.series is some(series) { <Editor key={series.id} series={series}/> }
      </div>
      <div class="results">
        if viewing.series is some(series) {
          <ReadbackCard series={series}/>
          <YearView series={series}/>
        }
      </div>
    </main>
    <tooltips.Tooltips/>
  </div>
}
