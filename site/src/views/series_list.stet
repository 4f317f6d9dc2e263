// The series, each under the one that it hangs on.
import extra/tree_view
import ../rules/series { Series }
import ../saved
import ../today
import ../viewing
import ../words/phrases { short_date }
import ./series_menus { NewSeriesButton }

pub view SeriesList() {
  // Branches start out open, so it's the closed ones that are remembered.
  var closed = List<Text>()
  live ids = saved.plan.series.map(it => "{it.id}")

  <section aria-label="Series">
    <header><h2 class="eyebrow">"Series and next dates"</h2><NewSeriesButton/></header>
    if viewing.series is some(chosen) {
      <tree_view.Tree
        class="tree"
        label="Series"
        items={items_under(none)}
        selected="{chosen.id}"
        selects_branches={true}
        open={@ids.filter(id => not @closed.has(id))}
        on.open={@closed = @ids.filter(id => not value.has(id))}
        on.select={viewing.choose(value.to_int() else return)}
      >
        view text(row) {
          series = saved.plan.series.first_where(it => "{it.id}" == row.id) else return
          <span class="dot ink-{series.color.name}"></span>
          <tree_view.Label row={row}/>
        }
      </tree_view.Tree>
    }
  </section>
}

fn items_under(parent: Int?) -> List<tree_view.Item> {
  saved.plan.series.filter(it => it.link?.parent == parent).map(it => tree_view.Item {
    id: "{it.id}",
    label: it.title(),
    detail: next_date(it),
    children: items_under(it.id),
  })
}

fn next_date(series: Series) -> Text {
  next = saved.almanac.schedules[series.id].dates.first_where(day => day >= today.day)
    else return "none to come"
  if next == today.day { "today" } else { short_date(next, today.year) }
}
