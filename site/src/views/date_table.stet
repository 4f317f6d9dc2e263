import extra/data_table { column }
import ../rules/series { Series }
import ../saved
import ../viewing
import ../words/ledger
import ../words/phrases { short_date }

pub view DateTable(series: Series) {
  live columns = [
    column("date", "Date", searchable: false),
    column("outcome", "Outcome", filter: true, cell_class: "card-top"),
    column("reason", "Reason", sortable: false, cell_class: "wrap"),
  ]
  live lines = ledger.lines(series, saved.almanac, viewing.year)
  live table = data_table.table(@lines, line => "{line.date}", @columns, default_sort: "date")

  <div class="stack">
    <data_table.Toolbar table={@table}/>
    <data_table.Table
      table={@table}
      label="Dates and reasons"
      empty="This series has no dates in {viewing.year}."
    >
      view cell(line, field) {
        match field {
          "date" => <span class="date" class.unlisted={not line.is_listed}>
            {short_date(line.date.day_number(), viewing.year)}
          </span>
          "outcome" => <span class="outcome" data-outcome={line.outcome}>{line.outcome}</span>
          else => "{line.reason}"
        }
      }
    </data_table.Table>
    <data_table.Footer table={@table}/>
  </div>
}
