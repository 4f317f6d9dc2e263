// The clauses that keep one series clear of others.
import unicode
import widgets/combobox { MultiSelect, Option }
import ../rules/clearance { TakenResponse }
import ../rules/series { Series }
import ../rules/shift { Response }
import ../saved
import ./clause { Clause, Clauses, ResponseMenu }

pub view ClearClauses(series: Series) {
  var search = ""
  live sources = saved.plan.possible_sources(series.id)
  live matches =
    @sources.filter(it => unicode.lower(it.title()).contains(unicode.lower(@search.trim())))

  fn keep_clear_of(chosen: [Option]) {
    others = chosen.map(it => it.value.to_int() else panic("an option's value is an id"))
    saved.change_series(series.id, it => it.keeps_clear.others = copy others)
  }

  fn respond(response: Response) {
    on_taken = TakenResponse.of(response) else panic("the menu offers no other")
    saved.change_series(series.id, it => it.keeps_clear.on_taken = on_taken)
  }

  if not @sources.is_empty() {
    <Clauses title="Other series">
      <Clause lead="Keep clear of">
        <div class="others">
          <MultiSelect
            aria-label="Keep clear of"
            placeholder="Choose a series"
            chosen={saved.plan.kept_clear_of(series).map(option)}
            options={@matches.map(option)}
            no_options="No other series can be chosen."
            on.search={@search = value}
            on.change={keep_clear_of(value)}
          />
        </div>
      </Clause>
      if not series.keeps_clear.others.is_empty() {
        <Clause lead="If it's taken,">
          <ResponseMenu
            label="On a taken day"
            kind={:taken_day}
            response={series.keeps_clear.on_taken.response()}
            on.pick={respond(value)}
          />
        </Clause>
      }
    </Clauses>
  }
}

fn option(series: Series) -> Option { Option { value: "{series.id}", label: series.title() } }
