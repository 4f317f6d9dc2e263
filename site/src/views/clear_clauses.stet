// The clauses that keep one series clear of others.
import unicode
import widgets/combobox { MultiSelect, Option }
import ../rules/clearance { TakenResponse }
import ../rules/series { Series }
import ../saved
import ./clause { Clause, Clauses }

pub view ClearClauses(series: Series) {
  var search = ""
  live sources = saved.plan.possible_sources(series.id)
  live matches =
    @sources.filter(it => unicode.lower(it.title()).contains(unicode.lower(@search.trim())))

  fn keep_clear_of(chosen: [Option]) {
    others = chosen.map(it => it.value.to_int() else panic("an option's value is an id"))
    saved.change_series(series.id, it => it.keeps_clear.others = copy others)
  }

  if not @sources.is_empty() {
    <Clauses title="Other series">
      <Clause lead="Keep clear of">
        <div class="others">
          <MultiSelect
            aria-label="Keep clear of"
            placeholder="Choose a series"
            chosen={saved.plan.kept_clear_of(series).map(option)}
            options={@matches.map(option)}
            no_options="No other series can be chosen."
            on.search={@search = value}
            on.change={keep_clear_of(value)}
          />
        </div>
      </Clause>
      if not series.keeps_clear.others.is_empty() {
        <Clause lead="If it's taken,">
          <select
            aria-label="On a taken day"
            value={series.keeps_clear.on_taken}
            on.change={saved.change_series(series.id, it => it.keeps_clear.on_taken = value)}
          >
            for choice in TakenResponse.all {
              <option value={choice.name}>{response_name(choice)}</option>
            }
          </select>
        </Clause>
      }
    </Clauses>
  }
}

fn option(series: Series) -> Option { Option { value: "{series.id}", label: series.title() } }

table response_name(response: TakenResponse) -> Str {
  :earlier => "shift to the free day before"
  :later   => "shift to the free day after"
  :nearest => "shift to the nearest free day"
  :cancel  => "cancel it"
}
