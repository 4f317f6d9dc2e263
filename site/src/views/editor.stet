// All the clauses of the chosen series.
import widgets/menus
import ../rules/series { Color, Series }
import ../saved
import ./clause { Clause, Clauses, ResponseMenu }
import ./clear_clauses { ClearClauses }
import ./exception_list { ExceptionList }
import ./fields { TextField }
import ./link_clauses { LinkClauses, SourceClause }
import ./pattern_clauses { PatternClauses }
import ./series_menus { SeriesMenu }

pub view Editor(series: Series) {
  <div class="editor">
    <Nameplate series={series}/>
    <Clauses title="Pattern">
      <SourceClause series={series}/>
      match series.link {
        some(link) => <LinkClauses id={series.id} link={link}/>
        none => <PatternClauses id={series.id} pattern={series.pattern}/>
      }
    </Clauses>
    <Clauses title="If a date falls on">
      <Clause lead="a holiday," is_wordy={true}>
        <ResponseMenu
          label="On a holiday"
          kind={:day_off}
          response={series.days_off.on_holiday}
          on.pick={saved.change_series(series.id, it => it.days_off.on_holiday = value)}
        />
      </Clause>
      <Clause lead="a weekend," is_wordy={true}>
        <ResponseMenu
          label="On a weekend"
          kind={:day_off}
          response={series.days_off.on_weekend}
          on.pick={saved.change_series(series.id, it => it.days_off.on_weekend = value)}
        />
      </Clause>
      <label>
        <input
          type="checkbox"
          checked={series.days_off.stays_in_month}
          on.change={saved.change_series(series.id, it => it.days_off.stays_in_month = checked)}
        />
        "Stay in its month"
      </label>
    </Clauses>
    <ClearClauses series={series}/>
    <Clauses title="Exceptions"><ExceptionList series={series}/></Clauses>
  </div>
}

view Nameplate(series: Series) {
  <header>
    <menus.Menu class="ghost icon" aria-label="Color" data-tip="Color">
      view label() { <span class="dot swatch"></span> }
      for color in Color.all {
        <menus.RadioItem
          checked={color == series.color}
          on.click={saved.change_series(series.id, it => it.color = color)}
        >
          <span class="dot ink-{color.name}"></span>{color.name}
        </menus.RadioItem>
      }
    </menus.Menu>
    <TextField
      id="series-name"
      label="Name"
      placeholder="Name this series"
      autocomplete="off"
      text={series.name}
      on.pick={saved.change_series(series.id, it => it.name = copy value)}
    />
    <SeriesMenu series={series}/>
  </header>
}
