// The clauses of a series that has a pattern of its own.
import ../rules/calendar { DayKind }
import ../rules/pattern { Pattern, Unit }
import ../rules/position { Position }
import ../saved
import ../words/phrases { position_name, rank_name }
import ./clause { Clause, KindMenu, MonthMenu, WeekdayToggles }
import ./fields { DateField, NumberField }
import ./removing { RemovableRows, RemoveButton }

pub view PatternClauses(id: Int, pattern: Pattern) {
  <Clause lead="Every">
    <NumberField
      label="Interval"
      most={999}
      counted={pattern.interval}
      value={pattern.interval}
      on.change={saved.change_series(id, it => it.pattern.interval = value)}
    />
    <select
      aria-label="Unit"
      value={pattern.unit}
      on.change={saved.change_series(id, it => it.pattern.unit = value)}
    >
      for unit in Unit.all {
        <option value={unit.name}>
          "{unit.name}{if pattern.interval > 1 { "s" } else { "" }}"
        </option>
      }
    </select>
  </Clause>
  if pattern.unit == :week {
    <Clause lead="on">
      <WeekdayToggles
        label="Weekdays"
        chosen={pattern.weekdays}
        on.pick={saved.change_series(id, it => it.pattern.weekdays = copy value)}
      />
    </Clause>
    if pattern.weekdays.is_empty() {
      <p class="alert warning" role="alert">"Choose at least one weekday."</p>
    }
  }
  if pattern.unit == :year {
    <Clause lead="in">
      <MonthMenu
        label="Month"
        month={pattern.month}
        on.pick={saved.change_series(id, it => it.pattern.month = value)}
      />
    </Clause>
  }
  if pattern.has_positions() { <Positions id={id} pattern={pattern}/> }
  <Bounds id={id} pattern={pattern}/>
}

view Positions(id: Int, pattern: Pattern) {
  // A day keeps its number as it's reworded, so its menus keep the focus.
  <RemovableRows items={pattern.positions} identity={it => it.number}>
    view row(i, position) {
      <Clause lead={if i == 0 { "on the" } else { "and the" }}>
        <PositionMenus
          number={i + 1}
          position={position}
          on.pick={replace_position(id, i, [value])}
        />
        if pattern.positions.size > 1 {
          <RemoveButton
            label="the {position_name(position)}"
            on.click={replace_position(id, i, [])}
          />
        }
      </Clause>
    }
  </RemovableRows>
  <Clause lead="">
    <button class="link" on.click={saved.change_series(id, it => it.pattern.add_position())}>
      "Add another day"
    </button>
  </Clause>
  if not pattern.uncertain_positions().is_empty() {
    <Clause lead="If it's missing,">
      <select
        aria-label="If a month lacks the day"
        value={pattern.when_missing}
        on.change={saved.change_series(id, it => it.pattern.when_missing = value)}
      >
        <option value="clamp">"clamp to the closest there is"</option>
        <option value="skip">"skip it that month"</option>
      </select>
    </Clause>
  }
}

fn replace_position(id: Int, at: Int, replacement: [Position]) {
  saved.change_series(id, series => {
    edit positions = series.pattern.positions
    if at < positions.size {
      positions = positions[..at] + replacement + positions[at + 1..]
    }
  })
}

// In the menu, a rank is negative if it counts from the month's end.
view PositionMenus(number: Int, position: Position, on.pick: Position) {
  live most = max(most_in_a_month(position.kind), position.nth)
  live rank: Int = if position.is_from_end { -position.nth } else { position.nth }

  <select
    aria-label="Position {number}"
    value={@rank}
    on.change={on.pick(Position { ..position, nth: value.abs(), is_from_end: value < 0 })}
  >
    for common in [1, 2, 3, 4, 5, -1, -2] { <RankOption rank={common}/> }
    if @most > 5 {
      <optgroup label="From the start">
        for nth in 6..=@most { <RankOption rank={nth}/> }
      </optgroup>
    }
    <optgroup label="From the end">
      for nth in 3..=@most { <RankOption rank={-nth}/> }
    </optgroup>
  </select>
  <KindMenu
    label="Kind of day {number}"
    kind={position.kind}
    on.pick={on.pick(Position {
      ..position,
      kind: value,
      nth: min(position.nth, most_in_a_month(value)),
    })}
  />
}

view RankOption(rank: Int) {
  <option value="{rank}">{rank_name(rank.abs(), rank < 0)}</option>
}

fn most_in_a_month(kind: DayKind) -> Int {
  if kind is :weekday(_) { 5 } else { 31 }
}

view Bounds(id: Int, pattern: Pattern) {
  <Clause lead="Starting">
    <DateField
      label="Start"
      date={pattern.start}
      on.pick={saved.change_series(id, it => it.pattern.start = value)}
    />
  </Clause>
  <Clause lead="Ending">
    <DateField
      label="End"
      date={pattern.end}
      on.pick={saved.change_series(id, it => it.pattern.end = value)}
    />
    if pattern.end is not none {
      <RemoveButton
        label="the end"
        on.click={saved.change_series(id, it => it.pattern.end = none)}
      />
    }
  </Clause>
  if pattern.end is some(end) and end < pattern.start {
    <p class="alert warning" role="alert">
      "The pattern ends before it starts, so it has no dates."
    </p>
  }
}
