// The clauses that hang one series on another.
import ../rules/calendar { Direction }
import ../rules/link { Link }
import ../rules/series { Series }
import ../saved
import ./clause { Clause, KindMenu }
import ./fields { NumberField }

pub view SourceClause(series: Series) {
  live parents = saved.plan.possible_sources(series.id)

  if not @parents.is_empty() {
    <Clause lead="Follows">
      <select
        aria-label="Follows"
        value={series.link?.parent}
        on.change={saved.change_series(series.id, it => it.hang_on(value))}
      >
        <option value="">"a pattern of its own"</option>
        <optgroup label="Another series">
          for parent in @parents { <option value="{parent.id}">{parent.title()}</option> }
        </optgroup>
      </select>
    </Clause>
  }
}

pub view LinkClauses(id: Int, link: Link) {
  <Clause lead="Count">
    <NumberField
      label="Count"
      most={99}
      counted={link.count}
      value={link.count}
      on.change={set_link(id, Link { ..link, count: value })}
    />
    <KindMenu
      label="What to count"
      kind={link.kind}
      is_plural={link.count > 1}
      on.pick={set_link(id, Link { ..link, kind: value })}
    />
  </Clause>
  <Clause lead="">
    <select
      aria-label="Before or after"
      value={link.direction}
      on.change={set_link(id, Link { ..link, direction: value })}
    >
      for direction in Direction.all {
        <option value={direction.name}>"{direction.name} each of its dates"</option>
      }
    </select>
  </Clause>
}

fn set_link(id: Int, link: Link) { saved.change_series(id, it => it.link = link) }
