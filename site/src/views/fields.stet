// The fields that a person types in. Ctrl+Z has to tell unfinished typing from what has already
// counted, so each of these gives undo_keys.stet its `data-counted`. Use them in place of a bare
// `<input>` for any field that can start with a value.
import ../rules/days { PlanDate }

pub view TextField(label: Str, text: Text, on.pick: Text, ...input) {
  <input aria-label={label} value={text} data-counted={text} on.change={on.pick(value)} .../>
}

// The caller gives it `value` and `on.change` too. Only the number's own type keeps one that's out
// of range from the handler, and an input can't take a generic value.
pub view NumberField(label: Str, counted: Int, most: Int, ...input) {
  <input type="number" min="1" max="{most}" aria-label={label} data-counted={counted} .../>
}

// A date that's being typed passes through other valid dates, so it only counts at Enter or on
// leaving the field. One from the browser's picker counts at once.
pub view DateField(label: Str, date: PlanDate?, on.pick: PlanDate) {
  var draft: PlanDate? = date
  var is_typing = false

  task follow {
    restart on date

    @draft = date
  }

  fn finish() {
    @is_typing = false
    if @draft is some(entered) { on.pick(entered) } else { @draft = date }
  }

  <input
    type="date"
    aria-label={label}
    value={edit @draft}
    data-counted={date}
    on.keydown={if event.key == "Enter" { finish() } else { @is_typing = true }}
    on.pointerdown={@is_typing = false}
    on.change={if not @is_typing { finish() }}
    on.blur={if @draft != date { finish() }}
  />
}

// A date in a form, which only counts when that's sent. Ctrl+Z takes it back to `first`.
pub view FormDateField(edit draft: PlanDate?, first: PlanDate?, ...input) {
  <input type="date" value={edit @draft} data-counted={first} .../>
}
