import time
import widgets/dialog
import ../rules/days { PlanDate }
import ../rules/exception { Exception }
import ./clause { MonthMenu }
import ./fields { FormDateField }

pub table Kind | title: Str                | first_label: Str {
  skip         | "Skip a date"             | "Date"
  pause        | "Skip a stretch of days"  | "From"
  skip_month   | "Skip a month every year" | "Month to skip"
  move         | "Move a date"             | "From"
  extra        | "Add a date"              | "Date"
}

pub view ExceptionDialog(
  first_kind: Kind = :skip,
  date: PlanDate? = none,
  on.add: Exception,
  on.close,
) {
  var kind = first_kind
  var from = date
  var to = date
  var month: time.Month = 8
  var problem = ""

  fn entered() -> Exception? {
    match @kind {
      :skip => :skip(try @from)
      :pause => :pause(try @from, try @to)
      :skip_month => :skip_month(@month)
      :move => :move(try @from, try @to)
      :extra => :extra(try @from)
    }
  }

  fn submit() {
    made = entered() else return
    @problem = problem_with(made)
    if not @problem.is_empty() { return }
    on.add(made)
    on.close()
  }

  <dialog.Dialog aria-label="New exception" on.close={on.close()}>
    <form on.submit={submit()} on.input={@problem = ""}>
      <h2>"Add an exception"</h2>
      <label>
        "What happens"
        <select value={edit @kind}>
          for choice in Kind.all { <option value={choice.name}>{choice.title}</option> }
        </select>
      </label>
      <label>
        {@kind.first_label}
        if @kind == :skip_month {
          <MonthMenu label={@kind.first_label} month={@month} on.pick={@month = value}/>
        } else {
          <FormDateField required draft={edit @from} first={date}/>
        }
      </label>
      if @kind is :pause | :move {
        <label>
          "To"
          <FormDateField required autofocus={first_kind == :move} draft={edit @to} first={date}/>
        </label>
      }
      if not @problem.is_empty() { <p class="alert danger" role="alert">{@problem}</p> }
      <footer>
        <button type="button" on.click={on.close()}>"Cancel"</button>
        <button class="primary">"Add exception"</button>
      </footer>
    </form>
  </dialog.Dialog>
}

fn problem_with(exception: Exception) -> Text {
  match exception {
    :pause(first, last) if last < first => "The stretch can't end before it begins."
    :move(from, to) if from == to => "Choose a different day to move it to."
    else => ""
  }
}
