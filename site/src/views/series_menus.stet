// Adding, copying and deleting series.
import icons { Icon }
import time { Date }
import widgets/dialog
import widgets/menus
import widgets/toasts
import ../rules/link { Link }
import ../rules/pattern { Pattern }
import ../rules/series { Series }
import ../saved
import ../viewing
import ../words/readback { titles }

pub view NewSeriesButton() {
  <button class="small primary" on.click={add(blank("New series"))}>
    <Icon name={icons.plus}/>"Add a series"
  </button>
}

pub view SeriesMenu(series: Series) {
  <menus.Menu class="ghost icon" aria-label="More" data-tip="More">
    view label() { <Icon name={icons.ellipsis}/> }
    <menus.MenuItem
      on.click={add(Series {
        ..blank("{series.title()} reminder"),
        link: Link { parent: series.id },
      })}
    >
      "Hang a new series on this"
    </menus.MenuItem>
    <menus.MenuItem on.click={add(Series { ..series, name: "{series.title()} copy" })}>
      "Duplicate"
    </menus.MenuItem>
    <menus.MenuItem class="danger" on.click={delete(series)}>"Delete"</menus.MenuItem>
  </menus.Menu>
}

// It starts with the year in view, so that its dates show at once.
fn blank(name: Str) -> Series {
  Series { id: 0, name, pattern: Pattern { start: Date { year: viewing.year, month: 1, day: 1 } } }
}

fn add(series: Series) {
  saved.change(plan => plan.add(series))
  viewing.choose(saved.plan.series.last()?.id else return)
  Window.focus("series-name")
}

action delete(series: Series) {
  skip if running

  followers = saved.plan.followers(series.id)
  going = [series] + followers
  keepers = saved.plan.keepers(going)
  if not followers.is_empty() or not keepers.is_empty() {
    if not await dialog.confirm(
      "Delete {series.title()}?",
      consequences(going, keepers),
      accept: if followers.is_empty() { "Delete it" } else { "Delete them" },
      is_destructive: true,
    ) {
      return
    }
  }

  if saved.change(plan => plan.remove(going, keepers: keepers)) {
    toasts.show("{series.title()} is deleted. Undo brings it back.")
  } else {
    toasts.show("Another tab has changed these series, so nothing is deleted.", kind: :error)
  }
}

// The first of `going` is the series that was chosen.
fn consequences(going: [Series], keepers: [Series]) -> Text {
  var sentences = List<Text>()
  if going.size > 1 {
    sentences.push("That also deletes what hangs on it: {titles(going[1..])}.")
  }

  for keeper in keepers {
    lost = saved.plan.kept_clear_of(keeper).filter(it => going.has(it))
    sentences.push("{keeper.title()} stays, and stops keeping clear of {titles(lost)}.")
  }

  sentences.join(" ")
}
