import ../rules/series { Series }
import ../saved
import ../words/readback

pub view ReadbackCard(series: Series) {
  <section class="readback" aria-label="Readback">
    <h2 class="eyebrow">{series.title()}</h2>
    <p class="headline" aria-live="polite">"{readback.headline(series, saved.plan)}."</p>
    <p class="small-print">
      {readback.small_print(series, saved.almanac.schedules[series.id], saved.plan)}
    </p>
  </section>
}
