// How the player stands: what to do next, what the night costs, and where every lump has gone.
import ./bookmark
import ./chooser { go_to_chart }
import ./game
import ./rules/numbered
import ./rules/verdict { star_text }

pub view Heading() {
  <div class="heading">
    <h1>"Coal to Carry Coal"</h1>
    <h2>{game.chart.name}</h2>
    <div class="notices">
      if bookmark.has_bad_link { <p role="alert" class="unfit">{numbered.bad_number}</p> }
      if game.has_unfit_save {
        <p role="alert" class="unfit">"Your saved railway no longer fits this chart."</p>
      }
      <p role="status" class="advice">{advice()}</p>
    </div>
    <div class="offers">
      if game.verdict is :solved(_) and game.chart_id.next() is some(next) {
        <button class="small primary" on.click={go_to_chart(next)}>"Next chart"</button>
      }
      if game.bill_to_restore is some(best) {
        <button class="small restore" on.click={game.restore_best()}>
          "Restore my best " <b>{best.with_commas()}</b>
        </button>
      }
    </div>
  </div>
}

fn advice() -> Text {
  if game.is_untouched { return game.chart.advice }
  if game.verdict is :solved(_) and game.bill_to_beat is some(his) and game.bill >= his {
    return "You've seen the surveyor's railway. Only less than {his.with_commas()} counts."
  }

  match game.verdict {
    :unreached(light) => "No track reaches {light}. Drag to it from the mine, or from any track."
    :cut_off(light) => "{light} is cut off. Shorten the red stage with a depot."
    :overdrawn => "The mine raises only {game.chart.output.with_commas()} a night, so a light will gutter. Add or slide depots, or find a shorter way."
    :solved(3) => "Every light is provided for, and hardly a lump is wasted."
    :solved(_) =>
      "Every light is provided for. Now slide the depots about, and see how little will do."
  }
}

pub view Bill() {
  <section class="bill" aria-label="The night's coal">
    <p class="needed" class.overdrawn={game.bill > game.chart.output}>
      <b>{game.bill.with_commas()}</b>" lumps a night"
    </p>
    <ul class="targets">
      for stars in 1..=3 {
        <li class.earned={game.verdict is :solved(earned) and earned >= stars}>
          "{star_text(stars)} {verdict.targets(game.chart)[stars - 1].with_commas()}"
        </li>
      }
    </ul>
    <p class="stock">
      "Trains hold {game.chart.capacity} · "
      <span>"{game.shown.spare_depots().with_noun("depot", "depots")} to spare"</span>
    </p>
  </section>
}

pub view Ledger() {
  live tally = game.traffic.coal.tally()

  <p class="ledger">
    <b>{@tally.mined.with_commas()}</b>" mined = "
    <b>{@tally.stored.with_commas()}</b>" stored + "
    <b>{@tally.carried.with_commas()}</b>" carried + "
    <b>{@tally.burned.with_commas()}</b>" burned"
  </p>
}
