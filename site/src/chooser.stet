// The dialog in which a chart is chosen.
import widgets/dialog { Dialog }
import ./cursor
import ./game
import ./pointer
import ./reckoning
import ./rules/atlas
import ./rules/numbered
import ./rules/series { ChartId }
import ./rules/verdict { star_text, stars_for }
import ./shelf

pub fn go_to_chart(id: ChartId) {
  if id != game.chart_id { game.open_chart(id) }
  reckoning.dismiss_surveyor()
  pointer.show_whole_chart()
  cursor.go_to_mine()
}

pub view Chooser(on.close) {
  fn choose(id: ChartId) {
    go_to_chart(id)
    on.close()
  }

  <Dialog aria-label="Choose a chart" on.close={on.close()}>
    <h2>"Choose a chart"</h2>
    <NumberForm on.choose={choose(value)}/>
    <div class="charts">
      for place in 0..atlas.all.size {
        <Listing id={:named(place)} on.choose={choose(value)}/>
      }
      for number in shelf.numbers {
        <Listing id={:numbered(number)} on.choose={choose(value)}/>
      }
    </div>
  </Dialog>
}

view NumberForm(on.choose: ChartId) {
  var typed = ""
  var is_refused = false

  <form
    class="chart-number"
    on.submit={
      if numbered.parse(@typed) is some(number) {
        on.choose(:numbered(number))
      } else {
        @is_refused = true
      }
    }
  >
    <label>
      "Chart number"
      <input
        inputmode="numeric"
        autocomplete="off"
        aria-invalid={@is_refused}
        value={edit @typed}
        on.input={@is_refused = false}
      />
    </label>
    <button>"Open"</button>
    if @is_refused { <p role="alert" class="unfit">{numbered.bad_number}</p> }
  </form>
}

view Listing(id: ChartId, on.choose: ChartId) {
  live chart = id.chart()

  // If the field had the focus first, a phone's keyboard would cover the list.
  <button
    aria-label={@chart.name}
    aria-current={id == game.chart_id}
    autofocus={id == :named(0)}
    on.click={on.choose(id)}
  >
    <span>
      {@chart.name}
      <small>"{@chart.lights.size.with_noun("light", "lights")}, {@chart.depots} depots"</small>
    </span>
    if shelf.logbook_of(id).best(@chart) is some(best) {
      <span class="best">"{star_text(stars_for(@chart, best))} {best.with_commas()}"</span>
    }
  </button>
}
