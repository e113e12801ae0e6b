// The dialog in which a chart is chosen.
import widgets/dialog { Dialog }
import ./cursor
import ./game
import ./pointer
import ./reckoning
import ./rules/atlas
import ./rules/verdict { star_text, stars_for }

pub fn go_to_chart(number: Size) {
  if number != game.chart_number { game.open_chart(number) }
  reckoning.dismiss_surveyor()
  pointer.show_whole_chart()
  cursor.go_to_mine()
}

pub view Chooser(on.close) {
  <Dialog aria-label="Choose a chart" on.close={on.close()}>
    <h2>"Choose a chart"</h2>
    <div class="charts">
      for number, chart in atlas.all key number {
        <button
          aria-label={chart.name}
          aria-current={number == game.chart_number}
          on.click={
            go_to_chart(number)
            on.close()
          }
        >
          <span>
            {chart.name}
            <small>"{chart.lights.size.with_noun("light", "lights")}, {chart.depots} depots"</small>
          </span>
          if game.logbook.best(chart) is some(best) {
            <span class="best">"{star_text(stars_for(chart, best))} {best.with_commas()}"</span>
          }
        </button>
      }
    </div>
  </Dialog>
}
