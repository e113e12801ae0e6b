// The panel that sets out the whole sum, and offers the surveyor's opinion of it.
import fields
import extra/data_table { Column, column }
import widgets/dialog
import ./game
import ./rules/plan { Working }
import ./rules/railway { mine }
import ./rules/surveyor { Survey }

pub var is_open = false
var wants_survey = false

live reaches_every_light =
  game.chart.lights.all(light => game.railway.post_at(light.at) is not none)

// A survey takes a moment, so it's of the finished railway and not of each step of a drag.
live survey: Survey? = if @is_open and @wants_survey and @reaches_every_light {
  surveyor.survey(game.railway, game.chart.capacity)
} else {
  none
}

pub live rings: List<Size> = @survey?.depots else []

// The survey's depots are ringed on the plain, so there's one only while he gives its figure.
tested claim if @survey is some(ringed) {
  @is_open and @wants_survey and opinion().contains("need {ringed.drawn.with_commas()} a night")
}

pub fn toggle() { @is_open = not @is_open }
pub fn dismiss_surveyor() { @wants_survey = false }

// Depots are lettered in the order that their track was laid.
pub fn name_of(post: Size) -> Text {
  if post == mine { return "Mine" }
  at = game.shown.posts[post].at
  if game.chart.lights.first_where(it => it.at == at) is some(light) { return light.name }
  "{Char(u8(Int('A') + game.shown.posts[..post].count(it => it.has_depot)))}"
}

pub data Row {
  stage: Text,
  round_trip: Text,
  wanted: Text,
  payload: Text,
  shuttles: Text,
  fuel: Text,
  drawn: Text,
}

pub Row is fields.Fields

fn row_for(line: Working) -> Row {
  Row {
    stage: "{name_of(line.stage.from)} → {name_of(line.stage.to)}",
    round_trip: line.stage.round_trip().with_commas(),
    wanted: line.wanted.with_commas(),
    payload: "{line.payload}",
    shuttles: if_possible(line, line.shuttles),
    fuel: if_possible(line, line.drawn - line.wanted),
    drawn: if_possible(line, line.drawn),
  }
}

fn if_possible(line: Working, figure: Int) -> Text {
  if line.is_impossible() { "—" } else { figure.with_commas() }
}

fn figures(field: Str, label: Str) -> Column {
  column(field, label, sortable: false, numeric: true)
}

pub view Reckoning() {
  live columns = [
    column("stage", "Stage", sortable: false),
    figures("round_trip", "Round trip"),
    figures("wanted", "Wants"),
    figures("payload", "Leaves"),
    figures("shuttles", "Trains"),
    figures("fuel", "Fuel"),
    figures("drawn", "Draws"),
  ]
  live rows = game.plan.map(line => row_for(line))
  live sum = data_table.table(@rows, row => row.stage, @columns)

  <aside class="reckoning">
    <h2>"The sum, from the lights back"</h2>
    <p>
      "A full train leaves what it holds, less the lumps that it burns on the round trip. "
      "Divide what a stage wants by that, and round up. "
      "Add those trains' fuel, and the stage before has to bring all of it."
    </p>
    <data_table.Table
      table={@sum}
      label="Stages"
      empty="No track reaches a depot or a light yet."
      cards={false}
    />
    <label>
      <input type="checkbox" role="switch" checked={edit @wants_survey}/>"Ask the surveyor"
    </label>
    if @wants_survey { <p class="opinion">{opinion()}</p> }
    if game.chart_id is :numbered(_) {
      <button on.click={give_up()}>"Lay the surveyor's railway"</button>
    }
  </aside>
}

action give_up() {
  skip if running

  is_agreed = game.bill_to_beat is not none
    or await dialog.confirm(
      "After this, only beating the surveyor counts for your best here.",
      accept: "Lay it",
      decline: "Keep trying",
      is_destructive: true,
    )

  if is_agreed { game.lay_surveyors_railway() }
}

fn opinion() -> Text {
  if not @reaches_every_light { return "Take the track to every light first." }
  best = @survey else return "There aren't enough depots for track this long."
  figure =
    "With depots on the blue rings, this track would need {best.drawn.with_commas()} a night."
  if best.drawn <= game.chart.par {
    figure
  } else {
    figure + " Three stars will take a better line."
  }
}
