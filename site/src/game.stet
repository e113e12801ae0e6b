// The state of play, and the ways to change it.
import ./atlas
import ./charts { Chart }
import ./laying
import ./plan { Working }
import ./railway { Railway }
import ./traffic { Traffic, ticks_per_night }

// A railway that's already built has been running this long when its chart is opened.
const nights_before_play = 6

pub var chart_number: Size = 0
pub live chart: Chart = atlas.all[@chart_number]

pub var railway: Railway = laying.build(atlas.all[0], atlas.all[0].opening)
pub live plan: List<Working> = @railway.plan(@chart.capacity)
pub var traffic: Traffic = settled_traffic(atlas.all[0], @railway)

fn settled_traffic(on_chart: Chart, line: Railway) -> Traffic {
  var settled = Traffic(on_chart, line)
  for _ in 0..nights_before_play * ticks_per_night { settled.tick() }
  settled
}

pub fn tick() { @traffic.tick() }
