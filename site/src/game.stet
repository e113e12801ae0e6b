// The state of play, and the ways to change it.
import ./atlas
import ./charts { Chart }
import ./laying
import ./plan { Working }
import ./railway { Railway }

pub var chart_number: Size = 0
pub live chart: Chart = atlas.all[@chart_number]

pub var railway: Railway = laying.build(atlas.all[0], atlas.all[0].opening)
pub live plan: List<Working> = @railway.plan(@chart.capacity)
