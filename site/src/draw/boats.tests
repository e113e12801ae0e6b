import ../rules/atlas

test "every light's boat is well afloat" {
  for chart in atlas.all {
    for light in chart.lights {
      expect terrain.inland(chart.terrain, anchorage(chart.terrain, light.at.miles())) < -1.5
    }
  }
}
