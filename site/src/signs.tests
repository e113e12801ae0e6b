import ./rules/fixtures { main_line, sample_chart }
import ./rules/laying { Stroke }

test "a sign stands above its stage, or below if a branch is in the way" {
  var railway = main_line([16])
  line = railway.plan(24)[0]
  expect (beside(railway, line) - vec2(20, 8.5)).length() < 0.01
  var stroke = Stroke(railway, 20)
  stroke.follow(edit railway, sample_chart(), vec2(20, 5))
  expect (beside(railway, line) - vec2(20, 11.5)).length() < 0.01
}
