import ../rules/atlas
import ../rules/charts { Sketch }
import ../rules/laying
import ../rules/terrain

test "a busy stage's loops keep out of the pool that it skirts, and fan out on the other side" {
  fens = atlas.all[4]
  railway = laying.build(fens, Sketch {
    lines: [[(12, 17), (18, 17), (21, 22), (25, 20), (32, 16), (47, 9)]],
    depots: [4, 15, 22, 30, 36],
  })

  plan = railway.plan(fens.capacity)
  expect plan.any(line => line.stage.from == 4 and traffic.lanes_for(line).size == 4)
  track = pieces(fens.terrain, railway, plan)
  expect track.count(piece => terrain.inland(fens.terrain, piece.to) <= 0) == 0
  expect track.any(piece => piece.to.y > 23)
}
