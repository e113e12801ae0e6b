// The charts, from the easiest to the hardest.
import shading { vec2 }
import ./charts { Chart, Light, Sketch }
import ./spot { Spot }
import ./terrain { Kind, Patch }

pub const all: List<Chart> = [gull_point()]

type Point = (F32, F32)

fn at(x: F32, y: F32) -> Spot { Spot.near(vec2(x, y)) }

fn patch(kind: Kind, from: Point, to: Point, radius: F32) -> Patch {
  Patch { kind, from: vec2(from.0, from.1), to: vec2(to.0, to.1), radius }
}

fn gull_point() -> Chart {
  Chart {
    name: "Gull Point",
    advice: "Seal Rock is dark, since a train would burn its whole load getting there and back. Tap the red track to place a depot.",
    mine: at(5, 17),
    lights: [
      Light { name: "Gull Point", at: at(58, 10), lamp: 4 },
      Light { name: "Seal Rock", at: at(38, 27), lamp: 6 },
    ],
    terrain: [
      patch(:water, (94, -60), (96, 20), 40),
      patch(:water, (90, 36), (40, 57), 30),
      patch(:water, (40, 70), (-20, 90), 40),
      patch(:cape, (52, 11), (58, 10), 1.9),
      patch(:cape, (35, 23), (38, 27), 1.9),
      patch(:water, (27, 5), (33, 6), 1.8),
      patch(:hills, (-4, 12), (8, 8), 4),
      patch(:hills, (9, 28), (20, 27), 2.8),
      patch(:hills, (40, 2), (46, 3), 3),
    ],
    capacity: 32,
    depots: 7,
    output: 2400,
    par: 1000,
    opening: Sketch {
      lines: [
        [(5, 17), (8, 18), (11, 18.5), (14, 18.5), (17, 18), (20, 17), (23, 15.7), (26, 14.8)],
        [(26, 14.8), (29, 14.5), (32, 14.6), (36, 15), (40, 14.8), (44, 13.6), (48, 12), (58, 10)],
        [(29, 14.5), (31, 15.6), (33, 17.6), (34.5, 20.5), (36, 24), (38, 27)],
      ],
      depots: [8, 17, 25, 33, 42],
    },
  }
}
