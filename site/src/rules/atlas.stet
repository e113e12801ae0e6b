// The charts, from the easiest to the hardest.
import shading { vec2 }
import ./charts { Chart, Light, Sketch }
import ./spot { Spot }
import ./terrain { Kind, Patch }

pub const all: List<Chart> = [
  gull_point(), long_mere(), hogback(), three_sisters(), the_fens(), crown_island(), worlds_end(),
]

type Point = (F32, F32)

fn at(x: F32, y: F32) -> Spot { Spot.near(vec2(x, y)) }

fn patch(kind: Kind, from: Point, to: Point, radius: F32) -> Patch {
  Patch { kind, from: vec2(from.0, from.1), to: vec2(to.0, to.1), radius }
}

fn gull_point() -> Chart {
  Chart {
    name: "Gull Point",
    advice: "Seal Rock is dark, since a train would burn its whole load getting there and back. Tap the red track to place a depot.",
    mine: at(5, 17),
    lights: [
      Light { name: "Gull Point", at: at(58, 10), lamp: 4 },
      Light { name: "Seal Rock", at: at(38, 27), lamp: 6 },
    ],
    terrain: [
      patch(:water, (94, -60), (96, 20), 40),
      patch(:water, (90, 36), (40, 57), 30),
      patch(:water, (40, 70), (-20, 90), 40),
      patch(:cape, (52, 11), (58, 10), 1.9),
      patch(:cape, (35, 23), (38, 27), 1.9),
      patch(:water, (27, 5), (33, 6), 1.8),
      patch(:hills, (-4, 12), (8, 8), 4),
      patch(:hills, (9, 28), (20, 27), 2.8),
      patch(:hills, (40, 2), (46, 3), 3),
    ],
    capacity: 32,
    depots: 7,
    output: 2600,
    par: 1280,
    opening: Sketch {
      lines: [
        [(5, 17), (8, 18), (11, 18.5), (14, 18.5), (17, 18), (20, 17), (23, 15.7), (26, 14.8)],
        [(26, 14.8), (29, 14.5), (32, 14.6), (36, 15), (40, 14.8), (44, 13.6), (48, 12), (58, 10)],
        [(29, 14.5), (31, 15.6), (33, 17.6), (34.5, 20.5), (36, 24), (38, 27)],
      ],
      depots: [8, 17, 25, 33, 42],
    },
  }
}

fn long_mere() -> Chart {
  Chart {
    name: "The Long Mere",
    advice: "Drag from the mine to draw track to the light, round one end of the mere. Then tap it to place depots.",
    mine: at(7, 22),
    lights: [Light { name: "Tern Head", at: at(55, 9), lamp: 5 }],
    terrain: [
      patch(:water, (40, -38), (94, 8), 28),
      patch(:water, (96, 10), (102, 70), 40),
      patch(:cape, (52, 11), (55, 9), 2),
      patch(:water, (25, 10), (32, 20), 2.8),
      patch(:water, (32, 20), (37, 22), 1.8),
      patch(:hills, (-3, 27), (8, 29), 3.5),
      patch(:hills, (8, 7), (15, 5), 3),
      patch(:hills, (46, 29), (53, 27), 2.6),
    ],
    capacity: 36,
    depots: 5,
    output: 1410,
    par: 720,
  }
}

fn hogback() -> Chart {
  Chart {
    name: "Hogback",
    advice: "A mile in the hills burns two lumps. Each ridge can be climbed or gone round, and only the sum knows which is better.",
    mine: at(7, 12),
    lights: [Light { name: "Far Ness", at: at(56, 17), lamp: 5 }],
    terrain: [
      patch(:water, (92, -50), (93, 80), 39),
      patch(:cape, (51, 17), (56, 17), 2),
      patch(:hills, (22, -12), (24, 14), 4.4),
      patch(:hills, (23, 28), (18, 44), 3.6),
      patch(:hills, (39, 8), (42, 18), 2),
      patch(:hills, (42, 18), (39, 42), 2.4),
      patch(:water, (8, 25), (12, 27), 2),
      patch(:water, (34, -1), (38, -2), 2),
    ],
    capacity: 36,
    depots: 5,
    output: 1500,
    par: 750,
  }
}

fn three_sisters() -> Chart {
  Chart {
    name: "Three Sisters",
    advice: "Drag from any track to start a branch. Three lights can share one trunk, if it forks in the right place.",
    mine: at(6, 16),
    lights: [
      Light { name: "Faith", at: at(46, 5), lamp: 3 },
      Light { name: "Hope", at: at(55, 16), lamp: 4 },
      Light { name: "Charity", at: at(45, 27), lamp: 7 },
    ],
    terrain: [
      patch(:water, (20, -34), (70, -18), 28),
      patch(:water, (92, -10), (92, 50), 42),
      patch(:water, (70, 49), (10, 66), 28),
      patch(:cape, (42, 8), (46, 5), 2),
      patch(:cape, (47, 16), (55, 16), 2),
      patch(:cape, (41, 23), (45, 27), 2),
      patch(:hills, (22, 13), (24, 16), 2.6),
      patch(:hills, (-4, 8), (5, 6), 3.5),
      patch(:water, (14, 27), (20, 26), 2),
    ],
    capacity: 36,
    depots: 7,
    output: 1850,
    par: 950,
  }
}

fn the_fens() -> Chart {
  Chart {
    name: "The Fens",
    advice: "Only small engines can cross this soft ground, so the stages must be short. Thread a way between the pools.",
    mine: at(12, 17),
    lights: [
      Light { name: "Bittern", at: at(47, 9), lamp: 2 },
      Light { name: "Heron", at: at(46, 25), lamp: 3 },
    ],
    terrain: [
      patch(:water, (84, -50), (88, 16), 38),
      patch(:water, (88, 16), (80, 80), 38),
      patch(:cape, (44, 10), (47, 9), 2.2),
      patch(:cape, (43, 24), (46, 25), 2),
      patch(:water, (21, 14), (22, 19), 1.7),
      patch(:water, (28, 9), (33, 11), 1.8),
      patch(:water, (29, 21), (31, 27), 1.8),
      patch(:water, (37, 17), (50, 17), 1.9),
      patch(:water, (14, 6), (20, 5), 2.2),
      patch(:water, (15, 28), (22, 27), 2),
      patch(:water, (35, 2), (39, 3), 1.6),
      patch(:water, (2, 12), (3, 23), 2.4),
      patch(:water, (36, 32), (39, 31), 1.3),
    ],
    capacity: 24,
    depots: 9,
    output: 1900,
    par: 1000,
  }
}

fn crown_island() -> Chart {
  Chart {
    name: "Crown Island",
    advice: "Five lights, and few depots to go round. A lighthouse has a bunker too, so track can run on from one to the next.",
    mine: at(25, 17),
    lights: [
      Light { name: "West Maiden", at: at(4, 13), lamp: 6 },
      Light { name: "North Star", at: at(39, 5), lamp: 8 },
      Light { name: "The Needle", at: at(59, 12), lamp: 4 },
      Light { name: "Old Tom", at: at(52, 27), lamp: 5 },
      Light { name: "Puffin", at: at(11, 28), lamp: 7 },
    ],
    terrain: [
      patch(:water, (-40, -36), (100, -36), 42),
      patch(:water, (-40, 69), (100, 69), 42),
      patch(:water, (-33, -40), (-33, 70), 42),
      patch(:water, (96, -40), (96, 70), 42),
      patch(:cape, (10, 15), (4, 13), 2),
      patch(:cape, (37, 8), (39, 5), 2),
      patch(:cape, (52, 14), (59, 12), 2),
      patch(:cape, (48, 24), (52, 27), 2),
      patch(:cape, (15, 24), (11, 28), 2),
      patch(:water, (8, 4), (15, 7), 3.5),
      patch(:water, (31, 30), (33, 24), 3),
      patch(:water, (51, 4), (48, 8), 3),
      patch(:hills, (33, 14), (40, 17), 2.6),
      patch(:hills, (19, 11), (23, 11), 1.8),
    ],
    capacity: 28,
    depots: 7,
    output: 1600,
    par: 850,
  }
}

fn worlds_end() -> Chart {
  Chart {
    name: "World's End",
    advice: "The last light is in plain sight of the mine, and over sixty miles from it by land.",
    mine: at(6, 27),
    lights: [
      Light { name: "Halfway", at: at(53, 16), lamp: 9 },
      Light { name: "The Last Light", at: at(24, 8), lamp: 1 },
    ],
    terrain: [
      patch(:water, (-60, -14), (-12, -14), 32),
      patch(:water, (-20, -37), (90, -37), 40),
      patch(:water, (96, -30), (100, 70), 41),
      patch(:water, (0, 17), (39, 17), 4.2),
      patch(:water, (8, 6), (36, 9), 7),
      patch(:cape, (47, 9), (35, 6.5), 2.2),
      patch(:cape, (35, 6.5), (24, 8), 1.9),
      patch(:hills, (27, 26), (30, 38), 2.4),
      patch(:hills, (-6, 33), (6, 34), 3),
      patch(:hills, (48, 27), (54, 29), 3),
    ],
    capacity: 42,
    depots: 8,
    output: 2250,
    par: 1050,
  }
}
