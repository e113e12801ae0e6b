// The trains. Their smoke and sparks have no state, since a train's route says where it has been.
import math { tau }
import shading { Vec2, direction, fract, random, rgb, vec2 }
import ../rules/coal { Train, ticks_per_leg }
import ../rules/terrain { Patch }
import ./figures { Figures, Finish, Glow, Puff, firelight, lamplight }
import ./rails

const boiler = Finish { paint: rgb(0.006, 0.045, 0.07) }
const wagon = Finish { paint: rgb(0.008, 0.008, 0.015) }

// A train's wake is this many legs long, and has a spark and a puff for each half of one.
const wake_legs = 4

// How far it has run, in legs and parts of one.
fn progress(train: Train) -> F32 { F32(train.legs_run) + F32(train.ticks) / ticks_per_leg }

// Where a train is when it has run some legs of its round trip.
fn place(patches: [Patch], train: Train, legs: F32) -> Vec2 {
  if legs <= F32(train.route.legs()) {
    return rails.point_on(patches, train.route, max(legs, 0), 1)
  }

  rails.point_on(patches, train.route, max(F32(train.route.round_trip()) - legs, 0), -1)
}

pub fn add(edit figures: Figures, patches: [Patch], train: Train, capacity: Int) {
  at = place(patches, train, progress(train))
  heading = (place(patches, train, progress(train) + 0.05) - at).normalize_or_zero()

  // A train blazes as it sets out full, and is down to an ember when it gets home.
  fullness = F32(train.coal) / F32(capacity)
  fire = rgb(0.5, 0.06, 0.015).mix(firelight * 1.3, fullness)
  figures.bar(at - heading * 0.95, at - heading * 0.28, 0.44, wagon)
  add_cargo(edit figures, at - heading * 0.4, heading, fullness)
  figures.taper(at, at + heading * 0.8, vec2(0.36, 0.3), boiler)
  figures.bar(at - heading * 0.2, at + heading * 0.18, 0.46, wagon)
  figures.disc(at + heading * 0.6, 0.09, Finish {})
  figures.spark(at, 0.3 + 0.12 * fullness, fire * 5)
  figures.spark(at + heading * 0.84, 0.2, lamplight * (0.6 + 2 * fullness))
  figures.glow(at, 4.5, fire * 0.9)
  figures.lights.push(Glow {
    at: at + heading * 0.7,
    reach: 3.5,
    color: lamplight * 2,
    heading,
    focus: 4,
  })

  add_wake(edit figures, patches, train, fullness)
}

// The wagon shows up to six lumps, two abreast, which catch the light of the fire.
fn add_cargo(edit figures: Figures, front: Vec2, heading: Vec2, fullness: F32) {
  for lump in 0..(fullness * 6).ceil().to_int_clamped(0, 6) {
    (row, side) = (F32(lump / 2), F32(lump % 2) - 0.5)
    at = front - heading * (row * 0.21) + heading.perpendicular() * (side * 0.19)
    figures.disc(at, 0.09, Finish { glow: firelight * (1.4 - row * 0.45) })
  }
}

fn add_wake(edit figures: Figures, patches: [Patch], train: Train, fullness: F32) {
  chuffs = progress(train) * 2
  latest = chuffs.floor().to_int_clamped(0, 1000)
  for earlier in 0..min(2 * wake_legs, latest) {
    chuff = latest - earlier
    age = (F32(earlier) + fract(chuffs)) / (2 * wake_legs)
    origin = place(patches, train, F32(chuff) / 2)
    luck = random(chuff * 31 + train.route.lane * 7 + train.route.start().x)
    drift = vec2(0.5, -1.1) * age + direction(luck * tau) * (0.6 * age)
    figures.spark(origin + drift, 0.17, firelight * ((1 - age) * (0.6 + 4 * fullness)))
    figures.puffs.push(Puff {
      at: origin + drift * 0.8,
      radius: 0.2 + age * 0.7,
      thickness: age * (1 - age) * 0.7,
    })
  }
}
