import fnv
import shading { vec2 }
import ../draw/boats
import ../vetting/land
import ../vetting/vetting { Hand, drag_straight, vet }
import ./drafting { last_number }
import ./fixtures { burned_in_a_lit_night, numbers_in, parts, run_nights }
import ./routing { full_survey }
import ./surveyor { survey }
import ./terrain
import ./traffic { Traffic }
import ./verdict { targets }

test parse {
  "1"                         => 1
  "999"                       => 999
  " 005 "                     => 5
  "0000000000000000000000417" => 417
  "\u{a0}12\t"                => 12
  ""                          => none
  "0"                         => none
  "1000"                      => none
  "-3"                        => none
  "+3"                        => none
  "4.5"                       => none
  "4 5"                       => none
  "1e2"                       => none
  "abc"                       => none
  "18446744073709551617"      => none
}

test "the targets follow from the surveyor's bill" {
  (his_bill, expected) =
    each((868, [1920, 1280, 960]), (900, [1980, 1320, 990]), (901, [2000, 1333, 1000]))
  expect targets(with_targets(chart(1), his_bill)) == expected
}

test "on all 999 charts, the surveyor's railway has the best depots, and earns three stars" {
  set_time_limit(10m)  // Each run finds the surveyor's railway on many charts.
  for number in numbers_in(each(0..parts)) {
    it = chart(number)
    his = surveyors_railway(it)
    needed = bill(it, his)
    expect judge(it, his) == :solved(3) and survey(his, it.capacity)?.drawn == needed
    expect 400 <= needed <= 1400 and needed == choices[number - 1].his_bill
    expect it == with_targets(it, needed)
  }
}

test "all 999 charts have the figures and the scenery that they should" {
  set_time_limit(10m)  // Each run searches the land of many charts.
  for number in numbers_in(each(0..parts)) {
    it = chart(number)
    expect it.name == "Chart {number}" and it.lights.size == [4, 1, 2, 3][number % 4]
    expect 24 <= it.capacity <= 42 and 5 <= it.depots <= 9 and it.opening.lines.is_empty()
    expect land.has_its_scenery(it) and it.can_bear_track(it.mine)
    expect terrain.inland(it.terrain, it.mine.miles() + vec2(-3, 0.3)) > 0  // Its engine house.
    for index, light in it.lights {
      foot = light.at.miles()
      expect 1 <= light.lamp <= 9 and 2 * it.mine.distance(foot) > F32(it.capacity)
      expect terrain.inland(it.terrain, boats.anchorage(it.terrain, foot)) < -1.5
      expect it.lights[..index].all(
        other => other.name != light.name and other.at.distance(foot) >= 8
      )
    }

    for at in it.lights.map(light => light.at) + [it.mine] {
      expect 700 <= at.x <= 5700 and 900 <= at.y <= 2700
    }
  }
}

// All of a chart's figures, to the last bit.
fn describe(it: Chart) -> Text {
  lights = it.lights.map(light => "{light.name} {light.at.x} {light.at.y} {light.lamp}")
  "{it.mine.x} {it.mine.y} {it.capacity} {it.depots} {it.output} {it.par} {lights.join(" ")} "
    + describe_land(it.terrain)
}

fn describe_land(patches: [terrain.Patch]) -> Text {
  patches
    .map(it => {
      figures = [it.from.x, it.from.y, it.to.x, it.to.y, it.radius].map(x => "{x.bits()}")
      "{it.kind.name} {figures.join(" ")}"
    })
    .join(" ")
}

// Links and saved railways rest on this. If it fails, mend the code, and leave the figure alone.
test "no chart has ever changed, and no two have the same coast" {
  set_time_limit(10m)  // It draws all 999 in one run.
  all = List.filled_by(last_number, i => chart(i + 1))
  expect fnv.hash_64(all.map(describe).join("\n")) == 17402339090203916083
  expect Set.of(all.map(it => describe_land(it.terrain[..1]))).size == 999
}

// Where a hand presses on the mine or lets go of a tower, in tenths of a mile from its foot.
data Aim { east: Int, up: Int } where -7 <= east <= 7 and -7 <= up <= 35
type Tenths = Int where 1 <= it <= 80

// Each drawn set of drags is tried on a run of nine charts.
type Run = Int where 0 <= it < last_number / 9

fn Aim.miles(self) -> shading.Vec2 { vec2(F32(@east), F32(-@up)) / 10 }

test "straight drags never earn three stars, however they're aimed and in whatever order" (
  run: Run,
  drags: [(Aim, Aim, Tenths); 4],
  first: u8,
) {
  set_time_limit(10m)  // Each run surveys nine charts.
  for number in run * 9 + 1..=run * 9 + 9 {
    it = chart(number)
    var track = Railway(it)
    for index, (press, release, step) in drags[..it.lights.size] {
      foot = it.lights[(first + index) % it.lights.size].at.miles()
      hand = Hand { press: press.miles(), release: release.miles(), step: F32(step) / 10 }
      drag_straight(edit track, it, foot, hand)
    }

    expect full_survey(it, track).map(best => best.drawn > it.par) != false
  }
}

test "on all 999 charts, a plain straight drag to each light misses three stars" {
  set_time_limit(10m)  // Each run surveys many charts.
  for number in numbers_in(each(0..parts)) {
    it = chart(number)
    lines = it.lights.map(light => [it.mine, light.at].map(at => (at.miles().x, at.miles().y)))
    best = full_survey(it, laying.build(it, charts.Sketch { lines })) else continue
    expect best.drawn > it.par
  }
}

// slow/drafts.sh vets them all.
test "a few charts pass all of their vetting, and settle to their bills within twelve nights" {
  set_time_limit(10m)  // Vetting tries thousands of drags.
  number = each(1, 6, 416, 999)
  it = chart(number)
  his_bill = vet(number, choices[number - 1].attempt)
  var traffic = Traffic(it, surveyors_railway(it))
  run_nights(edit traffic, 12)
  expect burned_in_a_lit_night(edit traffic, it.lights.size) == his_bill
}
