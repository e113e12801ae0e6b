// Draws drags that wander round the lights of the real charts, and watches what they keep.
import shading { vec2 }
import ./atlas
import ./charts { Chart, Sketch, tower_height }
import ./fixtures { good_track, main_line, sample_chart, smoothly }
import ./hand { Drag }
import ./terrain { distance_to_line }

type ChartNumber = Size where it < atlas.all.size

// In sixteenths of a mile.
data Offset { east: i8, south: i8 }

fn Offset.miles(self) -> Vec2 { vec2(F32(@east), F32(@south)) / 16 }

// Where the hand goes next. The first three are measured from the light that it last made for.
type Leg = beside(Offset) | far_off(Offset) | back(posts: u8, Offset) | light(u8, Offset)
type Legs = List<Leg> where it.size <= 8

// How far the pointer or the cursor moves between two events.
table Pace | miles: F32 {
  slow     | 0.3
  smooth   | 0.9
  jerky    | 100
  by_key   | 0.5
}

// The track from a post back to the mine, every tenth of a mile or less, and how far back that is.
fn way_back(railway: Railway, from: Size) -> List<(Vec2, F32)> {
  var corners: List<Vec2> = [railway.posts[from].at.miles()], post = from
  while post != mine {
    post = railway.posts[post].parent
    corners.push(railway.posts[post].at.miles())
  }

  var way: List<(Vec2, F32)> = [(corners[0], 0)]
  for point in smoothly(corners, longest_step: 0.1) {
    (last, miles) = way[way.size - 1]
    way.push((point, miles + (point - last).length()))
  }

  way
}

// Whether the pointer ever went from a light to four miles back, and stayed within a mile of the
// track. Cutting a corner may halve the distance that it has to go.
fn has_retraced(trail: [Vec2], way: [(Vec2, F32)]) -> Bool {
  foot = way[0].0
  var travelled: F32? = none, last = foot
  for point in smoothly(trail, longest_step: 0.1) {
    beside = way.filter(((at, _)) => (at - point).length() < 1.1)
    is_at_light = distance_to_line(point, foot, foot - vec2(0, tower_height)) < 1.9
    travelled = match travelled {
      _ if beside.is_empty() => none
      some(miles) => miles + (point - last).length()
      none => if is_at_light { 0 } else { none }
    }

    if (travelled else 0) >= 2 and beside.any(((_, miles)) => miles > 3.9) { return true }
    last = point
  }

  false
}

type Hand { chart: Chart, pace: Pace, before: Railway, drag: Drag, trail: List<Vec2>, light: Size }

// It takes hold of good track that stops some way short of a light, and reaches no other.
fn Hand.new(number: Size, light: Size, miles_short: Int, pace: Pace) -> Hand {
  chart = atlas.all[number]
  var railway = laying.build(chart, Sketch { lines: good_track(number) })
  var first = railway.post_at(chart.lights[light].at) else panic("good track reaches every light")
  for _ in 0..miles_short { first = railway.posts[first].parent }
  start = railway.posts[railway.posts[first].parent].at.miles()
  railway.lift(chart, first)
  for other in chart.lights {
    if railway.post_at(other.at) is some(post) { railway.lift(chart, post) }
  }

  drag = Drag(railway, railway.nearest_post(start), start)
  Hand { chart, pace, before: railway, drag, trail: [start], light }
}

fn Hand.foot(self) -> Vec2 { @chart.lights[@light].at.miles() }

fn Hand.move_to(edit self, corner: Vec2) {
  for point in smoothly([@trail[@trail.size - 1], corner], longest_step: @pace.miles) {
    earlier = copy @drag.draft
    if @pace == :by_key {
      @drag.stretch_to(@before, @chart, point)
    } else {
      @drag.follow(@chart, point)
    }

    @trail.push(point)
    for number, post in earlier.posts {
      if post.lamp > 0 and @drag.draft.post_at(post.at) is none {
        expect has_retraced(@trail, way_back(earlier, number))
      }
    }
  }
}

fn Hand.go(edit self, leg: Leg) {
  match leg {
    :beside(offset) => @move_to(@foot() + offset.miles() / 2)
    :far_off(offset) => @move_to(@foot() + offset.miles() * 2)
    :back(posts, offset) => {
      var post = @drag.draft.nearest_post(@foot())
      for _ in 0..posts % 8 { post = @drag.draft.posts[post].parent }
      @move_to(@drag.draft.posts[post].at.miles() + offset.miles() / 4)
    }
    :light(number, offset) => {
      @light = number % @chart.lights.size
      @move_to(@foot() + offset.miles() / 4)
    }
  }
}

test "a drag loses a light only if the pointer goes back over the track to it" (
  number: ChartNumber,
  light: u8,
  miles_short: u8,
  pace: Pace,
  aim: Offset,
  legs: Legs,
) {
  set_time_limit(2m)  // The model retraces the whole trail at each loss.
  var hand = Hand(number, light % atlas.all[number].lights.size, miles_short % 12, pace)
  hand.move_to(hand.foot() + aim.miles() / 4)
  for leg in legs { hand.go(leg) }
}

fn expect_to_give_up(take start: Hand, overshoot: Vec2, wobble: Vec2) {
  var hand = start
  at = hand.chart.lights[hand.light].at
  hand.move_to(hand.foot())
  first_reached_at = hand.drag.draft.post_at(at) else return  // Water was in the way.
  hand.move_to(hand.foot() + overshoot)

  // An overshoot that runs back over the track gives the light up. The track that reaches it again
  // may lie on top of itself, where there's no telling which part the pointer is on.
  may_be_doubled = hand.drag.draft.post_at(at) != first_reached_at
  hand.move_to(hand.foot())
  line = copy hand.drag.draft
  if lights_on(line) > 1 { return }  // It overshot to another light, which would have to go first.
  var post = line.post_at(at) else return, miles = 0
  while hand.drag.draft.post_at(at) is not none {
    expect post != mine and (miles < 7 or may_be_doubled)
    post = line.posts[post].parent
    miles += 1
    hand.move_to(line.posts[post].at.miles() + if miles % 2 == 0 { wobble } else { -wobble })
  }
}

test "going back over the track always gives a light up, even with an unsteady hand" (
  number: ChartNumber,
  light: u8,
  miles_short: u8,
  pace: Pace,
  overshoot: Offset,
  wobble: Offset,
) {
  set_time_limit(2m)  // The model retraces the whole trail at each loss.
  hand = Hand(number, light % atlas.all[number].lights.size, miles_short % 12, pace)
  expect_to_give_up(hand, overshoot.miles(), wobble.miles() / 16)
}

test "a light is given up over track that zigzags on top of itself" {
  expect_to_give_up(Hand(3, 2, 0, :slow), vec2(-3.25, -2.375), Vec2.zero())

  // The pointer needn't follow the zigzag.
  expect lights_on(drawn_from(22, [(19.5, 10.3), (24, 10), (14, 10)], each(Pace.all))) == 0
}

// On the sample chart, the mine is at (0, 10), and the lights are at (24, 10) and (12, 15).
fn drawn_from(post: Size, corners: [(F32, F32)], pace: Pace) -> Railway {
  var before = main_line([])
  before.lift(sample_chart(), post + 1)
  start = before.posts[post].at.miles()
  drag = Drag(before, post, start)
  var hand = Hand { chart: sample_chart(), pace, before, drag, trail: [start], light: 0 }
  for (x, y) in corners { hand.move_to(vec2(x, y)) }
  hand.drag.draft
}

fn lights_on(railway: Railway) -> Int { railway.posts.count(post => post.lamp > 0) }

test "a light goes at four miles back, and until then the track ends at it" {
  (pace, from) = (each(Pace.all), each(0, 22))
  expect drawn_from(from, [(24, 10), (20.2, 10)], pace) == main_line([])
  expect lights_on(drawn_from(from, [(24, 10), (20, 10)], pace)) == 0
}

test "the pointer may stray by a mile, and no more" {
  pace = each(Pace.all)
  expect lights_on(drawn_from(0, [(24, 10), (24, 10.9), (19, 10.9)], pace)) == 0
  expect lights_on(drawn_from(0, [(24, 10), (24, 11.1), (19, 11.1)], pace)) == 1

  // Coming back to the track isn't enough, since the retracing has to start at the light.
  expect lights_on(drawn_from(0, [(24, 10), (22, 12), (21, 10), (10, 10)], pace)) == 1
}

test "a pointer that only brushes the top of a tower hasn't gone back four miles" {
  expect lights_on(drawn_from(12, [(12, 10.7), (12.4, 10.7), (12.4, 9), (16, 9)], each(Pace.all)))
    == 1
}

test "lights are given up one at a time, from the last" {
  pace = each(Pace.all)
  expect lights_on(drawn_from(0, [(12, 15), (24, 10), (12, 15)], pace)) == 1
  expect lights_on(drawn_from(0, [(12, 15), (24, 10), (12, 15), (6, 12.5)], pace)) == 0
  expect lights_on(drawn_from(0, [(12, 15), (24, 10), (20, 18), (12, 15), (6, 12.5)], pace)) == 2
}

test "track that runs right over a light keeps it too" {
  expect lights_on(drawn_from(0, [(30, 10), (20, 16)], :jerky)) == 1
}
