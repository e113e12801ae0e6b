// Draws drags that wander round the lights of the real charts, and watches what they keep.
import shading { Vec2, vec2 }
import ./atlas
import ./charts { Chart, Sketch, tower_height }
import ./fixtures { good_track, smoothly }
import ./hand { Drag }
import ./laying
import ./railway { Railway, mine }
import ./terrain { distance_to_line }

type ChartNumber = Size where it < atlas.all.size

// In sixteenths of a mile.
data Offset { east: i8, south: i8 }

fn Offset.miles(self) -> Vec2 { vec2(F32(@east), F32(@south)) / 16 }

// Where the hand goes next. The first three are measured from the light that it last made for.
type Leg = beside(Offset) | far_off(Offset) | back(posts: u8, Offset) | light(u8, Offset)
type Legs = List<Leg> where it.size <= 8

// How far the pointer moves between two events.
table Pace | miles: F32 {
  slow     | 0.3
  smooth   | 0.9
  jerky    | 100
}

// The track from a post back to the mine, every tenth of a mile or less, and how far back that is.
fn way_back(railway: Railway, from: Size) -> List<(Vec2, F32)> {
  var corners: List<Vec2> = [railway.posts[from].at.miles()], post = from
  while post != mine {
    post = railway.posts[post].parent
    corners.push(railway.posts[post].at.miles())
  }

  var way: List<(Vec2, F32)> = [(corners[0], 0)]
  for point in smoothly(corners, longest_step: 0.1) {
    (last, miles) = way[way.size - 1]
    way.push((point, miles + (point - last).length()))
  }

  way
}

// Whether the pointer ever went from a light to four miles back, and stayed within a mile of the
// track. Cutting a corner may halve the distance that it has to go.
fn has_retraced(trail: [Vec2], way: [(Vec2, F32)]) -> Bool {
  foot = way[0].0
  var travelled: F32? = none, last = foot
  for point in smoothly(trail, longest_step: 0.1) {
    beside = way.filter(((at, _)) => (at - point).length() < 1.1)
    is_at_light = distance_to_line(point, foot, foot - vec2(0, tower_height)) < 1.9
    travelled = match travelled {
      _ if beside.is_empty() => none
      some(miles) => miles + (point - last).length()
      none => if is_at_light { 0 } else { none }
    }

    if (travelled else 0) >= 2 and beside.any(((_, miles)) => miles > 3.9) { return true }
    last = point
  }

  false
}

type Hand { chart: Chart, pace: Pace, drag: Drag, trail: List<Vec2>, light: Size }

// It takes hold of good track that stops some way short of a light, and reaches no other.
fn Hand.new(number: Size, light: Size, miles_short: Int, pace: Pace) -> Hand {
  chart = atlas.all[number]
  var railway = laying.build(chart, Sketch { lines: good_track(number) })
  var first = railway.post_at(chart.lights[light].at) else panic("good track reaches every light")
  for _ in 0..miles_short { first = railway.posts[first].parent }
  start = railway.posts[railway.posts[first].parent].at.miles()
  railway.lift(chart, first)
  for other in chart.lights {
    if railway.post_at(other.at) is some(post) { railway.lift(chart, post) }
  }

  drag = Drag(railway, railway.nearest_post(start), start)
  Hand { chart, pace, drag, trail: [start], light }
}

fn Hand.foot(self) -> Vec2 { @chart.lights[@light].at.miles() }

fn Hand.move_to(edit self, corner: Vec2) {
  for point in smoothly([@trail[@trail.size - 1], corner], longest_step: @pace.miles) {
    before = copy @drag.draft
    @drag.follow(@chart, point)
    @trail.push(point)
    for number, post in before.posts {
      if post.lamp > 0 and @drag.draft.post_at(post.at) is none {
        expect has_retraced(@trail, way_back(before, number))
      }
    }
  }
}

fn Hand.go(edit self, leg: Leg) {
  match leg {
    :beside(offset) => @move_to(@foot() + offset.miles() / 2)
    :far_off(offset) => @move_to(@foot() + offset.miles() * 2)
    :back(posts, offset) => {
      var post = @drag.draft.nearest_post(@foot())
      for _ in 0..posts % 8 { post = @drag.draft.posts[post].parent }
      @move_to(@drag.draft.posts[post].at.miles() + offset.miles() / 4)
    }
    :light(number, offset) => {
      @light = number % @chart.lights.size
      @move_to(@foot() + offset.miles() / 4)
    }
  }
}

test "a drag loses a light only if the pointer goes back over the track to it" (
  number: ChartNumber,
  light: u8,
  miles_short: u8,
  pace: Pace,
  aim: Offset,
  legs: Legs,
) {
  set_time_limit(120s)
  var hand = Hand(number, light % atlas.all[number].lights.size, miles_short % 12, pace)
  hand.move_to(hand.foot() + aim.miles() / 4)
  for leg in legs { hand.go(leg) }
}
