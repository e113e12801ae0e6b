// What a press or a drag does to the railway. Points and reaches are in miles.
import shading { Vec2, vec2 }
import ./charts { Chart }
import ./laying { Stroke }
import ./railway { Post, Railway, mine }
import ./terrain

// A depot that's pulled this far from all track stays behind, and a branch is drawn from it.
const branching_distance: F32 = 1.5

// Once a depot has slid this far, the hand can wander without starting a branch.
const sliding_distance: F32 = 3

// A building's picture is within reach from this fraction of the distance that a milepost is.
const building_reach: F32 = 0.6

// The post that a tap means. `rings` has the posts that the surveyor has ringed.
pub fn post_tapped(railway: Railway, point: Vec2, reach: F32, rings: [Size]) -> Size? {
  spec nearest_post = railway.nearest_post(point)
  spec is_in_reach = railway.posts[nearest_post].at.distance(point) < reach

  // Nothing takes a tap from the mine, a light, a depot or a ring.
  claim if is_in_reach and (not railway.has_room_at(nearest_post) or rings.has(nearest_post)) {
    result == nearest_post
  }

  // Any other means the nearest post too, unless it's on a depot or close by.
  claim result == (if is_in_reach { some(nearest_post) } else { none })
    or (result is some(depot)
      and railway.posts[depot].has_depot
      and distance_to_building(railway.posts[depot], point) < reach * building_reach)

  nearest = post_within(railway, point, reach)
  if nearest is some(post) and (not railway.has_room_at(post) or rings.has(post)) { return post }
  building_at(railway, point, reach, only_depots: true) else nearest
}

// The post that a drag takes hold of. A building counts as its post, and comes before bare track.
pub fn post_held(railway: Railway, point: Vec2, reach: F32) -> Size? {
  // Nothing takes a drag from a depot's own milepost.
  spec nearest_post = railway.nearest_post(point)
  claim if railway.posts[nearest_post].has_depot
      and railway.posts[nearest_post].at.distance(point) < reach * building_reach {
    result == nearest_post
  }

  if post_within(railway, point, reach * building_reach) is some(post)
      and railway.posts[post].has_depot {
    return post
  }

  building_at(railway, point, reach) else post_within(railway, point, reach)
}

fn post_within(railway: Railway, point: Vec2, miles: F32) -> Size? {
  nearest = railway.nearest_post(point)
  if railway.posts[nearest].at.distance(point) < miles { nearest } else { none }
}

// The post of the nearest building whose picture is within reach.
fn building_at(railway: Railway, point: Vec2, reach: F32, only_depots: Bool = false) -> Size? {
  claim if result is some(post) {
    (railway.posts[post].has_depot or not only_depots)
      and distance_to_building(railway.posts[post], point) < reach * building_reach
  }

  var building: Size? = none, closest = reach * building_reach
  for number, post in railway.posts {
    invariant if building is some(found) {
      (railway.posts[found].has_depot or not only_depots)
        and distance_to_building(railway.posts[found], point) < reach * building_reach
    }

    invariant every miles: F32 { not (miles < closest) or miles < reach * building_reach }

    if railway.has_room_at(number) or (only_depots and not post.has_depot) { continue }
    distance = distance_to_building(post, point)
    if distance < closest { (building, closest) = (number, distance) }
  }

  building
}

fn distance_to_building(post: Post, point: Vec2) -> F32 {
  height: F32 = if post.has_depot { 1.3 } else { 3 }
  terrain.distance_to_line(point, post.at.miles(), post.at.miles() - vec2(0, height))
}

type Grip = drawing(Stroke) | nudging(depot: Size) | sliding(depot: Size)

// A drag that's under way. `draft` is the railway as it would be if the drag ended now. `origin` is
// the post that it took hold of. `has_wanted_rails` stays true, even if track is rubbed out again.
pub type Drag {
  pub readonly draft: Railway,
  pub readonly has_wanted_rails: Bool = false,
  origin: Size,
  pressed_at: Vec2,
  grip: Grip,
}

pub fn Drag.new(railway: Railway, post: Size, point: Vec2) -> Drag {
  grip: Grip = if railway.posts[post].has_depot {
    :nudging(post)
  } else {
    :drawing(Stroke(railway, post))
  }

  Drag { draft: railway, origin: post, pressed_at: point, grip }
}

pub fn Drag.follow(edit self, chart: Chart, point: Vec2) {
  claim if old @draft.is_on(chart) { @draft.is_on(chart) }
  claim if old @has_wanted_rails { @has_wanted_rails }

  held = point + (@draft.posts[@origin].at.miles() - @pressed_at)
  match copy @grip {
    :sliding(depot) => @grip = :sliding(@slide(depot, held))
    :nudging(depot) => @grip = @nudge(depot, held)
    :drawing(_) => {}
  }

  if edit @grip is :drawing(stroke) and stroke.follow(edit @draft, chart, point) {
    @has_wanted_rails = true
  }
}

// Makes the drag afresh in a straight line, from the last light that it keeps, or else from where
// it began. `before` is the railway that it began on.
pub fn Drag.stretch_to(edit self, before: Railway, chart: Chart, point: Vec2) {
  claim if old @draft.is_on(chart) and before.is_on(chart) { @draft.is_on(chart) }
  claim if old @has_wanted_rails { @has_wanted_rails }

  if edit @grip is :drawing(stroke) and stroke.return_to_light(edit @draft, chart, point) {
    @follow(chart, point)
  } else {
    self = Drag { ..Drag(before, @origin, @pressed_at), has_wanted_rails: @has_wanted_rails }
    if point != @pressed_at { @follow(chart, point) }
  }
}

fn Drag.nudge(edit self, depot: Size, held: Vec2) -> Grip {
  claim @draft.has_track_of(old @draft)

  home = @draft.posts[@origin].at
  if @draft.posts[@draft.nearest_post(held)].at.distance(held) > branching_distance {
    _ = @slide(depot, home.miles())
    return :drawing(Stroke(@draft, @origin))
  }

  moved = @slide(depot, held)
  if home.distance(held) > sliding_distance { :sliding(moved) } else { :nudging(moved) }
}

// Moves a depot to the post nearest a point, if that's free, and returns where it stands.
fn Drag.slide(edit self, depot: Size, point: Vec2) -> Size {
  claim @draft.has_track_of(old @draft)

  post = @draft.nearest_post(point)
  if not @draft.has_room_at(post) { return depot }
  @draft.close_depot(depot)
  _ = @draft.open_depot(post)
  post
}
