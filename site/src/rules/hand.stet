// What a press or a drag does to the railway. Points and reaches are in miles.
import shading { Vec2, vec2 }
import ./charts { Chart, tower_height }
import ./laying { Stroke }
import ./railway { Post, Railway, mine }
import ./terrain

// A depot that's pulled this far from all track stays behind, and a branch is drawn from it.
const branching_distance: F32 = 1.5

// Once a depot has slid this far, the hand can wander without starting a branch.
const sliding_distance: F32 = 3

// A building's picture is within reach from this fraction of the distance that a milepost is.
const building_reach: F32 = 0.6

// How far up from its post a building's picture counts. A depot's goes up to its shed's eaves,
// and a light's to its lantern. The mine's winding wheel is about as high as that.
const depot_height: F32 = 1.3
const lantern_height: F32 = tower_height + 0.4

// ## What a press lands on

// The post that a tap means. `rings` has the posts that the surveyor has ringed.
pub fn post_tapped(railway: Railway, point: Vec2, reach: F32, rings: [Size]) -> Size? {
  spec nearest_post = railway.nearest_post(point)
  spec is_in_reach = railway.posts[nearest_post].at.distance(point) < reach

  // Nothing takes a tap from the mine, a light, a depot or a ring.
  claim if is_in_reach and (railway.has_building_at(nearest_post) or rings.has(nearest_post)) {
    result == nearest_post
  }

  // Any other means the nearest post too, unless it's on a depot or close by.
  claim result == (if is_in_reach { some(nearest_post) } else { none })
    or (result is some(depot)
      and railway.posts[depot].has_depot
      and distance_to_building(railway.posts[depot], point) < reach * building_reach)

  nearest = post_within(railway, point, reach)
  if nearest is some(post) and (railway.has_building_at(post) or rings.has(post)) { return post }
  building_within(railway, railway.depots(), point, reach * building_reach) else nearest
}

// The post that a drag takes hold of. A building counts as its post, and comes before bare track.
pub fn post_held(railway: Railway, point: Vec2, reach: F32) -> Size? {
  // Nothing takes a drag from a depot's own milepost.
  spec nearest_post = railway.nearest_post(point)
  claim if railway.posts[nearest_post].has_depot
      and railway.posts[nearest_post].at.distance(point) < reach * building_reach {
    result == nearest_post
  }

  if post_within(railway, point, reach * building_reach) is some(post)
      and railway.posts[post].has_depot {
    return post
  }

  building_within(railway, railway.buildings(), point, reach * building_reach)
    else post_within(railway, point, reach)
}

fn post_within(railway: Railway, point: Vec2, miles: F32) -> Size? {
  nearest = railway.nearest_post(point)
  if railway.posts[nearest].at.distance(point) < miles { nearest } else { none }
}

// Of the buildings on some posts, the one whose picture is nearest, if that's within so many miles.
fn building_within(railway: Railway, posts: [Size], point: Vec2, miles: F32) -> Size? {
  claim if result is some(post) {
    posts.has(post) and distance_to_building(railway.posts[post], point) < miles
  }

  nearest = try posts.min_by(post => distance_to_building(railway.posts[post], point))
  if distance_to_building(railway.posts[nearest], point) < miles { nearest } else { none }
}

fn distance_to_building(post: Post, point: Vec2) -> F32 {
  height = if post.has_depot { depot_height } else { lantern_height }
  terrain.distance_to_line(point, post.at.miles(), post.at.miles() - vec2(0, height))
}

// ## Drags

type Grip = drawing(Stroke) | nudging(depot: Size) | sliding(depot: Size)

// A drag that's under way. `draft` is the railway as it would be if the drag ended now. `origin` is
// the post that it took hold of. `has_wanted_rails` stays true, even if track is rubbed out again.
pub type Drag {
  pub readonly draft: Railway,
  pub readonly has_wanted_rails: Bool = false,
  origin: Size,
  pressed_at: Vec2,
  grip: Grip,
}

pub fn Drag.new(railway: Railway, post: Size, point: Vec2) -> Drag {
  grip: Grip = if railway.posts[post].has_depot {
    :nudging(post)
  } else {
    :drawing(Stroke(railway, post))
  }

  Drag { draft: railway, origin: post, pressed_at: point, grip }
}

pub fn Drag.follow(edit self, chart: Chart, point: Vec2) {
  claim if old @draft.is_on(chart) { @draft.is_on(chart) }
  claim if old @has_wanted_rails { @has_wanted_rails }

  held = point + (@draft.posts[@origin].at.miles() - @pressed_at)
  match copy @grip {
    :sliding(depot) => @grip = :sliding(@slide(depot, held))
    :nudging(depot) => @grip = @nudge(depot, held)
    :drawing(_) => {}
  }

  if edit @grip is :drawing(stroke) and stroke.follow(edit @draft, chart, point) {
    @has_wanted_rails = true
  }
}

// Makes the drag afresh in a straight line, from the last light that it keeps, or else from where
// it began. `before` is the railway that it began on.
pub fn Drag.stretch_to(edit self, before: Railway, chart: Chart, point: Vec2) {
  claim if old @draft.is_on(chart) and before.is_on(chart) { @draft.is_on(chart) }
  claim if old @has_wanted_rails { @has_wanted_rails }

  if edit @grip is :drawing(stroke) and stroke.return_to_light(edit @draft, chart, point) {
    @follow(chart, point)
  } else {
    self = Drag { ..Drag(before, @origin, @pressed_at), has_wanted_rails: @has_wanted_rails }
    if point != @pressed_at { @follow(chart, point) }
  }
}

fn Drag.nudge(edit self, depot: Size, held: Vec2) -> Grip {
  claim @draft.has_track_of(old @draft)

  home = @draft.posts[@origin].at
  if @draft.posts[@draft.nearest_post(held)].at.distance(held) > branching_distance {
    _ = @slide(depot, home.miles())
    return :drawing(Stroke(@draft, @origin))
  }

  moved = @slide(depot, held)
  if home.distance(held) > sliding_distance { :sliding(moved) } else { :nudging(moved) }
}

// Moves a depot to the post nearest a point, if that's free, and returns where it stands.
fn Drag.slide(edit self, depot: Size, point: Vec2) -> Size {
  claim @draft.has_track_of(old @draft)

  post = @draft.nearest_post(point)
  if @draft.has_building_at(post) { return depot }
  @draft.close_depot(depot)
  _ = @draft.open_depot(post)
  post
}
