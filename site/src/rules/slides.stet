// Which changes are slides, and the routes along which a slid depot's coal is fetched.
import ./coal { Route }
import ./railway { Post, Railway, mine }
import ./spot { Spot }

pub data Slide { from: Spot, to: Spot }

pub fn has_depot_at(railway: Railway, at: Spot) -> Bool {
  railway.posts.any(post => post.has_depot and post.at == at)
}

// Posts are compared by their spots, since the same track may have been laid in another order.
fn has_all_track_of(railway: Railway, other: Railway) -> Bool {
  other.posts.all(wanted => railway.posts.any(post => {
    post.at == wanted.at and railway.posts[post.parent].at == other.posts[wanted.parent].at
  }))
}

// The one spot where a railway has a depot and another hasn't, if there's just one.
fn only_extra_depot(railway: Railway, other: Railway) -> Spot? {
  extra = railway.posts.filter(post => post.has_depot and not has_depot_at(other, post.at))
  if extra.size == 1 { extra[0].at } else { none }
}

// A slide moves just one depot, and leaves the track as it was.
pub fn slide_between(before: Railway, after: Railway) -> Slide? {
  slide = Slide {
    from: try only_extra_depot(before, after),
    to: try only_extra_depot(after, before),
  }

  if has_all_track_of(before, after) and has_all_track_of(after, before) { slide } else { none }
}

// There's a way to fetch coal only from bare track, and only to a depot.
fn fetch_route(railway: Railway, from: Spot, to: Spot) -> Route? {
  (start, end) = (try railway.post_at(from), try railway.post_at(to))
  if not railway.has_room_at(start) or not railway.posts[end].has_depot { return none }
  railway.route_between(start, end)
}

// A fetch is the route from a depot's old place to where it now stands. These are the ones that
// there are once the railway has changed.
pub fn fetches_after(fetches: [Route], before: Railway, after: Railway) -> List<Route> {
  slide = slide_between(before, after)
    else return fetches.filter(fetch => fetch_route(after, fetch.start(), fetch.end()) == fetch)

  var redirected = List<Route>()
  for fetch in fetches {
    to = if fetch.end() == slide.from { slide.to } else { fetch.end() }
    if fetch_route(after, fetch.start(), to) is some(route) { redirected.push(route) }
  }

  if fetch_route(after, slide.from, slide.to) is some(route) { redirected.push(route) }
  redirected
}
