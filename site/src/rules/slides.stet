// Which changes are slides, and the routes along which a slid depot's coal is fetched.
import ./coal { Route }
import ./railway { Railway, mine }
import ./spot { Spot }

data Slide { from: Spot, to: Spot }

fn has_depot_at(railway: Railway, at: Spot) -> Bool {
  railway.posts.any(post => post.has_depot and post.at == at)
}

// Posts are compared by their spots, since the same track may have been laid in another order.
fn has_all_track_of(railway: Railway, other: Railway) -> Bool {
  other.posts.all(wanted => railway.posts.any(post => {
    post.at == wanted.at and railway.posts[post.parent].at == other.posts[wanted.parent].at
  }))
}

spec fn is_only_extra(railway: Railway, other: Railway, only: Spot) -> Bool {
  every at: Spot {
    (has_depot_at(railway, at) and not has_depot_at(other, at)) == (at == only)
  }
}

// The one spot where a railway has a depot and another hasn't, if there's just one.
fn only_extra_depot(railway: Railway, other: Railway) -> Spot? {
  claim if result is some(only) { is_only_extra(railway, other, only) }
  claim every at: Spot {
    if is_only_extra(railway, other, at) { result == at }
  }

  extra = railway.posts.filter(post => post.has_depot and not has_depot_at(other, post.at))
  if extra.size == 1 { extra[0].at } else { none }
}

// A slide moves just one depot, and leaves the track as it was.
pub spec fn is_slide(before: Railway, after: Railway, from: Spot, to: Spot) -> Bool {
  is_only_extra(before, after, from)
    and is_only_extra(after, before, to)
    and has_all_track_of(before, after)
    and has_all_track_of(after, before)
}

fn slide_between(before: Railway, after: Railway) -> Slide? {
  claim every from: Spot {
    every to: Spot {
      (result == Slide { from, to }) == is_slide(before, after, from, to)
    }
  }

  slide = Slide {
    from: try only_extra_depot(before, after),
    to: try only_extra_depot(after, before),
  }

  if has_all_track_of(before, after) and has_all_track_of(after, before) { slide } else { none }
}

// It starts on bare track, so never at the mine, a light or a depot. It ends at a depot, and burns
// the miles between.
pub spec fn is_fetch_on(railway: Railway, route: Route) -> Bool {
  any start, left in railway.posts {
    left.at == route.start()
      and start != mine
      and not left.has_depot
      and left.lamp == 0
      and any end, depot in railway.posts {
        depot.at == route.end()
          and depot.has_depot
          and route.legs() == railway.burn_between(start, end)
      }
  }
}

fn fetch_route(railway: Railway, from: Spot, to: Spot) -> Route? {
  claim if result is some(route) {
    is_fetch_on(railway, route) and route.start() == from and route.end() == to
  }

  (start, end) = (try railway.post_at(from), try railway.post_at(to))
  if not railway.has_room_at(start) or not railway.posts[end].has_depot { return none }
  railway.route_between(start, end)
}

// Its depot has just slid from its start, or else it's an earlier fetch that has kept to its depot.
pub spec fn comes_of_a_slide(
  fetch: Route,
  earlier: [Route],
  before: Railway,
  after: Railway,
) -> Bool {
  is_slide(before, after, fetch.start(), fetch.end()) or any it in earlier {
    it.start() == fetch.start()
      and (it.end() == fetch.end() or is_slide(before, after, it.end(), fetch.end()))
  }
}

// A fetch is the route from a depot's old place to where it now stands. These are the ones that
// there are once the railway has changed.
pub fn fetches_after(fetches: [Route], before: Railway, after: Railway) -> List<Route> {
  claim every fetch in result {
    is_fetch_on(after, fetch) and comes_of_a_slide(fetch, fetches, before, after)
  }

  slide = slide_between(before, after)
    else return fetches.filter(fetch => fetch_route(after, fetch.start(), fetch.end()) == fetch)

  var redirected = List<Route>()
  for fetch in fetches {
    to = if fetch.end() == slide.from { slide.to } else { fetch.end() }
    if fetch_route(after, fetch.start(), to) is some(route) { redirected.push(route) }
  }

  if fetch_route(after, slide.from, slide.to) is some(route) { redirected.push(route) }
  redirected
}
