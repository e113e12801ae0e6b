// Plays drawn games against a plain model of fetching. It's told what each move was, where the
// rules have to work that out from the railway.
import ./coal { Train }
import ./fixtures { forked_line, lay_straight, run_nights, sample_chart }
import ./railway { Railway, mine }
import ./spot { Spot }
import ./traffic { Traffic }

// Posts and depots are counted round and round.
type Move =
  | slide(depot: u8, to_post: u8)
  | nudge(depot: u8, posts: i8)
  | tap(post: u8)
  | take_back(depot: u8)
  | lift(post: u8)

data Turn { move: Move, ticks: u8 }
type Turns = List<Turn> where it.size <= 12

// `owed` has each old place, and where the depot that left it now stands.
type Game { railway: Railway, traffic: Traffic, owed: Map<Spot, Spot> = Map() }

// There's a fork in the line, and a branch from the mine into the hills.
fn Game.new() -> Game {
  var railway = forked_line([6, 12, 18])
  _ = lay_straight(edit railway, mine, south: 9)
  var traffic = Traffic(sample_chart(), railway)
  run_nights(edit traffic, 3)
  Game { railway, traffic }
}

fn Game.depot(self, number: u8) -> Size? {
  depots = @railway.posts.filter(post => post.has_depot)
  @railway.post_at(try depots.get(number % max(depots.size, 1))?.at)
}

fn Game.slide(edit self, from: Size, to: Size) {
  if not @railway.has_room_at(to) { return }
  @railway.close_depot(from)
  expect @railway.open_depot(to)
  (left, reached) = (@railway.posts[from].at, @railway.posts[to].at)
  for place in @owed.keys() {
    if @owed.get(place) == left { @owed[place] = reached }
  }

  @owed[left] = reached
}

fn Game.make(edit self, move: Move) {
  posts = @railway.posts.size
  match move {
    :slide(depot, to) => if @depot(depot) is some(post) { @slide(post, to % posts) }
    :nudge(depot, step) => if @depot(depot) is some(post) {
      @slide(post, (post + step % 4).floor_mod(posts))
    }
    :tap(post) => _ = @railway.open_depot(post % posts)
    :take_back(depot) => if @depot(depot) is some(post) { @railway.close_depot(post) }
    :lift(post) => @railway.lift(sample_chart(), post % posts)
  }

  line = copy @railway
  @owed.retain((place, depot) => has_depot(line, place) == false and has_depot(line, depot) == true)
  @traffic.reschedule(@railway)
}

// It's none if the track has gone.
fn has_depot(railway: Railway, at: Spot) -> Bool? {
  railway.posts[try railway.post_at(at)].has_depot
}

fn way_home(railway: Railway, from: Spot) -> List<Size> {
  var way = List<Size>(), post = railway.post_at(from) else panic("there's no track there")
  while post != mine {
    way.push(post)
    post = railway.posts[post].parent
  }

  way
}

// The miles between two places are those that are on just one of their ways home.
fn round_trip(railway: Railway, from: Spot, to: Spot) -> Int {
  miles = way_home(railway, from) + way_home(railway, to)
  2 * miles
    .filter(mile => miles.count(it => it == mile) == 1)
    .sum(mile => Int(railway.posts[mile].burn))
}

// The heap at a place, and the cargo that's on its way there.
fn Game.coal_for(self, place: Spot) -> (Int, Int) {
  coming = @traffic.coal.trains.filter(train => train.route.end() == place)
  (@traffic.coal.heap(place), coming.sum(train => train.coal - train.legs_to_home()))
}

fn Game.tick(edit self) {
  (capacity, is_time_to_smolder) = (sample_chart().capacity, @traffic.ticks % 10 == 0)
  before = @owed.map((place, depot) => (place, depot, @coal_for(place)))
  @traffic.tick()
  var others = @traffic.coal.trains.filter(train => train.legs_run == 0 and train.ticks == 0)
  for (place, depot, (had, was_coming)) in before {
    fuel = round_trip(@railway, place, depot)
    (left, coming) = @coal_for(place)
    var heap = had + was_coming - coming
    for train in others.filter(train => train.route.start() == place) {
      expect train.route.end() == depot and train.legs_to_home() == fuel
      expect fuel < train.coal == min(heap, capacity)
      heap -= train.coal
    }

    others.retain(train => train.route.start() != place)
    is_waiting = capacity > fuel and heap + coming > fuel
    expect heap <= fuel or capacity <= fuel
    expect left == if is_time_to_smolder and not is_waiting { max(heap - 1, 0) } else { heap }
  }

  // Any other train that has just left is one of the plan's.
  for train in others {
    expect @railway.plan(capacity)
      .any(line => @railway.route(line.stage).spots == train.route.spots)
  }
}

test "trains fetch just the coal that slides leave, to the depots that slid, and then stop" (
  turns: Turns,
) {
  set_time_limit(2m)  // The model checks every tick of several nights.
  var game = Game()
  for turn in turns {
    game.make(turn.move)
    for _ in 0..turn.ticks { game.tick() }
  }

  for _ in 0..4 * traffic.ticks_per_night { game.tick() }
  expect game.owed.all((place, _) => game.coal_for(place) == (0, 0))
  expect game.traffic.withdrawn_routes().is_empty()
}
