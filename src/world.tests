// Moves real freight around a small network, and holds the answers against what really happened.
// Unlike the model in model.tests, this knows nothing of the rules of inference.
import random
import ./history { Tracker }
import ./legs { Leg }
import ./manifests
import ./positions { containers_at, leg_at }
import ./scans { Container, Event, Kind, Label, Name, Pair, Scan, all_time }
import ./shortages
import ./state { State }

const depots: List<Name> = ["A", "B", "C"]
const kinds: List<Kind> = [:parcel, :parcel, :parcel, :bag, :bag, :cage, :truck, :truck]

data Thing { label: Label, depot: Name = "A", inside: Int? = none, has_shipped: Bool = false }

// If `scans_parcels_out` is false, bags are tipped out without any scan.
type World {
  things: List<Thing>,
  scans_parcels_out: Bool,
  scans: List<Scan> = [],
  now: Moment = Moment.epoch(),
}

fn World.new(scans_parcels_out: Bool) -> World {
  things =
    List.filled_by(kinds.size, i => Thing { label: Label { kind: kinds[i], name: Name("{i}") } })
  World { things, scans_parcels_out }
}

fn World.containers(self, thing: Int) -> List<Int> {
  outer = @things[thing].inside else return []
  [outer] + @containers(outer)
}

fn World.scan(edit self, thing: Int, event: Event) {
  @scans.push(Scan { time: @now, depot: @things[thing].depot, event })
}

fn World.drive(edit self, truck: Int, depot: Name) {
  for i in 0..@things.size {
    if i == truck or @containers(i).has(truck) { @things[i].depot = depot }
  }

  @scan(truck, :seen(@things[truck].label))
}

fn World.load(edit self, item: Int, container: Int) {
  (inner, outer) = (@things[item], @things[container])
  if inner.inside is not none or outer.inside is not none or inner.depot != outer.depot { return }
  if not inner.label.fits_in(outer.label) { return }
  if outer.label.kind is :bag and outer.has_shipped { return @tip_out(container) }
  @put_in(item, container)
}

fn World.put_in(edit self, item: Int, container: Int) {
  @things[item].inside = container
  @things[item].has_shipped = true
  @scan(item, :load(Pair { item: @things[item].label, container: @things[container].label }))
}

fn World.tip_out(edit self, bag: Int) {
  @things[bag].has_shipped = false
  for i in 0..@things.size {
    if @things[i].inside != bag { continue }
    if @scans_parcels_out { @unload(i, bag) } else { @things[i].inside = none }
  }
}

fn World.unload(edit self, item: Int, container: Int) {
  @things[item].inside = none
  @scan(item, :unload(Pair { item: @things[item].label, container: @things[container].label }))
}

fn World.step(edit self, edit rng: random.Rng) {
  @now += 1m
  i = rng.below(@things.size)
  thing = @things[i]
  if thing.label.kind is :truck { return @drive(i, depots[rng.below(depots.size)]) }
  container = thing.inside else return @load(i, rng.below(@things.size))
  if @things[container].label.kind is :bag { return }
  if rng.chance(0.5) { @unload(i, container) } else { @scan(i, :seen(thing.label)) }
}

// Returns the server's state once it has had all the scans, in any order.
fn World.report(edit self, edit rng: random.Rng) -> State {
  var state = State.new()
  rng.shuffle(edit @scans)
  for scan in @scans { _ = state.record(scan) }
  state
}

// Returns the server's state, and how things really stood after each minute.
fn run(seed: u64, scans_parcels_out: Bool) -> (State, List<World>) {
  var rng = random.new(seed), world = World(scans_parcels_out), past = List<World>()
  for _ in 0..200 {
    world.step(edit rng)
    past.push(World { ..world, scans: [] })
  }

  (world.report(edit rng), past)
}

// The thing is said to be where it really was at that time, and in just what it really was in.
// Returns its leg, or none if it hadn't been scanned by then.
fn check_position(state: State, then: World, thing: Int) -> Leg? {
  var tracker = Tracker(state)
  Thing { label, depot, .. } = then.things[thing]
  leg = try leg_at(edit tracker, label, then.now)
  expect (leg.assumed_at(then.now) else leg.start).depot == depot
  expect containers_at(edit tracker, label, then.now) == then.labels(then.containers(thing))
  leg
}

test "when everything is scanned, every position and nesting is the true one" (seed: u64) {
  (state, past) = run(seed, scans_parcels_out: true)
  for world in past {
    for thing in 0..world.things.size {
      leg = check_position(state, world, thing) else continue
      expect leg.assumed.all(each => each.stands())
    }
  }
}

test "a tipped-out parcel is never assumed to travel with the bag's next load" (seed: u64) {
  (state, past) = run(seed, scans_parcels_out: false)
  for world in past {
    for thing in world.things {
      var tracker = Tracker(state)
      bag = leg_at(edit tracker, thing.label, world.now)?.container_at(world.now) else continue
      if bag.kind is not :bag or thing.inside is not none { continue }

      // The server thinks that the parcel is still inside, which is fair only until a refill.
      index = world.things.find_where(each => each.label == bag) else panic("unknown bag")
      expect world.things.all(other => other.inside != index)
    }
  }
}

// ## Missed unloadings
// One bag is filled, shipped and tipped out, again and again. It or its cage often comes off with
// no scan, and the truck that brought it drives on, never to return, while it's being filled.

fn World.add(edit self, kind: Kind, depot: Name) -> Int {
  @things.push(Thing { label: Label { kind, name: Name("{@things.size}") }, depot })
  @things.size - 1
}

fn World.drive_away(edit self, edit rng: random.Rng, truck: Int, from: Name) {
  @now += 1m
  others = depots.filter(depot => depot != from)
  @drive(truck, others[rng.below(others.size)])
}

// Takes some of the parcels back out, as missorts.
fn World.fill(edit self, edit rng: random.Rng, bag: Int, last_truck: Int?) {
  depot = @things[bag].depot
  for _ in 0..3 {
    @now += 1m
    parcel = @add(:parcel, depot)
    @put_in(parcel, bag)
    if last_truck is some(truck) and rng.chance(0.5) { @drive_away(edit rng, truck, from: depot) }

    @now += 1m
    if @things[bag].inside is some(cage) and rng.chance(0.5) {
      @scan(cage, :seen(@things[cage].label))
    }

    @now += 1m
    if rng.chance(0.3) { @unload(parcel, bag) }
  }
}

// Sends the bag to another depot, perhaps in a cage, and returns the truck that took it.
fn World.ship(edit self, edit rng: random.Rng, bag: Int) -> Int {
  @now += 1m
  depot = @things[bag].depot
  var freight = bag
  if rng.chance(0.5) {
    freight = @add(:cage, depot)
    @put_in(bag, freight)
  }

  truck = @add(:truck, depot)
  @put_in(freight, truck)
  @drive_away(edit rng, truck, from: depot)
  truck
}

// Takes the bag off its truck, either by itself or in its cage, and tips it out.
fn World.receive(edit self, edit rng: random.Rng, bag: Int) {
  @now += 1m
  nest = [bag] + @containers(bag)
  level = rng.below(nest.size - 1)
  if rng.chance(0.3) {
    @unload(nest[level], nest[level + 1])
  } else {
    @things[nest[level]].inside = none
  }

  @tip_out(bag)
}

fn check_parcels(state: State, then: World) {
  for i, thing in then.things {
    if thing.label.kind is :parcel {
      _ = check_position(state, then, i) else panic("it was loaded")
    }
  }
}

test "whichever unloadings are missed, a parcel makes its own journey and no later one" (
  seed: u64,
  scans_parcels_out: Bool,
) {
  var rng = random.new(seed), world = World { things: [], scans_parcels_out }
  var arrivals = List<World>(), truck: Int? = none
  bag = world.add(:bag, "A")
  for _ in 0..4 {
    world.fill(edit rng, bag, truck)
    truck = world.ship(edit rng, bag)
    arrivals.push(World { ..world, scans: [] })
    world.receive(edit rng, bag)
  }

  state = world.report(edit rng)
  for arrival in arrivals { check_parcels(state, arrival) }
}

// ## Bags that go home
// One bag is filled at home and shipped, again and again. Its cage or truck is emptied at the far
// end, where its parcels may be sighted, and it goes home with no scan.

test "a parcel's journey stands, however often its bag goes home unscanned and is refilled" (
  seed: u64,
) {
  var rng = random.new(seed), world = World { things: [], scans_parcels_out: false }
  var stops = List<World>()
  bag = world.add(:bag, "A")
  for _ in 0..4 {
    world.fill(edit rng, bag, last_truck: none)
    truck = world.ship(edit rng, bag)
    stops.push(World { ..world, scans: [] })
    for _ in 0..rng.below(3) {
      world.drive_away(edit rng, truck, from: world.things[truck].depot)
      stops.push(World { ..world, scans: [] })
    }

    world.now += 1m
    for i in 0..world.things.size {
      if world.things[i].inside == bag and rng.chance(0.5) {
        world.scan(i, :seen(world.things[i].label))
      }
    }

    world.now += 1m
    outer = world.containers(bag)[0]
    world.scan(outer, :empty(Container(world.things[outer].label)))
    world.tip_out(bag)
    world.things[bag] = Thing { label: world.things[bag].label, depot: "A" }
  }

  state = world.report(edit rng)
  for stop in stops { check_parcels(state, stop) }
}

// ## Transfers
// At each stop, one level of a nest moves to a new cage or truck. Its UNLOAD may be stamped before
// its LOAD, or up to ten minutes after.

test "whichever of a transfer's scans comes first, the freight goes on with its new truck" (
  seed: u64,
) {
  var rng = random.new(seed), world = World { things: [], scans_parcels_out: true }
  var stops = List<(World, Int)>()
  nest = Kind.all.map(kind => world.add(kind, "A"))
  for level in 0..3 { world.put_in(nest[level], nest[level + 1]) }
  var truck = nest[3]
  world.drive_away(edit rng, truck, from: "A")
  for _ in 0..5 {
    levels = [nest[0]] + world.containers(nest[0])
    level = rng.below(levels.size - 1)
    (item, old_truck, depot) = (levels[level], truck, world.things[truck].depot)
    truck = world.add(:truck, depot)
    needs_cage = world.things[item].label.kind is not :cage and rng.chance(0.5)
    container = if needs_cage { world.add(:cage, depot) } else { truck }
    if needs_cage { world.put_in(container, truck) }

    loaded_at = world.now + 10m
    world.now = loaded_at + 1m * rng.between(-5, 10)
    world.unload(item, levels[level + 1])
    world.now = loaded_at
    world.put_in(item, container)
    world.now += 10m
    world.drive_away(edit rng, old_truck, from: depot)
    world.drive_away(edit rng, truck, from: depot)
    stops.push((World { ..world, scans: [] }, truck))
  }

  state = world.report(edit rng)
  for (stop, carrier) in stops {
    check_parcels(state, stop)
    var tracker = Tracker(state)
    listed = manifests.everything_in(edit tracker, stop.things[carrier].label, stop.now)
    aboard = [nest[0]] + stop.containers(nest[0]).filter(each => each != carrier)
    expect listed.map(entry => entry.item) == stop.labels(aboard).reversed()
  }
}

// ## Sorting
// A truck of loose parcels goes from stop to stop. Some parcels are checked on board, and some are
// lost after that. At the last stop a sorter sights all that come off, and then there's an EMPTY.

test "a shortage list counts just the parcels that didn't arrive" (seed: u64, has_cage: Bool) {
  var rng = random.new(seed), world = World { things: [], scans_parcels_out: false }
  truck = world.add(:truck, "A")
  holder = if has_cage { world.add(:cage, "A") } else { truck }
  if has_cage { world.put_in(holder, truck) }
  parcels = List.filled_by(8, _ => world.add(:parcel, "A"))
  for parcel in parcels { world.put_in(parcel, holder) }
  for _ in 0..rng.between(1, 4) {
    world.now += 1m
    for parcel in parcels {
      if world.things[parcel].inside is none { continue }
      if rng.chance(0.3) { world.scan(parcel, :seen(world.things[parcel].label)) }
      if rng.chance(0.2) { world.things[parcel].inside = none }
    }

    world.drive_away(edit rng, truck, from: world.things[truck].depot)
  }

  world.now += 1m
  arrived = parcels.filter(parcel => world.things[parcel].inside is not none)
  for parcel in arrived { world.scan(parcel, :seen(world.things[parcel].label)) }
  world.now += 1m
  emptied = each(holder, truck)
  world.scan(emptied, :empty(Container(world.things[emptied].label)))

  state = world.report(edit rng)
  var tracker = Tracker(state)
  listed = shortages.at_depot(edit tracker, world.things[truck].depot, all_time)
  expect listed.sum(line => line.parcels) == parcels.size - arrived.size
  expect listed.all(line => not world.labels(arrived).has(line.loss.item))
}

// ## Missed loadings and arrivals
// The server can't know everything now. It still mustn't make anything up, or drop what it was
// told.

// Returns the scans since the last call, less some of the loadings and the trucks' arrivals.
fn World.patchy_scans(edit self, edit rng: random.Rng) -> List<Scan> {
  replace(edit @scans, []).filter(scan => {
    can_be_missed = scan.event is :load(_) | :seen(Label { kind: :truck, .. })
    not (can_be_missed and rng.chance(0.3))
  })
}

// The containers around a thing, as far out as each level was last scanned going into the next.
fn World.scanned_containers(self, thing: Int, heard: [Scan]) -> List<Int> {
  outer = @things[thing].inside else return []
  pair = Pair { item: @things[thing].label, container: @things[outer].label }
  last = heard.last_where(scan => scan.event.labels().has(pair.item))
  if last?.event != some(:load(pair)) { return [] }
  [outer] + @scanned_containers(outer, heard)
}

fn World.labels(self, things: [Int]) -> List<Label> { things.map(i => @things[i].label) }

// Each place in the thing's leg is a true one, and so is each container that it's said to be in.
fn check_nothing_is_made_up(state: State, past: [World], world: World, thing: Int) {
  var tracker = Tracker(state)
  leg = leg_at(edit tracker, world.things[thing].label, world.now) else return
  for each in leg.assumed {
    then = past.first_where(earlier => earlier.now == each.scan.time) else panic("no such minute")
    expect each.scan.depot == then.things[thing].depot
  }

  containers = containers_at(edit tracker, world.things[thing].label, world.now)
  expect containers == world.labels(world.containers(thing)).first_items(containers.size)
}

// The thing is in every container that it was last scanned into, and has their latest news.
fn check_nothing_is_dropped(state: State, heard: [Scan], world: World, thing: Int) {
  label = world.things[thing].label
  known = world.labels(world.scanned_containers(thing, heard))
  news = heard.last_where(scan => scan.event.labels().any(each => each == label or known.has(each)))
    else return
  var tracker = Tracker(state)
  leg = leg_at(edit tracker, label, world.now) else panic("it was scanned")
  expect (leg.assumed_at(world.now) else leg.start).time >= news.time
  expect containers_at(edit tracker, label, world.now).first_items(known.size) == known
}

test "when loadings and arrivals are missed, nothing is made up and nothing is dropped" (
  seed: u64,
) {
  var rng = random.new(seed), world = World(scans_parcels_out: true), past = List<World>()
  var state = State.new(), heard = List<Scan>()
  for _ in 0..120 {
    world.step(edit rng)
    scans = world.patchy_scans(edit rng)
    for scan in scans { _ = state.record(scan) }
    heard.extend(scans)
    past.push(world)
    if scans.is_empty() { continue }
    for thing in 0..world.things.size {
      check_nothing_is_made_up(state, past, world, thing)
      check_nothing_is_dropped(state, heard, world, thing)
    }
  }

  // Later scans rewrite the past, so look at that again.
  for _ in 0..20 {
    then = past[rng.below(past.size)]
    for thing in 0..then.things.size { check_nothing_is_made_up(state, past, then, thing) }
  }
}

test "whichever scans are missed, a parcel arrives in its bag and doesn't go on with the next load" (
  seed: u64,
  scans_parcels_out: Bool,
) {
  var rng = random.new(seed), world = World { things: [], scans_parcels_out }
  var state = State.new(), heard = List<Scan>(), truck: Int? = none, last_load = List<Int>()
  bag = world.add(:bag, "A")
  for _ in 0..4 {
    world.fill(edit rng, bag, truck)
    truck = world.ship(edit rng, bag)
    scans = world.patchy_scans(edit rng)
    for scan in scans { _ = state.record(scan) }
    heard.extend(scans)

    load = List.filled_by(world.things.size, i => i).filter(i => world.things[i].inside == bag)
    for parcel in load { check_nothing_is_dropped(state, heard, world, parcel) }

    // If the whole refill was missed, nothing shows that the bag was reused.
    refill = scans.first_where(scan => scan.event is :load(pair) and pair.item.kind is :parcel)
    if refill is some(first) {
      for parcel in last_load {
        var tracker = Tracker(state)
        leg = leg_at(edit tracker, world.things[parcel].label, world.now) else continue
        expect leg.assumed.all(each => each.scan.time < first.time)
        expect containers_at(edit tracker, world.things[parcel].label, world.now).is_empty()
      }
    }

    last_load = load
    world.receive(edit rng, bag)
  }
}

test "whichever arrivals are missed, a cage that's scanned at every stop and then unloaded stays aboard" (
  seed: u64,
) {
  var rng = random.new(seed), world = World { things: [], scans_parcels_out: true }
  var stops = List<World>()
  nest = Kind.all.map(kind => world.add(kind, "A"))
  (cage, truck) = (nest[2], nest[3])
  for level in 0..3 { world.put_in(nest[level], nest[level + 1]) }
  for _ in 0..8 {
    world.drive_away(edit rng, truck, from: world.things[truck].depot)
    if rng.chance(0.4) { _ = world.scans.pop() }
    world.now += 1m
    world.scan(cage, :seen(world.things[cage].label))
    stops.push(World { ..world, scans: [] })
  }

  world.now += 1m
  world.unload(cage, truck)
  state = world.report(edit rng)
  for stop in stops {
    for thing in nest[..3] {
      leg = check_position(state, stop, thing) else panic("it was loaded")
      expect leg.assumed.all(each => each.stands())
    }
  }
}
