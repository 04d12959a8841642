// Compares the real answers with a slow model of README.md's rules, on arbitrary and often
// contradictory scans. The model reads every scan every time, and calls none of the real inference.
import random
import ./history { Detail, Tracker }
import ./legs { Leg }
import ./losses
import ./positions { containers_at }
import ./protocol { Query }
import ./queries
import ./scans { Container, Event, Kind, Label, Name, Pair, Report, Scan, Span, all_time }
import ./state { State }

const minutes = 24
const depots: List<Name> = ["A", "B", "C"]

const labels: List<Label> = [
  Label { kind: :parcel, name: "1" },
  Label { kind: :parcel, name: "2" },
  Label { kind: :bag, name: "1" },
  Label { kind: :bag, name: "2" },
  Label { kind: :cage, name: "1" },
  Label { kind: :truck, name: "1" },
  Label { kind: :truck, name: "2" },
]

fn minute(n: Int) -> Moment { Moment.from_seconds(60 * n) }

// Most scans are where the last one was, or hardly any would agree.
fn random_scans(edit rng: random.Rng) -> List<Scan> {
  route = List.filled_by(minutes / 4, _ => rng.below(depots.size))
  List.filled_by(rng.between(1, 40), _ => {
    at = rng.below(minutes)
    depot = depots[if rng.chance(0.8) { route[at / 4] } else { rng.below(depots.size) }]
    Scan { time: minute(at), depot, event: random_event(edit rng) }
  })
}

fn random_event(edit rng: random.Rng) -> Event {
  item = labels[rng.below(labels.size)]
  container = labels[rng.below(labels.size)]
  if not item.fits_in(container) { return :seen(item) }
  match rng.below(8) {
    0 => :empty(Container(container))
    1 | 2 => :unload(Pair { item, container })
    else => :load(Pair { item, container })
  }
}

// Crowds the scans into three moments, so that the order of ties decides most answers.
fn random_tied_scans(edit rng: random.Rng) -> List<Scan> {
  random_scans(edit rng).map(scan => Scan { ..scan, time: minute(rng.below(3)) })
}

// Follows one bag, which is mostly scanned at one depot while its containers are seen anywhere.
// Among all the labels, a bag's movement is hardly ever retracted while it's being filled.
fn random_scans_of_one_bag(edit rng: random.Rng) -> List<Scan> {
  (parcel, neighbor, bag, cage, truck) = (labels[0], labels[1], labels[2], labels[4], labels[5])
  packing: List<Event> = [
    :load(Pair { item: bag, container: if rng.chance(0.5) { cage } else { truck } }),
    :load(Pair { item: cage, container: truck }),
    :seen(truck),
    :load(Pair { item: parcel, container: bag }),
  ]
  List.filled_by(minutes / 2, at => {
    event: Event = packing.get(at) else match rng.below(6) {
      0 => :seen(truck)
      1 => :seen(cage)
      2 => :load(Pair { item: neighbor, container: bag })
      3 => :unload(Pair { item: neighbor, container: bag })
      else => random_event(edit rng)
    }

    strays = rng.chance(if event.labels().last() == bag { 0.1 } else { 0.7 })
    depot = depots[if strays { rng.below(depots.size) } else { 0 }]
    Scan { time: minute(at + rng.below(2)), depot, event }
  })
}

// Sends one bag out again and again from a depot that mostly fills it, while its containers are
// seen and emptied anywhere.
fn random_scans_of_round_trips(edit rng: random.Rng) -> List<Scan> {
  (bag, cage, truck) = (labels[2], labels[4], labels[5])
  List.filled_by(minutes, at => {
    container = if rng.chance(0.3) { cage } else { truck }
    event: Event = match if rng.chance(0.15) { 4 } else { at % 4 } {
      0 => :load(Pair { item: labels[rng.below(2)], container: bag })
      1 => :load(Pair { item: bag, container })
      2 => :seen(container)
      3 => :empty(Container(container))
      else => random_event(edit rng)
    }

    is_away = at % 4 >= 2 or rng.chance(0.15)
    depot = depots[if is_away { rng.below(depots.size) } else { 0 }]
    Scan { time: minute(at + if rng.chance(0.2) { 1 } else { 0 }), depot, event }
  })
}

// Packs one nest, and then scans its levels again and again as it travels. The server reads a ride
// of many legs in pieces, and among all the labels a ride hardly ever has more than two.
fn random_scans_of_one_ride(edit rng: random.Rng) -> List<Scan> {
  nest = [labels[0], labels[2], labels[4], labels[5]]
  var depot = depots[0]
  List.filled_by(minutes, at => {
    if at < 3 {
      pair = Pair { item: nest[at], container: nest[at + 1] }
      return Scan { time: minute(rng.below(2)), depot, event: :load(pair) }
    }

    drives = rng.chance(0.25)
    if drives { depot = depots[rng.below(depots.size)] }
    event: Event = match rng.below(12) {
      0 => random_event(edit rng)
      1 => :empty(Container(nest[rng.between(1, 3)]))
      else => :seen(nest[if drives { 3 } else { rng.between(1, 3) }])
    }

    Scan { time: minute(at - rng.below(3)), depot, event }
  })
}

// Unloads each level of such a ride in its second half or afterward, and misses more of the truck's
// scans. Some of the unloadings are from the wrong container, or come after a second loading.
fn random_scans_of_a_vouched_ride(edit rng: random.Rng) -> List<Scan> {
  (parcel, bag, cage, truck) = (labels[0], labels[2], labels[4], labels[5])
  var scans = random_scans_of_one_ride(edit rng)
  scans.retain(scan => scan.event != :seen(truck) or rng.chance(0.6))
  for (item, container) in [(parcel, bag), (bag, cage), (cage, truck)] {
    time = minute(rng.between(minutes / 2, minutes + 4))
    depot = depots[rng.below(depots.size)]
    pair = Pair { item, container: if rng.chance(0.1) { labels[6] } else { container } }
    scans.push(Scan { time, depot, event: :unload(pair) })
    if rng.chance(0.2) {
      scans.push(Scan { time: time - 1m * rng.below(2), depot, event: :load(pair) })
    }
  }

  scans
}

// Moves a few items from container to container, and often scans one off its last container some
// minutes afterward, once or more.
fn random_scans_of_transfers(edit rng: random.Rng) -> List<Scan> {
  var scans = List<Scan>(), depot = depots[0]
  for at in 0..minutes {
    if rng.chance(0.1) { depot = depots[rng.below(depots.size)] }
    item = labels[[0, 2, 4][rng.below(3)]]
    larger = labels.filter(label => item.fits_in(label))
    pair = Pair { item, container: larger[rng.below(larger.size)] }
    if rng.chance(0.5) {
      scans.push(Scan { time: minute(at), depot, event: random_event(edit rng) })
      continue
    }

    last = scans.last_where(scan => scan.event is :load(each) and each.item == item)
    scans.push(Scan { time: minute(at), depot, event: :load(pair) })
    some(:load(left)) = last?.event else continue
    for _ in 0..rng.below(3) {
      time = minute(at + [0, 1, 1, 2, 3, 10, 11][rng.below(7)])
      scans.push(Scan { time, depot, event: :unload(left) })
    }
  }

  scans
}

// Sights two loose parcels along a route that often doubles back, and then empties a container.
fn random_scans_of_a_sorting(edit rng: random.Rng) -> List<Scan> {
  (cage, truck) = (labels[4], labels[5])
  packing: List<Event> = [
    :load(Pair { item: labels[0], container: cage }),
    :load(Pair { item: labels[1], container: if rng.chance(0.5) { cage } else { truck } }),
    :load(Pair { item: cage, container: truck }),
  ]
  count = rng.between(6, 12)
  var depot = depots[0]
  List.filled_by(count, at => {
    if at < 3 { return Scan { time: minute(0), depot, event: packing[at] } }
    if at == count - 1 {
      emptied = Container(if rng.chance(0.5) { cage } else { truck })
      return Scan { time: minute(at - rng.below(2)), depot: depots[1], event: :empty(emptied) }
    }

    sighted = [labels[0], labels[1], cage, truck, truck][rng.below(5)]
    if sighted == truck { depot = depots[rng.between(1, 2)] }
    Scan { time: minute(at - rng.below(2)), depot, event: :seen(sighted) }
  })
}

// Fills, ships and opens three bags again and again, each time with new parcels. A container has
// hardly any items among so few labels as the others use, and the lists follow them together.
fn random_scans_of_reused_bags(edit rng: random.Rng) -> List<Scan> {
  containers = labels[2..] + [Label { kind: :bag, name: "3" }]
  var scans = List<Scan>(), packed = List<Pair>(), depot = depots[0]
  for at in 0..4 * minutes {
    if rng.chance(0.12) { depot = depots[rng.below(depots.size)] }
    (inner, outer) =
      (containers[rng.below(containers.size)], containers[rng.below(containers.size)])
    earlier = rng.choice(packed.last_items(12))
    event: Event = match (rng.below(12), earlier) {
      (0, _) => :empty(Container(outer))
      (1, _) => :seen(outer)
      (2, some(pair)) => :seen(pair.item)
      (3 | 4, some(pair)) => :unload(pair)
      (5, some(pair)) if pair.item.fits_in(outer) => :load(Pair { ..pair, container: outer })
      _ if inner.fits_in(outer) => :load(Pair { item: inner, container: outer })
      else => :load(Pair { item: Label { kind: :parcel, name: Name("{at}") }, container: inner })
    }

    if event is :load(pair) { packed.push(pair) }
    scans.push(Scan { time: minute(at / 4), depot, event })
  }

  scans
}

// Spreads the scans over some hours on both sides of 1970, and sights the cage and the trucks many
// times at each of their stops. The lists leave most of those out, and read them an hour at a time.
fn crowded(edit rng: random.Rng, scans: [Scan]) -> List<Scan> {
  spread = scans.map(scan => Scan { ..scan, time: minute(scan.time.seconds() / 10 - 60) })
  var crowd = List<Scan>()
  for container in labels[4..] {
    if rng.chance(if container.kind is :cage { 0.6 } else { 0.1 }) { continue }
    var depot = depots[0]
    for at in -30..3 * minutes - 30 {
      if rng.chance(0.08) { depot = depots[rng.below(depots.size)] }
      if rng.chance(0.7) {
        crowd.push(Scan { time: minute(2 * at), depot, event: :seen(container) })
      }
    }
  }

  spread + crowd
}

fn state_of(scans: [Scan]) -> State {
  var state = State.new()
  for scan in scans { _ = state.record(scan) }
  state
}

// ## The model

// `leg` counts the label's direct scans before the one that this is or follows.
data Point { scan: Scan, leg: Int, is_direct: Bool, retracted_by: Scan? = none }

data Departure { place: Scan, reason: Text, evidence: Scan }
data Stay { container: Label, leg: Int, from: Moment, to: Moment, departure: Departure? }
data Life { points: List<Point> = [], stays: List<Stay> = [] }

fn Point.stands(self) -> Bool { @retracted_by is none }

// How scans begin, in NOTES.md's order for those that have the same time.
const tie_order: List<Text> = [
  "UNLOAD cage:",
  "UNLOAD bag:",
  "UNLOAD parcel:",
  "EMPTY",
  "SEEN",
  "LOAD parcel:",
  "LOAD bag:",
  "LOAD cage:",
]

fn own_scans(scans: [Scan], label: Label) -> List<Scan> {
  var own = scans.filter(scan => "{scan.event}".words().has("{label}"))
  own.sort_by(scan => {
    words = "{scan.event} {scan.depot}"
    rank = tie_order.find_where(prefix => words.starts_with(prefix)) else panic("not a scan")
    (scan.time, rank, words)
  })

  own.dedup()
  own
}

// Whether one of the label's own scans loads it, or is an UNLOAD of it that isn't trailing.
fn is_move(own: [Scan], scan: Scan, label: Label) -> Bool {
  if not "{scan.event}".starts_with("UNLOAD {label} ") {
    return "{scan.event}".starts_with("LOAD {label} ")
  }

  earlier = own[..own.find(scan) else panic("it's one of them")]
  loadings = earlier.filter(each => "{each.event}".starts_with("LOAD {label} "))
  [before, latest] = loadings.last_items(2) else return true
  is_trailing = "UN{latest.event}" != "{scan.event}"
    and not "{latest.event}".starts_with("LOAD {label} bag:")
    and latest.depot == scan.depot
    and scan.time - latest.time <= 10m
    and "UN{before.event}" == "{scan.event}"
  not is_trailing
}

fn life(scans: [Scan], label: Label) -> Life {
  own = own_scans(scans, label)
  var whole = Life {}, inside: Label? = none
  for at, scan in own {
    whole.points.push(Point { scan, leg: at, is_direct: true })
    if scan.event is :load(pair) and pair.item == label { inside = pair.container }
    container = inside else continue
    next = own.get(at + 1)
    outer = life(scans, container).points
    (passed, ended) = trip(scan, container, outer, next?.time else all_time.to)
    move = own[at + 1..].first_where(later => is_move(own, later, label))
    is_vouched = container.kind is :cage | :truck
      and move is some(unloading)
      and "{unloading.event}" == "UNLOAD {label} {container}"
    is_moved = next is some(found) and is_move(own, found, label)
    (points, departure) =
      leg(label, scan, container, outer, passed, ended, next, is_vouched, is_moved)
    last = next.map(found => found.time - 1us) else all_time.to
    for point in points {
      if point.scan.time <= last {
        whole.points.push(Point { ..point, leg: at, is_direct: false })
      }
    }

    var to = min(departure?.place.time else last, last)
    if ended is some(end) { to = min(to, end.evidence.time - 1us) }
    whole.stays.push(Stay { container, leg: at, from: scan.time, to, departure })
    if departure is not none { inside = none }
  }

  whole
}

// Returns the container's points that pass down, and how its trip ended if it did.
fn trip(start: Scan, container: Label, outer: [Point], until: Moment) -> (List<Point>, Departure?) {
  during = outer.filter(point => start.time <= point.scan.time <= until)
  loading = outer.last_where(
    point => point.scan.time < start.time and "{point.scan.event}".starts_with("LOAD {container} ")
  )
  was_loaded_elsewhere = loading is some(point) and point.scan.depot != start.depot
  var points = List<Point>(), ending: (Text, Scan)? = none
  for at, point in during {
    if point.scan.time == start.time { continue }
    words = "{point.scan.event}"
    is_sealed = container.kind is :bag
      and during[..at + 1].any(
        earlier => (earlier.scan.depot != start.depot
            and (earlier.stands() or not was_loaded_elsewhere))
          or "{earlier.scan.event}".starts_with("LOAD {container} ")
      )
    is_reopened = is_sealed and words.contains("LOAD parcel:") and words.ends_with(" {container}")
    if is_reopened and words.starts_with("LOAD") {
      ending = ("refilled", point.scan)
      break
    }

    points.push(point)
    if is_reopened or words == "EMPTY {container}" {
      ending = (if is_reopened { "opened" } else { "emptied" }, point.scan)
      break
    }
  }

  place = points.last_where(point => point.stands())?.scan else start
  (points, ending.map(((reason, evidence)) => Departure { place, reason, evidence }))
}

// Holds the trip against the next scan. Returns what's assumed, and how the item left if it did.
fn leg(
  item: Label,
  start: Scan,
  container: Label,
  outer: [Point],
  take points: List<Point>,
  ended: Departure?,
  next: Scan?,
  is_vouched: Bool,
  is_moved: Bool,
) -> (List<Point>, Departure?) {
  route = [start] + points.filter(point => point.stands()).map(point => point.scan)
  found = next else return (points, ended)
  if "{found.event}" == "UNLOAD {item} {container}" {
    return (
      points,
      Departure { place: ended?.place else found, reason: "unloaded", evidence: found },
    )
  }

  if item.kind is :bag
      and "{start.event}" == "LOAD {item} {container}"
      and "{found.event}".starts_with("LOAD parcel:")
      and found.depot == start.depot
      and ended is some(emptying)
      and emptying.evidence.time < found.time {
    return (points, ended)
  }

  arrival = outer.first_where(point => point.scan.time > found.time and point.stands())
  visit = route.find_last_where(scan => scan.depot == found.depot)
  agrees = match visit {
    some(at) => at == route.size - 1
    none if ended is some(departure) => departure.place.time < found.time
    none => is_vouched or arrival?.scan.depot == found.depot
  }

  if not agrees {
    kept = route[..(visit else 0) + 1]
    for edit point in points {
      if point.stands() and not kept.has(point.scan) { point.retracted_by = found }
    }

    return (
      points,
      Departure { place: kept[kept.size - 1], reason: "found_elsewhere", evidence: found },
    )
  }

  is_out = container.kind is :bag or is_moved
  if ended is not none or not is_out { return (points, ended) }
  (points, Departure { place: found, reason: "found_outside", evidence: found })
}

// ## The model's replies

fn life_of(lives: [Life], label: Label) -> read Life {
  lives[labels.find(label) else panic("unknown")]
}

fn reply(lines: [Text]) -> Text { "OK {lines.size}" + lines.map(line => "\n{line}").join("") }

fn by(scan: Scan) -> Text { "by {scan.time} {scan.depot} {scan.event}" }

fn Point.line(self) -> Text {
  place = "{@scan.time} {@scan.depot}"
  if @retracted_by is some(evidence) { return "{place} retracted {@scan.event} {by(evidence)}" }
  "{place} {if @is_direct { "seen" } else { "assumed" }} {@scan.event}"
}

fn Departure.line(self, container: Label) -> Text {
  "{@place.time} {@place.depot} left {container} {@reason} {by(@evidence)}"
}

fn expected_trace(whole: Life, span: Span) -> Text {
  points = whole.points.filter(point => span.from <= point.scan.time <= span.to)
  var lines = List<(Int, Moment, Text)>()
  for at, point in points {
    is_repeat = not point.is_direct
      and at > 0
      and points[at - 1].scan.depot == point.scan.depot
      and points[at - 1].stands() == point.stands()
    if not is_repeat { lines.push((point.leg, point.scan.time, point.line())) }
  }

  for stay in whole.stays {
    left = stay.departure else continue
    if left.reason != "unloaded" and span.from <= left.place.time <= span.to {
      lines.push((stay.leg, left.place.time, left.line(stay.container)))
    }
  }

  reply(lines.sorted_by(line => (line.0, line.1)).map(line => line.2))
}

fn expected_position(lives: [Life], label: Label, time: Moment) -> Text {
  points = life_of(lives, label).points
  point = points.last_where(each => each.stands() and each.scan.time <= time) else return reply([])
  var lines: List<Text> = [point.line()], inner = label
  loop {
    [stay] = life_of(lives, inner).stays.filter(stay => stay.from <= time <= stay.to) else break
    lines.push("in {stay.container}")
    inner = stay.container
  }

  reply(lines)
}

data Loss { item: Label, container: Label, departure: Departure }

fn is_scanned_elsewhere(whole: Life, after: Scan) -> Bool {
  later = whole.points.filter(point => point.is_direct and point.scan.time > after.time)
  not later.all(point => point.scan.depot == after.depot)
}

fn expected_loss(lives: [Life], item: Label) -> Loss? {
  whole = life_of(lives, item)
  own = whole.points.filter(point => point.is_direct).map(point => point.scan)
  move = try own.last_where(scan => is_move(own, scan, item))
  if move.event is :unload(pair) {
    departure = Departure { place: move, reason: "unloaded", evidence: move }
    return Loss { item, container: pair.container, departure }
  }

  stay = whole.stays[whole.stays.size - 1]
  container = stay.container
  if stay.departure is some(departure) { return Loss { item, container, departure } }

  last_scan = own[own.size - 1]
  if expected_loss(lives, container) is some(outer)
      and not ["unloaded", "guess"].has(outer.departure.reason)
      and outer.departure.evidence.time > last_scan.time
      and not is_scanned_elsewhere(life_of(lives, outer.item), after: outer.departure.evidence) {
    return outer
  }

  var place = last_scan
  for point in whole.points {
    words = "{point.scan.event}"
    is_drop = words.starts_with("UNLOAD") and words.ends_with(" {container}")
    if is_drop and point.stands() and point.scan.time > last_scan.time { place = point.scan }
  }

  Loss { item, container, departure: Departure { place, reason: "guess", evidence: place } }
}

fn expected_missing(lives: [Life], label: Label) -> Text {
  loss = expected_loss(lives, label) else return reply([])
  reply(["{loss.item} {loss.departure.line(loss.container)}"])
}

// ## The lists, as README.md defines them by the replies about each label

fn labels_in(scans: [Scan]) -> List<Label> {
  Set.of(scans.flat_map(scan => scan.event.labels())).keys().sorted_by(label => "{label}")
}

// `positions` has each label's reply to WHERE at that time.
fn expected_contents(
  scans: [Scan],
  positions: [(Label, Text)],
  container: Label,
  time: Moment,
) -> Text {
  var lines = List<(List<Text>, Text)>()
  for (item, position) in positions {
    levels = position.lines().filter_map(line => line.strip_prefix("in ")).map(name => "{name}")
    depth = levels.find("{container}") else continue
    loading = own_scans(scans, item)
        .last_where(scan => scan.time <= time and "{scan.event}".starts_with("LOAD {item} "))
      else panic("it's inside something")
    path = levels[..depth].reversed() + ["{item}"]
    lines.push((path, "{item} in {levels[0]} since {loading.time} {loading.depot}"))
  }

  reply(lines.sorted().map(line => line.1))
}

fn check_contents(state: State, scans: [Scan], time: Moment, position: fn(Label) -> Text) {
  positions = labels_in(scans).map(label => (label, position(label)))
  for (label, _) in positions {
    container = Container.of(label) else continue
    expect queries.answer(state, :contents(container, time))
      == expected_contents(scans, positions, container, time)
  }
}

// Whether the last direct scan is a SEEN at the depot, and no later movement elsewhere stands.
fn has_just_arrived(whole: Life, depot: Str) -> Bool {
  last = whole.points.last_where(point => point.is_direct)?.scan else return false
  later = whole.points.filter(point => point.scan.time > last.time and point.stands())
  last.event is :seen(_) and last.depot == depot and later.all(point => point.scan.depot == depot)
}

// `answers` has each label's reply to MISSING.
fn expected_short(scans: [Scan], answers: [(Label, Text)], depot: Str, span: Span) -> Text {
  var lines = List<(Moment, Text, Text)>()
  for (item, answer) in answers {
    line = answer.lines().get(1) else continue
    [named, _, _, "left", _, "emptied" | "opened" | "refilled", "by", ..] =
      line.words().list() else continue
    evidence = scans.first_where(scan => line.ends_with(by(scan))) else panic("it's a scan")
    is_unsolved = own_scans(scans, item).all(scan => scan.time < evidence.time)
    is_here = evidence.depot == depot and span.from <= evidence.time <= span.to
    if named != "{item}" or not is_here or not is_unsolved { continue }

    parcels = answers.count(((other, same)) => {
      other.kind is :parcel and same == answer and not has_just_arrived(life(scans, other), depot)
    })

    suffix = if item.kind is :parcel { "" } else { " parcels {parcels}" }
    if parcels > 0 { lines.push((evidence.time, "{item}", "{line}{suffix}")) }
  }

  reply(lines.sorted().map(line => line.2))
}

fn check_short(state: State, scans: [Scan], edit rng: random.Rng, missing: fn(Label) -> Text) {
  answers = labels_in(scans).map(label => (label, missing(label)))
  for depot in depots {
    if scans.all(scan => scan.depot != depot) {
      expect queries.answer(state, :short(depot, all_time)) fails :never_scanned
      continue
    }

    spans = List.filled_by(4, _ => {
      from = scans[rng.below(scans.size)].time
      Span { from, to: from + 1m * rng.below(5) }
    })

    for span in spans + [all_time] {
      expect queries.answer(state, :short(depot, span))
        == expected_short(scans, answers, depot, span)
    }
  }
}

// ## The tests

// The model always works out a whole life, so asking about short spans also tests that the server
// reads enough on either side of them.
fn check_against_model(state: State, scans: [Scan], edit rng: random.Rng) {
  lives = labels.map(label => life(scans, label))
  check_short(state, scans, edit rng, label => expected_missing(lives, label))
  for time in List.filled_by(minutes, n => minute(n)) + [all_time.to] {
    check_contents(state, scans, time, label => expected_position(lives, label, time))
  }

  for index, label in labels {
    if lives[index].points.is_empty() { continue }
    var tracker = Tracker(state), points = List<Point>()
    for at, each_leg in tracker.history(label, all_time, :full).legs {
      points.push(Point { scan: each_leg.start, leg: at, is_direct: true })
      for each in each_leg.assumed {
        points.push(Point {
          scan: each.scan,
          leg: at,
          is_direct: false,
          retracted_by: each.retracted_by,
        })
      }
    }

    expect points == lives[index].points
    expect queries.answer(state, :trace(label, all_time)) == expected_trace(lives[index], all_time)
    expect queries.answer(state, :missing(label)) == expected_missing(lives, label)
    for n in 0..=minutes {
      expect queries.answer(state, :position(label, minute(n)))
        == expected_position(lives, label, minute(n))
    }

    // A span that begins at the time of a point, or just before it, has something in it.
    for _ in 0..4 {
      from = points[rng.below(points.size)].scan.time - 1m * rng.below(2)
      span = Span { from, to: from + 1m * rng.below(5) }
      expect queries.answer(state, :trace(label, span)) == expected_trace(lives[index], span)
    }
  }
}

test "traces, positions and losses agree with the model" (seed: u64) {
  var rng = random.new(seed)
  scans = random_scans(edit rng)
  check_against_model(state_of(scans), scans, edit rng)
}

test "scans that share a moment agree with the model" (seed: u64) {
  var rng = random.new(seed)
  scans = random_tied_scans(edit rng)
  check_against_model(state_of(scans), scans, edit rng)
}

test "a bag that's filled while its containers move agrees with the model" (seed: u64) {
  var rng = random.new(seed)
  scans = random_scans_of_one_bag(edit rng)
  check_against_model(state_of(scans), scans, edit rng)
}

test "a bag that goes out and comes home agrees with the model" (seed: u64) {
  var rng = random.new(seed)
  scans = random_scans_of_round_trips(edit rng)
  check_against_model(state_of(scans), scans, edit rng)
}

test "a ride of many legs agrees with the model" (seed: u64) {
  var rng = random.new(seed)
  scans = random_scans_of_one_ride(edit rng)
  check_against_model(state_of(scans), scans, edit rng)
}

test "a ride that ends in an unloading agrees with the model" (seed: u64) {
  var rng = random.new(seed)
  scans = random_scans_of_a_vouched_ride(edit rng)
  check_against_model(state_of(scans), scans, edit rng)
}

test "parcels that are sighted before an EMPTY agree with the model" (seed: u64) {
  var rng = random.new(seed)
  scans = random_scans_of_a_sorting(edit rng)
  check_against_model(state_of(scans), scans, edit rng)
}

test "items that are scanned on and then off agree with the model" (seed: u64) {
  var rng = random.new(seed)
  scans = random_scans_of_transfers(edit rng)
  check_against_model(state_of(scans), scans, edit rng)
}

// The model is only given the scans that no VOID names, whenever that arrived.
test "every answer is as if the withdrawn scans had never been made" (seed: u64, is_ride: Bool) {
  var rng = random.new(seed)
  scans = if is_ride { random_scans_of_a_vouched_ride(edit rng) } else { random_scans(edit rng) }
  voids = rng.sample(scans, scans.size / 4).map(scan => match rng.below(6) {
    0 => Scan { ..scan, depot: depots[rng.below(depots.size)] }
    1 => Scan { ..scan, time: scan.time + 1us }
    else => scan
  })

  var reports = scans.map(scan => Report { action: :record, scan })
    + voids.map(scan => Report { action: :withdraw, scan })
  reports += rng.sample(reports, reports.size / 2)
  rng.shuffle(edit reports)
  var state = State.new()
  _ = state.apply_all(reports)

  standing = scans.filter(scan => not voids.has(scan))
  check_against_model(state, standing, edit rng)
  for label in labels {
    if own_scans(standing, label).is_empty() {
      expect queries.answer(state, :trace(label, all_time)) fails :never_scanned
    }
  }
}

test "CONTENTS never disagrees with WHERE, however often the bags are reused" (seed: u64) {
  var rng = random.new(seed)
  scans = random_scans_of_reused_bags(edit rng)
  state = state_of(scans)
  for time in List.filled_by(4, _ => minute(rng.below(minutes))) + [all_time.to] {
    check_contents(state, scans, time, label => queries.answer(state, :position(label, time)))
  }
}

test "SHORT has just the unsolved losses that MISSING gives, however often the bags are reused" (
  seed: u64,
) {
  var rng = random.new(seed)
  scans = random_scans_of_reused_bags(edit rng)
  state = state_of(scans)
  check_short(state, scans, edit rng, label => queries.answer(state, :missing(label)))
}

test "the lists agree with WHERE and MISSING, however crowded the stops are" (seed: u64) {
  set_time_limit(120s)
  var rng = random.new(seed)
  sparse = match each(0..5) {
    0 => random_scans(edit rng)
    1 => random_scans_of_a_vouched_ride(edit rng)
    2 => random_scans_of_one_bag(edit rng)
    3 => random_scans_of_a_sorting(edit rng)
    else => random_scans_of_reused_bags(edit rng)
  }

  scans = crowded(edit rng, sparse)
  state = state_of(scans)
  check_short(state, scans, edit rng, label => queries.answer(state, :missing(label)))
  for time in List.filled_by(6, _ => minute(rng.between(-60, 90))) + [all_time.to] {
    check_contents(state, scans, time, label => queries.answer(state, :position(label, time)))
  }

  // The lists show little of the legs behind them, so compare those too.
  for label in labels {
    var tracker = Tracker(state)
    whole = tracker.history(label, all_time, :full).legs
    outlined = tracker.history(label, all_time, :outline([])).legs
    expect outlined.map(leg => Leg { ..leg, assumed: [] })
      == whole.map(leg => Leg { ..leg, assumed: [] })
  }
}

test "nothing is said to be astray inside a container that has since been scanned elsewhere" (
  seed: u64,
  is_ride: Bool,
) {
  var rng = random.new(seed)
  scans = if is_ride { random_scans_of_one_ride(edit rng) } else { random_scans(edit rng) }
  state = state_of(scans)
  for label in labels {
    var tracker = Tracker(state)
    loss = losses.most_likely(edit tracker, label) else continue
    if loss.item == label { continue }

    // That goes for the containers between the item and the one that's named, too.
    evidence = loss.exit.evidence
    for container in containers_at(edit tracker, label, all_time.to) + [loss.item] {
      later = own_scans(scans, container).filter(scan => scan.time > evidence.time)
      expect later.all(scan => scan.depot == evidence.depot)
    }
  }
}

test "what a tracker has already followed changes none of its answers" (seed: u64, is_ride: Bool) {
  var rng = random.new(seed)
  state =
    state_of(if is_ride { random_scans_of_one_ride(edit rng) } else { random_scans(edit rng) })
  var used = Tracker(state)
  detail = each<Detail>(:full, :outline([]))
  for _ in 0..60 {
    (label, time) = (labels[rng.below(labels.size)], minute(rng.below(minutes)))
    span = Span { from: time, to: time }
    var fresh = Tracker(state)
    expect used.history(label, span, detail) == fresh.history(label, span, detail)
  }
}

test "no answer depends on the order of arrival, or on repeats" (seed: u64, has_ties: Bool) {
  var rng = random.new(seed)
  scans = if has_ties { random_tied_scans(edit rng) } else { random_scans(edit rng) }
  var jumbled = scans + rng.sample(scans, scans.size / 2)
  rng.shuffle(edit jumbled)
  (first, second) = (state_of(scans), state_of(jumbled))
  for label in labels {
    if own_scans(scans, label).is_empty() { continue }
    expect queries.answer(first, :trace(label, all_time))
      == queries.answer(second, :trace(label, all_time))
    expect queries.answer(first, :missing(label)) == queries.answer(second, :missing(label))
    if Container.of(label) is some(container) {
      query: Query = :contents(container, minute(rng.below(minutes)))
      expect queries.answer(first, query) == queries.answer(second, query)
    }
  }

  query: Query = :short(scans[0].depot, all_time)
  expect queries.answer(first, query) == queries.answer(second, query)
}
