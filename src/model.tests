// Compares the real answers with a slow model of README.md's rules, on arbitrary and often
// contradictory scans. The model reads every scan every time, and calls none of the real inference.
import random
import ./history { Reader }
import ./queries
import ./scans { Container, Event, Kind, Label, Name, Pair, Scan, Span, all_time }
import ./state { State }

const minutes = 24
const depots: List<Name> = ["A", "B", "C"]

const labels: List<Label> = [
  Label { kind: :parcel, name: "1" },
  Label { kind: :parcel, name: "2" },
  Label { kind: :bag, name: "1" },
  Label { kind: :bag, name: "2" },
  Label { kind: :cage, name: "1" },
  Label { kind: :truck, name: "1" },
  Label { kind: :truck, name: "2" },
]

fn minute(n: Int) -> Moment { Moment.from_seconds(60 * n) }

// Most scans are where the last one was, or hardly any would agree.
fn random_scans(edit rng: random.Rng) -> List<Scan> {
  route = List.filled_by(minutes / 4, _ => rng.below(depots.size))
  List.filled_by(rng.between(1, 40), _ => {
    at = rng.below(minutes)
    depot = depots[if rng.chance(0.8) { route[at / 4] } else { rng.below(depots.size) }]
    Scan { time: minute(at), depot, event: random_event(edit rng) }
  })
}

fn random_event(edit rng: random.Rng) -> Event {
  item = labels[rng.below(labels.size)]
  container = labels[rng.below(labels.size)]
  if not item.fits_in(container) { return :seen(item) }
  match rng.below(8) {
    0 => :empty(Container(container))
    1 | 2 => :unload(Pair { item, container })
    else => :load(Pair { item, container })
  }
}

// Crowds the scans into three moments, so that the order of ties decides most answers.
fn random_tied_scans(edit rng: random.Rng) -> List<Scan> {
  random_scans(edit rng).map(scan => Scan { ..scan, time: minute(rng.below(3)) })
}

// Follows one bag, which is mostly scanned at one depot while its containers are seen anywhere.
// Among all the labels, a bag's movement is hardly ever retracted while it's being filled.
fn random_scans_of_one_bag(edit rng: random.Rng) -> List<Scan> {
  (parcel, neighbor, bag, cage, truck) = (labels[0], labels[1], labels[2], labels[4], labels[5])
  packing: List<Event> = [
    :load(Pair { item: bag, container: if rng.chance(0.5) { cage } else { truck } }),
    :load(Pair { item: cage, container: truck }),
    :seen(truck),
    :load(Pair { item: parcel, container: bag }),
  ]
  List.filled_by(minutes / 2, at => {
    event: Event = packing.get(at) else match rng.below(6) {
      0 => :seen(truck)
      1 => :seen(cage)
      2 => :load(Pair { item: neighbor, container: bag })
      3 => :unload(Pair { item: neighbor, container: bag })
      else => random_event(edit rng)
    }

    strays = rng.chance(if event.labels().last() == bag { 0.1 } else { 0.7 })
    depot = depots[if strays { rng.below(depots.size) } else { 0 }]
    Scan { time: minute(at + rng.below(2)), depot, event }
  })
}

fn state_of(scans: [Scan]) -> State {
  var state = State.new()
  for scan in scans { _ = state.record(scan) }
  state
}

// ## The model

data Point { scan: Scan, is_direct: Bool, is_retracted: Bool = false }
data Stay { container: Label, from: Moment, to: Moment }
data Life { points: List<Point> = [], stays: List<Stay> = [] }

// How scans begin, in NOTES.md's order for those that have the same time.
const tie_order: List<Text> = [
  "UNLOAD cage:",
  "UNLOAD bag:",
  "UNLOAD parcel:",
  "EMPTY",
  "SEEN",
  "LOAD parcel:",
  "LOAD bag:",
  "LOAD cage:",
]

fn own_scans(scans: [Scan], label: Label) -> List<Scan> {
  var own = scans.filter(scan => "{scan.event}".words().has("{label}"))
  own.sort_by(scan => {
    words = "{scan.event} {scan.depot}"
    rank = tie_order.find_where(prefix => words.starts_with(prefix)) else panic("not a scan")
    (scan.time, rank, words)
  })

  own.dedup()
  own
}

fn life(scans: [Scan], label: Label) -> Life {
  own = own_scans(scans, label)
  var whole = Life {}, inside: Label? = none
  for at, scan in own {
    whole.points.push(Point { scan, is_direct: true })
    if scan.event is :load(pair) and pair.item == label { inside = pair.container }
    container = inside else continue
    next = own.get(at + 1)
    (points, left_at) = leg(label, scan, container, life(scans, container).points, next)
    whole.points.append(points.filter(point => point.scan.time < (next?.time else all_time.to)))
    last = next.map(found => found.time - 1us) else all_time.to
    whole.stays.push(Stay { container, from: scan.time, to: min(left_at else last, last) })
    if left_at is not none { inside = none }
  }

  whole
}

// Returns what's assumed, and when the item left if it did.
fn leg(
  item: Label,
  start: Scan,
  container: Label,
  outer: [Point],
  next: Scan?,
) -> (List<Point>, Moment?) {
  until = next?.time else all_time.to
  during = outer.filter(point => start.time <= point.scan.time <= until)
  loading = outer.last_where(
    point => point.scan.time < start.time and "{point.scan.event}".starts_with("LOAD {container} ")
  )
  was_loaded_elsewhere = loading is some(point) and point.scan.depot != start.depot
  var points = List<Point>(), has_ended = false
  for at, point in during {
    if point.scan.time == start.time { continue }
    words = "{point.scan.event}"
    is_sealed = container.kind is :bag
      and during[..at + 1].any(
        earlier => (earlier.scan.depot != start.depot
            and not (earlier.is_retracted and was_loaded_elsewhere))
          or "{earlier.scan.event}".starts_with("LOAD {container} ")
      )
    is_reopened = is_sealed and words.contains("LOAD parcel:") and words.ends_with(" {container}")
    has_ended = is_reopened or words == "EMPTY {container}"
    if not (is_reopened and words.starts_with("LOAD")) {
      points.push(Point { ..point, is_direct: false })
    }

    if has_ended { break }
  }

  route = [start] + points.filter(point => not point.is_retracted).map(point => point.scan)
  ended_at: Moment? = if has_ended { route[route.size - 1].time } else { none }
  found = next else return (points, ended_at)
  if "{found.event}" == "UNLOAD {item} {container}" { return (points, ended_at else found.time) }

  arrival = outer.first_where(point => point.scan.time > until and not point.is_retracted)
  visit = route.find_last_where(scan => scan.depot == found.depot)
  agrees = match visit {
    some(at) => at == route.size - 1
    none => has_ended or arrival?.scan.depot == found.depot
  }

  if not agrees {
    kept = route[..(visit else 0) + 1]
    for edit point in points { point.is_retracted = not kept.has(point.scan) }
    return (points, kept[kept.size - 1].time)
  }

  is_out = container.kind is :bag or "{found.event}".contains("LOAD {item} ")
  (points, ended_at else if is_out { found.time } else { none })
}

fn expected_position(lives: [Life], label: Label, time: Moment) -> Text {
  points = lives[labels.find(label) else panic("unknown")].points
  point =
    points.last_where(each => not each.is_retracted and each.scan.time <= time) else return "OK 0"
  basis = if point.is_direct { "seen" } else { "assumed" }
  var lines: List<Text> = ["{point.scan.time} {point.scan.depot} {basis} {point.scan.event}"]
  var inner = label
  loop {
    stays = lives[labels.find(inner) else panic("unknown")].stays.filter(
      stay => stay.from <= time <= stay.to
    )
    [stay] = stays else break
    lines.push("in {stay.container}")
    inner = stay.container
  }

  "OK {lines.size}\n{lines.join("\n")}"
}

// ## The tests

fn check_against_model(scans: [Scan]) {
  state = state_of(scans)
  lives = labels.map(label => life(scans, label))
  for index, label in labels {
    if lives[index].points.is_empty() { continue }
    var reader = Reader(state), points = List<Point>()
    for each_leg in reader.history(label, all_time).legs {
      points.push(Point { scan: each_leg.start, is_direct: true })
      for each in each_leg.assumed {
        points.push(Point { scan: each.scan, is_direct: false, is_retracted: not each.stands() })
      }
    }

    expect points == lives[index].points
    for n in 0..=minutes {
      expect queries.answer(state, :position(label, minute(n)))
        == expected_position(lives, label, minute(n))
    }
  }
}

test "histories and positions agree with the model" (seed: u64) {
  var rng = random.new(seed)
  check_against_model(random_scans(edit rng))
}

test "scans that share a moment agree with the model" (seed: u64) {
  var rng = random.new(seed)
  check_against_model(random_tied_scans(edit rng))
}

test "a bag that's filled while its containers move agrees with the model" (seed: u64) {
  var rng = random.new(seed)
  check_against_model(random_scans_of_one_bag(edit rng))
}

test "no answer depends on the order of arrival, or on repeats" (seed: u64, has_ties: Bool) {
  var rng = random.new(seed)
  scans = if has_ties { random_tied_scans(edit rng) } else { random_scans(edit rng) }
  var jumbled = scans + rng.sample(scans, scans.size / 2)
  rng.shuffle(edit jumbled)
  (first, second) = (state_of(scans), state_of(jumbled))
  for label in labels {
    if own_scans(scans, label).is_empty() { continue }
    expect queries.answer(first, :trace(label, all_time))
      == queries.answer(second, :trace(label, all_time))
    expect queries.answer(first, :missing(label)) == queries.answer(second, :missing(label))
  }
}
