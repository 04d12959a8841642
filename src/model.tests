// A slow model of the rules in README.md and NOTES.md, which agreement.tests holds the server
// against. It reads every scan every time, and calls none of the real inference.
import ./generators { labels }
import ./scans { Label, Scan, Span, all_time }

// ## A label's life

// `leg` counts the label's direct scans before the one that this is or follows.
pub data Point { scan: Scan, leg: Int, is_direct: Bool, retracted_by: Scan? = none }

pub data Departure { place: Scan, reason: Text, evidence: Scan }
pub data Stay { container: Label, leg: Int, from: Moment, to: Moment, departure: Departure? }
pub data Life { points: List<Point> = [], stays: List<Stay> = [] }

fn Point.stands(self) -> Bool { @retracted_by is none }

// How scans begin, in NOTES.md's order for those that have the same time.
const tie_order: List<Text> = [
  "UNLOAD cage:",
  "UNLOAD bag:",
  "UNLOAD parcel:",
  "EMPTY",
  "SEEN",
  "LOAD parcel:",
  "LOAD bag:",
  "LOAD cage:",
]

pub fn own_scans(scans: [Scan], label: Label) -> List<Scan> {
  var own = scans.filter(scan => "{scan.event}".words().has("{label}"))
  own.sort_by(scan => {
    words = "{scan.event} {scan.depot}"
    rank = tie_order.find_where(prefix => words.starts_with(prefix)) else panic("not a scan")
    (scan.time, rank, words)
  })

  own.dedup()
  own
}

// Whether one of the label's own scans loads it, or is an UNLOAD of it that isn't trailing.
fn is_move(own: [Scan], scan: Scan, label: Label) -> Bool {
  if not "{scan.event}".starts_with("UNLOAD {label} ") {
    return "{scan.event}".starts_with("LOAD {label} ")
  }

  earlier = own[..own.find(scan) else panic("it's one of them")]
  loadings = earlier.filter(each => "{each.event}".starts_with("LOAD {label} "))
  [before, latest] = loadings.last_items(2) else return true
  is_trailing = "UN{latest.event}" != "{scan.event}"
    and not "{latest.event}".starts_with("LOAD {label} bag:")
    and latest.depot == scan.depot
    and scan.time - latest.time <= 10m
    and "UN{before.event}" == "{scan.event}"
  not is_trailing
}

pub fn life(scans: [Scan], label: Label) -> Life {
  own = own_scans(scans, label)
  var whole = Life {}, inside: Label? = none
  for at, scan in own {
    whole.points.push(Point { scan, leg: at, is_direct: true })
    if scan.event is :load(pair) and pair.item == label { inside = pair.container }
    container = inside else continue
    next = own.get(at + 1)
    outer = life(scans, container).points
    (passed, ended) = trip(scan, container, outer, next?.time else all_time.to)
    move = own[at + 1..].first_where(later => is_move(own, later, label))
    is_vouched = container.kind is :cage | :truck
      and move is some(unloading)
      and "{unloading.event}" == "UNLOAD {label} {container}"
    is_moved = next is some(found) and is_move(own, found, label)
    (points, departure) =
      leg(label, scan, container, outer, passed, ended, next, is_vouched, is_moved)
    last = next.map(found => found.time - 1us) else all_time.to
    for point in points {
      if point.scan.time <= last {
        whole.points.push(Point { ..point, leg: at, is_direct: false })
      }
    }

    var to = min(departure?.place.time else last, last)
    if ended is some(end) { to = min(to, end.evidence.time - 1us) }
    whole.stays.push(Stay { container, leg: at, from: scan.time, to, departure })
    if departure is not none { inside = none }
  }

  whole
}

// Returns the container's points that pass down, and how its trip ended if it did.
fn trip(start: Scan, container: Label, outer: [Point], until: Moment) -> (List<Point>, Departure?) {
  during = outer.filter(point => start.time <= point.scan.time <= until)
  loading = outer.last_where(
    point => point.scan.time < start.time and "{point.scan.event}".starts_with("LOAD {container} ")
  )
  was_loaded_elsewhere = loading is some(point) and point.scan.depot != start.depot
  var points = List<Point>(), ending: (Text, Scan)? = none
  for at, point in during {
    if point.scan.time == start.time { continue }
    words = "{point.scan.event}"
    is_sealed = container.kind is :bag
      and during[..at + 1].any(
        earlier => (earlier.scan.depot != start.depot
            and (earlier.stands() or not was_loaded_elsewhere))
          or "{earlier.scan.event}".starts_with("LOAD {container} ")
      )
    is_reopened = is_sealed and words.contains("LOAD parcel:") and words.ends_with(" {container}")
    if is_reopened and words.starts_with("LOAD") {
      ending = ("refilled", point.scan)
      break
    }

    points.push(point)
    if is_reopened or words == "EMPTY {container}" {
      ending = (if is_reopened { "opened" } else { "emptied" }, point.scan)
      break
    }
  }

  place = points.last_where(point => point.stands())?.scan else start
  (points, ending.map(((reason, evidence)) => Departure { place, reason, evidence }))
}

// Holds the trip against the next scan. Returns what's assumed, and how the item left if it did.
fn leg(
  item: Label,
  start: Scan,
  container: Label,
  outer: [Point],
  take points: List<Point>,
  ended: Departure?,
  next: Scan?,
  is_vouched: Bool,
  is_moved: Bool,
) -> (List<Point>, Departure?) {
  route = [start] + points.filter(point => point.stands()).map(point => point.scan)
  found = next else return (points, ended)
  if "{found.event}" == "UNLOAD {item} {container}" {
    return (
      points,
      Departure { place: ended?.place else found, reason: "unloaded", evidence: found },
    )
  }

  if item.kind is :bag
      and "{start.event}" == "LOAD {item} {container}"
      and "{found.event}".starts_with("LOAD parcel:")
      and found.depot == start.depot
      and ended is some(emptying)
      and emptying.evidence.time < found.time {
    return (points, ended)
  }

  arrival = outer.first_where(point => point.scan.time > found.time and point.stands())
  visit = route.find_last_where(scan => scan.depot == found.depot)
  agrees = match visit {
    some(at) => at == route.size - 1
    none if ended is some(departure) => departure.place.time < found.time
    none => is_vouched or arrival?.scan.depot == found.depot
  }

  if not agrees {
    kept = route[..(visit else 0) + 1]
    for edit point in points {
      if point.stands() and not kept.has(point.scan) { point.retracted_by = found }
    }

    return (
      points,
      Departure { place: kept[kept.size - 1], reason: "found_elsewhere", evidence: found },
    )
  }

  is_out = container.kind is :bag or is_moved
  if ended is not none or not is_out { return (points, ended) }
  (points, Departure { place: found, reason: "found_outside", evidence: found })
}

// ## The model's replies

fn life_of(lives: [Life], label: Label) -> read Life {
  lives[labels.find(label) else panic("unknown")]
}

fn reply(lines: [Text]) -> Text { "OK {lines.size}" + lines.map(line => "\n{line}").join("") }

fn by(scan: Scan) -> Text { "by {scan.time} {scan.depot} {scan.event}" }

fn Point.line(self) -> Text {
  place = "{@scan.time} {@scan.depot}"
  if @retracted_by is some(evidence) { return "{place} retracted {@scan.event} {by(evidence)}" }
  "{place} {if @is_direct { "seen" } else { "assumed" }} {@scan.event}"
}

fn Departure.line(self, container: Label) -> Text {
  "{@place.time} {@place.depot} left {container} {@reason} {by(@evidence)}"
}

pub fn expected_trace(whole: Life, span: Span) -> Text {
  points = whole.points.filter(point => span.from <= point.scan.time <= span.to)
  var lines = List<(Int, Moment, Text)>()
  for at, point in points {
    is_repeat = not point.is_direct
      and at > 0
      and points[at - 1].scan.depot == point.scan.depot
      and points[at - 1].stands() == point.stands()
    if not is_repeat { lines.push((point.leg, point.scan.time, point.line())) }
  }

  for stay in whole.stays {
    left = stay.departure else continue
    if left.reason != "unloaded" and span.from <= left.place.time <= span.to {
      lines.push((stay.leg, left.place.time, left.line(stay.container)))
    }
  }

  reply(lines.sorted_by(line => (line.0, line.1)).map(line => line.2))
}

pub fn expected_position(lives: [Life], label: Label, time: Moment) -> Text {
  points = life_of(lives, label).points
  point = points.last_where(each => each.stands() and each.scan.time <= time) else return reply([])
  var lines: List<Text> = [point.line()], inner = label
  loop {
    [stay] = life_of(lives, inner).stays.filter(stay => stay.from <= time <= stay.to) else break
    lines.push("in {stay.container}")
    inner = stay.container
  }

  reply(lines)
}

data Loss { item: Label, container: Label, departure: Departure }

fn is_scanned_elsewhere(whole: Life, after: Scan) -> Bool {
  later = whole.points.filter(point => point.is_direct and point.scan.time > after.time)
  not later.all(point => point.scan.depot == after.depot)
}

fn expected_loss(lives: [Life], item: Label) -> Loss? {
  whole = life_of(lives, item)
  own = whole.points.filter(point => point.is_direct).map(point => point.scan)
  move = try own.last_where(scan => is_move(own, scan, item))
  if move.event is :unload(pair) {
    departure = Departure { place: move, reason: "unloaded", evidence: move }
    return Loss { item, container: pair.container, departure }
  }

  stay = whole.stays[whole.stays.size - 1]
  container = stay.container
  if stay.departure is some(departure) { return Loss { item, container, departure } }

  last_scan = own[own.size - 1]
  if expected_loss(lives, container) is some(outer)
      and not ["unloaded", "guess"].has(outer.departure.reason)
      and outer.departure.evidence.time > last_scan.time
      and not is_scanned_elsewhere(life_of(lives, outer.item), after: outer.departure.evidence) {
    return outer
  }

  var place = last_scan
  for point in whole.points {
    words = "{point.scan.event}"
    is_drop = words.starts_with("UNLOAD") and words.ends_with(" {container}")
    if is_drop and point.stands() and point.scan.time > last_scan.time { place = point.scan }
  }

  Loss { item, container, departure: Departure { place, reason: "guess", evidence: place } }
}

pub fn expected_missing(lives: [Life], label: Label) -> Text {
  loss = expected_loss(lives, label) else return reply([])
  reply(["{loss.item} {loss.departure.line(loss.container)}"])
}

// ## The lists, as README.md defines them by the replies about each label

pub fn labels_in(scans: [Scan]) -> List<Label> {
  Set.of(scans.flat_map(scan => scan.event.labels())).keys().sorted_by(label => "{label}")
}

// `positions` has each label's reply to WHERE at that time.
pub fn expected_contents(
  scans: [Scan],
  positions: [(Label, Text)],
  container: Label,
  time: Moment,
) -> Text {
  var lines = List<(List<Text>, Text)>()
  for (item, position) in positions {
    levels = position.lines().filter_map(line => line.strip_prefix("in ")).map(name => "{name}")
    depth = levels.find("{container}") else continue
    loading = own_scans(scans, item)
        .last_where(scan => scan.time <= time and "{scan.event}".starts_with("LOAD {item} "))
      else panic("it's inside something")
    path = levels[..depth].reversed() + ["{item}"]
    lines.push((path, "{item} in {levels[0]} since {loading.time} {loading.depot}"))
  }

  reply(lines.sorted().map(line => line.1))
}

// Whether the last direct scan is a SEEN at the depot, and no later movement elsewhere stands.
fn has_just_arrived(whole: Life, depot: Str) -> Bool {
  last = whole.points.last_where(point => point.is_direct)?.scan else return false
  later = whole.points.filter(point => point.scan.time > last.time and point.stands())
  last.event is :seen(_) and last.depot == depot and later.all(point => point.scan.depot == depot)
}

// `answers` has each label's reply to MISSING.
pub fn expected_short(scans: [Scan], answers: [(Label, Text)], depot: Str, span: Span) -> Text {
  var lines = List<(Moment, Text, Text)>()
  for (item, answer) in answers {
    line = answer.lines().get(1) else continue
    [named, _, _, "left", _, "emptied" | "opened" | "refilled", "by", ..] =
      line.words().list() else continue
    evidence = scans.first_where(scan => line.ends_with(by(scan))) else panic("it's a scan")
    is_unsolved = own_scans(scans, item).all(scan => scan.time < evidence.time)
    is_here = evidence.depot == depot and span.from <= evidence.time <= span.to
    if named != "{item}" or not is_here or not is_unsolved { continue }

    parcels = answers.count(((other, same)) => {
      other.kind is :parcel and same == answer and not has_just_arrived(life(scans, other), depot)
    })

    suffix = if item.kind is :parcel { "" } else { " parcels {parcels}" }
    if parcels > 0 { lines.push((evidence.time, "{item}", "{line}{suffix}")) }
  }

  reply(lines.sorted().map(line => line.2))
}
