// Finds what rode in a container. history.stet starts from one item and reads its container for it.
// This starts from the container, and reads that just once for all of its items.
import ./history { Tracker }
import ./legs { Exit, Sighting }
import ./moves
import ./reads { Reader }
import ./scan_terms { is_sorted, loads }
import ./scans { Label, Scan, Span, all_time }
import ./timelines { Timeline, count_until }
import ./trips

// `scans` are the item's own, from the LOAD that began the ride to the first one after the time
// that's asked about. `next_move` is only looked up for a ride in a cage or a truck.
pub type Ride { pub readonly item: Label, pub readonly scans: List<Scan>, next_move: Scan? }
  claim not @scans.is_empty() and is_sorted(@scans)

pub fn Ride.last_scan(self) -> read Scan { @scans[@scans.size - 1] }

// The rides in the container that may have been going on within the span, in the order that they
// began. It leaves out an item whose own scans show that it was out by the span's end.
pub fn find(edit reader: Reader, container: Label, span: Span) -> List<Ride> {
  claim if succeeds {
    every j, ride in result {
      every i in 0..j { result[i].item != ride.item }
    }
  }

  claim if succeeds {
    every ride in result { loads(ride.scans[0], ride.item) == container }
  }

  var rides = List<Ride>()
  found = loadings(edit reader, container, span)
  for at, (item, loading) in reverse found {
    invariant every ride in rides {
      every i in 0..at { found[i].0 != ride.item }
    }

    if ride_from(edit reader, item, container, loading, span.to) is some(ride) { rides.push(ride) }
  }

  rides
}

// How far back a container's scans have to be read, judging by those that were met so far, latest
// first. `opening` is the earliest of them that put a parcel into this bag or took one out.
type Horizon =
  | unknown(opening: Scan?)
  | at(Moment)  // Whatever was loaded before this time is out.

fn Horizon.meet(edit self, scan: Scan, container: Label) {
  :unknown(opening) = self else return
  if trips.ends_earlier_trips(scan, container, opening) {
    self = :at(scan.time)
  } else if container.kind is :bag
      and scan.event is :load(pair) | :unload(pair)
      and pair.container == container {
    self = :unknown(scan)
  }
}

// Each item whose latest scan with the container is a LOAD, and that LOAD, latest first. This reads
// back until the container's own scans show that every earlier trip was over before the span.
fn loadings(edit reader: Reader, container: Label, span: Span) -> List<(Label, Scan)> {
  claim if succeeds {
    every j, each in result {
      every i in 0..j { result[i].0 != each.0 }
    }
  }

  claim if succeeds {
    every each in result { loads(each.1, each.0) == container }
  }

  var found = List<(Label, Scan)>(), met = Set<Label>(), horizon = Horizon.unknown(none)
  for row in reader.state.scans_until(container, span.to) {
    invariant every j, each in found {
      met.has(each.0) and every i in 0..j { found[i].0 != each.0 }
    }

    reader.count_reads(1)
    scan = row.value()
    if horizon is :at(time) and scan.time < time { break }
    if scan.time <= span.from { horizon.meet(scan, container) }

    :load(pair) | :unload(pair) = scan.event else continue
    if pair.container != container { continue }
    if met.add(pair.item) and scan.event is :load(_) { found.push((pair.item, scan)) }
  }

  found
}

// Returns none if the item had its next move by `to`, or was in a bag and scanned at all.
fn ride_from(
  edit reader: Reader,
  item: Label,
  container: Label,
  loading: Scan,
  to: Moment,
) -> Ride? {
  claim if succeeds and result is some(ride) { ride.item == item and ride.scans[0] == loading }

  var scans = List<Scan>(), next_move: Scan? = none
  for row in reader.state.scans_from(item, loading.time) {
    reader.count_reads(1)
    scan = row.value()
    if scans.is_empty() and scan != loading { continue }
    if scans.last() is some(last) and last.time > scan.time { panic("the store is out of order") }
    scans.push(scan)
    if scans.size == 2 {
      if container.kind is not :bag { next_move = moves.next(edit reader, item, container, scans) }
      way_out = if container.kind is :bag { scan } else { next_move }
      if way_out is some(last) and last.time <= to { return none }
    }

    if scan.time > to { break }
  }

  if scans.is_empty() { panic("a LOAD is saved under its item too") }
  Ride { item, scans, next_move }
}

// A container's sightings, as far as they're needed to follow some rides in it until `to`.
pub type Route { container: Label, pub readonly to: Moment, timeline: Timeline }

// `rides` are in the order that they began.
pub fn Route.new(edit tracker: Tracker, container: Label, rides: [Ride], to: Moment) -> Route {
  require not rides.is_empty()
  claim if succeeds { result.to == to }

  // Once the last trip to begin is over, so are the others.
  latest = rides[rides.size - 1].scans[0]
  marks = rides.flat_map(ride => ride.scans.map(scan => scan.time)).sorted()
  last_move = moves.last(edit tracker.reader, container, before: latest.time)
  until =
    tracker.reader.trip_end(latest, container, last_move, limit: max(to, marks[marks.size - 1]))
  span = Span { from: rides[0].scans[0].time, to: until }
  Route {
    container,
    to,
    timeline: Timeline(container, tracker.history(container, span, :outline(marks)).sightings()),
  }
}

// Which of a container's sightings decide how a leg ends. A truck may have thousands of loose
// parcels, each of which adds sightings for all the others, so a leg is given as few as will do.
type Needs = every_sighting | emptyings | stops_until(Moment)

fn needs(item: Label, container: Label, next: Scan?) -> Needs {
  // Any sighting may seal a bag or end its trip, even one at the very moment that the leg starts.
  if container.kind is :bag { return :every_sighting }

  // The item's next scan is held against each place that the container had stopped at.
  if next is some(found) and not legs.only_emptyings_matter(item, container, next) {
    return :stops_until(found.time)
  }

  // It isn't scanned again, or is next unloaded from this container, so nothing can be retracted.
  :emptyings
}

// How a ride stands at the time that's asked about. `last_scan` is the item's own until then, and
// `exit` is from the leg that it starts.
pub data Outcome { last_scan: Scan, is_inside: Bool, exit: Exit? }

// Returns none if the ride had ended by the item's last scan until `to`.
pub fn Route.outcome(self, edit reader: Reader, ride: Ride) -> Outcome? {
  // A trip only ends after the last scan of an item that isn't scanned again.
  claim if succeeds and result?.exit is some(exit) and ride.scans[ride.scans.size - 1].time <= @to {
    every scan in ride.scans { scan.time < exit.evidence.time }
  }

  (item, scans) = (ride.item, ride.scans)
  last_move = moves.before_trip(edit reader, @container, scans[0])
  for at, start in scans {
    next = scans.get(at + 1)
    sightings = match needs(item, @container, next) {
      :every_sighting => @timeline.sightings[count_until(@timeline.sightings, start.time - 1us)..]
      :emptyings => @timeline.emptyings[count_until(@timeline.emptyings, start.time)..]
      :stops_until(to) => @timeline.outline(Span { from: start.time, to }, marks: [])[..]
    }

    leg = legs.follow(item, start, @container, last_move, sightings, next, ride.next_move)
    reader.count_passes(count_until(sightings, leg.trip_end else next?.time else all_time.to))
    if next is not some(found) or found.time > @to {
      is_inside = leg.container_at(@to) is not none
      return Outcome { last_scan: start, is_inside, exit: leg.exit }
    }

    if leg.exit is not none { break }
  }

  none
}

// An outline of what passes down to an item in a cage or a truck, if it's still inside at its last
// scan and is never scanned again. That's every sighting until the container's EMPTY.
pub fn Route.passed_down_after(self, edit reader: Reader, last_scan: Scan) -> List<Sighting> {
  var sightings = @timeline.outline(Span { from: last_scan.time, to: @to }, marks: [])
  reader.count_passes(sightings.size)
  if sightings.find_where(each => each.scan.event.empties(@container)) is some(at) {
    sightings.truncate(at + 1)
  }

  sightings
}
