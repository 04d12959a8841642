// Follows the rides of a container's items, for the lists. history.stet reads the container for
// each item that it's asked about, but this reads it just once for all of them.
import ./candidates { Candidate }
import ./history { Tracker }
import ./legs { Exit, Sighting }
import ./moves
import ./reads { Reader }
import ./scans { Label, Scan, Span, all_time }
import ./timelines { Timeline, count_until }

// A container's sightings, as far as they're needed to follow some candidates until `to`.
pub type Logbook { container: Label, pub readonly to: Moment, timeline: Timeline }

// `candidates` are in the order that they were loaded.
pub fn Logbook.new(
  edit tracker: Tracker,
  container: Label,
  candidates: [Candidate],
  to: Moment,
) -> Logbook {
  require not candidates.is_empty()
  claim if succeeds { result.to == to }

  // Once the last trip to begin is over, so are the others.
  latest = candidates[candidates.size - 1].scans[0]
  marks = candidates.flat_map(candidate => candidate.scans.map(scan => scan.time)).sorted()

  // `moves.before_trip` would infer the same, but would change the reads that a list is charged.
  last_move = moves.last(edit tracker.reader, container, before: latest.time)
  until =
    tracker.reader.trip_end(latest, container, last_move, limit: max(to, marks[marks.size - 1]))
  span = Span { from: candidates[0].scans[0].time, to: until }
  sightings = tracker.history(container, span, :outline(marks)).sightings()
  Logbook { container, to, timeline: Timeline(container, sightings) }
}

// Which of a container's sightings decide how a leg ends. A truck may have thousands of loose
// parcels, each of which adds sightings for all the others, so a leg is given as few as will do.
type Needs = every_sighting | emptyings | stops_until(Moment)

fn needs(item: Label, container: Label, next: Scan?) -> Needs {
  // Any sighting may seal a bag or end its trip, even one at the very moment that the leg starts.
  if container.kind is :bag { return :every_sighting }

  // The item's next scan is held against each place that the container had stopped at.
  if next is some(found) and not legs.only_emptyings_matter(item, container, next) {
    return :stops_until(found.time)
  }

  // It isn't scanned again, or is next unloaded from this container, so nothing can be retracted.
  :emptyings
}

// How a ride stands at the time that's asked about. `last_scan` is the item's own until then, and
// `exit` is from the leg that it starts.
pub data Outcome { last_scan: Scan, is_inside: Bool, exit: Exit? }

// Returns none if the ride had ended by the item's last scan until `to`.
pub fn Logbook.outcome(self, edit reader: Reader, candidate: Candidate) -> Outcome? {
  // A trip only ends after the last scan of an item that isn't scanned again.
  claim if succeeds
      and result?.exit is some(exit)
      and candidate.scans[candidate.scans.size - 1].time <= @to {
    every scan in candidate.scans { scan.time < exit.evidence.time }
  }

  (item, scans) = (candidate.item, candidate.scans)
  last_move = moves.before_trip(edit reader, @container, scans[0])
  for at, start in scans {
    next = scans.get(at + 1)
    sightings = match needs(item, @container, next) {
      :every_sighting => @timeline.sightings[count_until(@timeline.sightings, start.time - 1us)..]
      :emptyings => @timeline.emptyings[count_until(@timeline.emptyings, start.time)..]
      :stops_until(to) => @timeline.outline(Span { from: start.time, to }, marks: [])[..]
    }

    leg = legs.follow(item, start, @container, last_move, sightings, next, candidate.next_move)
    reader.count_passes(count_until(sightings, leg.trip_end else next?.time else all_time.to))
    if next is not some(found) or found.time > @to {
      is_inside = leg.container_at(@to) is not none
      return Outcome { last_scan: start, is_inside, exit: leg.exit }
    }

    if leg.exit is not none { break }
  }

  none
}

// An outline of what passes down to an item in a cage or a truck, if it's still inside at its last
// scan and is never scanned again. That's every sighting until the container's EMPTY.
pub fn Logbook.passed_down_after(self, edit reader: Reader, last_scan: Scan) -> List<Sighting> {
  var sightings = @timeline.outline(Span { from: last_scan.time, to: @to }, marks: [])
  reader.count_passes(sightings.size)
  if sightings.find_where(each => each.scan.event.empties(@container)) is some(at) {
    sightings.truncate(at + 1)
  }

  sightings
}
