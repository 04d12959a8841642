// The rules of inference. A label's life is a series of legs, each from one direct scan of it to
// the next, and everything that's assumed about it is assumed within one leg.
import ./scans { Label, Scan }
import ./trips { Ending, Trip }

// A scan that places a label, by reading it or something that it's inside.
pub data Sighting { scan: Scan, retracted_by: Scan? = none }

pub fn Sighting.stands(self) -> Bool { @retracted_by is none }

// How we know that an item is out of its container.
pub type Reason =
  | unloaded            // It was scanned out.
  | trip_ended(Ending)  // The container went on without it.
  | found_outside       // It was scanned where the container was, but can't have been inside.
  | found_elsewhere     // It was scanned where the container wasn't.
  | guess               // Nothing shows that it's out, but a tracer says that it's missing.

// `place` has the time and the depot at which the item most likely left.
pub data Exit { place: Scan, reason: Reason, evidence: Scan }

pub data Leg {
  start: Scan,
  container: Label? = none,      // What the item is in as the leg starts.
  assumed: List<Sighting> = [],  // The container's sightings that pass down to the item.
  exit: Exit? = none,
}

// The scan that places the item at a time within the leg, if that isn't the leg's own start.
pub fn Leg.assumed_at(self, time: Moment) -> Scan? {
  @assumed.last_where(each => each.stands() and each.scan.time <= time)?.scan
}

// What the item is directly inside at a time within the leg.
pub fn Leg.container_at(self, time: Moment) -> Label? {
  if @exit is some(exit) and time > exit.place.time { none } else { @container }
}

// Works out one leg of an item that starts it inside `container`. `sightings` are the container's,
// in order, from the time of `start` on. `next` is the item's next direct scan.
pub fn follow(
  item: Label,
  start: Scan,
  container: Label,
  sightings: [Sighting],
  next: Scan?,
) -> Leg {
  end = sightings.partition_point(each => next is not some(found) or each.scan.time <= found.time)
  var leg = carry(start, container, sightings[..end])
  if next is some(found) { leg.end_with(found, item, container, sightings[end..]) }
  leg
}

// Passes the container's sightings down until its trip ends.
fn carry(start: Scan, container: Label, sightings: [Sighting]) -> Leg {
  var leg = Leg { start, container }, trip = Trip(start, container)
  for sighting in sightings {
    ending = trip.advance(sighting.scan)

    // A refill belongs to the bag's next journey, but an opening is the last stop of this one.
    if sighting.scan.time > start.time and ending is not some(:refilled) {
      leg.assumed.push(sighting)
    }

    if ending is some(how) {
      leg.exit = Exit { place: leg.last_place(), reason: :trip_ended(how), evidence: sighting.scan }
      break
    }
  }

  leg
}

// The last place where the item was seen or is still assumed.
fn Leg.last_place(self) -> Scan { @assumed.last_where(each => each.stands())?.scan else @start }

// Holds what was assumed against the direct scan that ends the leg. `later` has the container's
// sightings after that.
fn Leg.end_with(edit self, found: Scan, item: Label, container: Label, later: [Sighting]) {
  if found.event is :unload(pair) and pair.item == item and pair.container == container {
    @exit = Exit { place: @exit?.place else found, reason: :unloaded, evidence: found }
  } else if @first_contradicted(found, later) is some(first) {
    for edit each in @assumed[first..] {
      if each.stands() { each.retracted_by = found }
    }

    @exit = Exit { place: @last_place(), reason: :found_elsewhere, evidence: found }
  } else if @exit is none and (container.kind is :bag or found.event.moves(item)) {
    // A label can be read in a cage or on a truck, but not through a bag.
    @exit = Exit { place: found, reason: :found_outside, evidence: found }
  }

  // A sighting at the very moment of a direct scan can contradict it, but never stands beside it.
  @assumed.retain(each => each.scan.time < found.time)
}

// Returns where the assumptions begin to be wrong, or none if the direct scan agrees with them.
fn Leg.first_contradicted(self, found: Scan, later: [Sighting]) -> Size? {
  if @last_place().depot == found.depot { return none }

  // If the container had been there, the item most likely stayed behind on its last visit.
  visit = @assumed.find_last_where(each => each.stands() and each.scan.depot == found.depot)
  if visit is some(at) { return at + 1 }
  if @start.depot == found.depot { return 0 }

  // After the container's trip had ended, the item was free to go anywhere.
  if @exit is not none { return none }

  // Contents are often scanned at a new depot just before their container is. Failing that, nothing
  // shows that the item ever travelled with it.
  arrival = later.first_where(each => each.stands())
  if arrival is some(sighting) and sighting.scan.depot == found.depot { none } else { 0 }
}
