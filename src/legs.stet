// The rules of inference. A label's life is a series of legs, each from one direct scan of it to
// the next, and everything that's assumed about it is assumed within one leg.
import ./scan_terms { empties, ends_ride, fills, loads_or_unloads, unpacks }
import ./scans { Label, Scan }
import ./trips { Ending, Trip }

part leg_terms, proofs/short_reads, proofs/lists

// A scan that places a label, by reading it or something that it's inside.
pub data Sighting { scan: Scan, retracted_by: Scan? = none }

pub fn Sighting.stands(self) -> Bool { @retracted_by is none }

// How we know that an item is out of its container.
pub type Reason =
  | unloaded            // It was scanned out.
  | trip_ended(Ending)  // The container went on without it.
  | found_outside       // It was scanned where the container was, but can't have been inside.
  | found_elsewhere     // It was scanned where the container wasn't.
  | guess               // Nothing shows that it's out, but a tracer says that it's missing.

// `place` has the time and the depot at which the item most likely left.
pub data Exit { place: Scan, reason: Reason, evidence: Scan }

pub data Leg {
  start: Scan,
  container: Label? = none,      // What the item is in as the leg starts.
  assumed: List<Sighting> = [],  // The container's sightings that pass down to the item.
  exit: Exit? = none,
  trip_end: Moment? = none,  // When the container went on without it, whatever the exit says.
}

// The scan that places the item at a time within the leg, if that isn't the leg's own start.
pub fn Leg.assumed_at(self, time: Moment) -> Scan? {
  // It's the latest until then that stands.
  claim result is not some(place) or (place.time <= time and @assumed.has(Sighting { scan: place }))
  claim every each in @assumed {
    if is_in_order(@assumed) and each.retracted_by is none and each.scan.time <= time {
      result is some(place) and each.scan.time <= place.time
    }
  }

  @assumed.last_where(each => each.stands() and each.scan.time <= time)?.scan
}

// What the item is directly inside at a time within the leg.
pub fn Leg.container_at(self, time: Moment) -> Label? {
  // The item was still inside at the exit's place, unless the trip ended at that same moment.
  has_left =
    (@exit is some(exit) and time > exit.place.time) or (@trip_end is some(end) and time >= end)
  if has_left { none } else { @container }
}

// Works out one leg of an item that starts it inside `container`. `sightings` are the container's,
// in order, from the time of `start` on, and `last_move` is its last move before then. Those at
// that very time only matter in a bag, which they may seal. `next` is the item's next direct scan,
// and `next_move` is its next move, however far off that is. A trailing UNLOAD isn't a move (see
// moves.stet), so it's just a direct scan here.
//
// The claims are grouped by the numbers of the rules in NOTES.md.
pub fn follow(
  item: Label,
  start: Scan,
  container: Label,
  last_move: Scan?,
  sightings: [Sighting],
  next: Scan?,
  next_move: Scan?,
) -> Leg {
  proved require is_in_order(sightings) and (next is not some(found) or start.time <= found.time)
  claim result.start == start and result.container == container
  claim is_in_order(result.assumed)

  // ### Rule 1. A direct scan outranks an inferred position

  // Nothing is assumed at or beyond the moment of a direct scan.
  claim every each in result.assumed {
    start.time < each.scan.time and (next is not some(found) or each.scan.time < found.time)
  }

  // Nor is the item said to have left at one depot just as it was scanned at another. An unloading
  // is reported as itself, and the leg's start is a direct scan too.
  claim next is not some(found) or exit_yields_to(result, found)

  // ### Rule 2. Nothing is in two containers at once

  // Going into a container, or coming out of one, takes the item out of this one.
  claim if next is some(found) and takes_out(found, item, container, next_move) {
    result.exit is not none
  }

  // It leaves after it went in and no later than its next scan, so its stays can't overlap.
  claim leaves_in_time(result, next)

  // Nothing that stands is later than its leaving.
  claim nothing_stands_after_exit(result)

  // ### Rule 3. A reused bag doesn't pass its new journeys on

  // No sighting passes down from after the trip's end, and the item is then out.
  claim stops_in_time(start, container, last_move, sightings, result.assumed)
  claim if not lasts_until(start, container, last_move, sightings, next) { result.exit is not none }

  // From the very moment that the trip ends, it isn't inside, so it's in nothing that the container
  // is then put into.
  claim every at, ending in sightings {
    if not trip_lasts(start, container, last_move, sightings, at + 1)
        and (next is not some(found) or ending.scan.time <= found.time) {
      every time: Moment { time < ending.scan.time or result.container_at(time) is none }
    }
  }

  // **No borrowed journey.** Wherever a bag was last loaded and whatever was retracted, once it's
  // known to have been sent on, nothing passes down from its next filling onward.
  claim every at, filling in sightings {
    if container.kind is :bag
        and fills(filling.scan, container)
        and filling.scan.time > start.time
        and (any i, each in sightings {
          i <= at and shows_departure(each, container, start.depot)
        }) {
      comes_from(result.assumed, sightings, at)
    }
  }

  // ### Rule 4. An item goes wherever its container goes

  // Until the item is scanned or its trip ends, every sighting passes down.
  claim if next is none and trip_lasts(start, container, last_move, sightings, sightings.size) {
    result.exit is none and result.assumed == sightings.filter(each => each.scan.time > start.time)
  }

  // If the trip does end, the sightings until then still pass down, and the item left at the last
  // of them that stands.
  claim every at in 0..sightings.size {
    if next is none
        and trip_lasts(start, container, last_move, sightings, at)
        and not trip_lasts(start, container, last_move, sightings, at + 1) {
      ends_at(result, container, sightings, at)
    }
  }

  // Until it leaves or the trip ends, it is inside.
  claim every time: Moment {
    if (result.exit is not some(exit) or time <= exit.place.time)
        and lasts_through(start, container, last_move, sightings, time) {
      result.container_at(time) == container
    }
  }

  // **Nothing is made up or revived.** Each assumption is one of the container's sightings. One
  // that was retracted for the container stays so, and any other is only retracted by the next
  // scan.
  claim every each in result.assumed {
    any source in sightings { is_passed_on(source, each, next) }
  }

  // ### Rule 4. What the item's next scan contradicts is retracted

  // **No false retraction.** A scan that agrees with the container's route retracts nothing. Nor
  // does it take the item out, unless it moves it or the container is a bag.
  claim if next is some(found)
      and lasts_until(start, container, last_move, sightings, found)
      and agrees(item, start, container, sightings, found, next_move) {
    result.assumed == route(start, sightings, found).filter(each => each.scan.time < found.time)
      and if container.kind is :bag or takes_out(found, item, container, next_move) {
        result.exit?.place == found
      } else {
        result.exit is none
      }
  }

  // **On the route.** If the item turns up at a depot on its assumed route, and isn't being
  // unloaded, the only movements that still stand are those that led the container there. A bag
  // that has come home is the exception.
  claim if next is some(found)
      and not unpacks(found, container)
      and not comes_home(item, result, found) {
    if visits(result, found.depot) { all_lead_to(result.assumed, sightings, found) }
  }

  // If the container has moved on from that depot, the item left it there.
  claim if next is some(found)
      and lasts_until(start, container, last_move, sightings, found)
      and has_called(start, sightings, found)
      and not agrees(item, start, container, sightings, found, next_move) {
    result.exit is some(exit)
      and exit.reason is :found_elsewhere
      and exit.place.depot == found.depot
  }

  // An item that stayed behind on the way keeps the movements that took it there.
  claim every at, there in sightings {
    if next is some(found)
        and trip_lasts(start, container, last_move, sightings, at + 1)
        and there.retracted_by is none
        and there.scan.depot == found.depot
        and there.scan.time < found.time {
      every each in sightings {
        if each.scan.time > start.time and leads_to(each, there) { result.assumed.has(each) }
      }
    }
  }

  // **Off the route.** If it turns up at a depot that its container hadn't reached and isn't next
  // seen at, it never travelled with it, unless an unloading vouches for the ride.
  claim if next is some(found)
      and lasts_until(start, container, last_move, sightings, found)
      and not unpacks(found, container)
      and not has_called(start, sightings, found)
      and not calls_next(sightings, found)
      and not vouches(next_move, item, container) {
    result.exit == Exit { place: start, reason: :found_elsewhere, evidence: found }
      and every each in result.assumed { each.retracted_by is not none }
  }

  // **No erased journey.** If an EMPTY ended a bag's ride before it was refilled at home, the leg
  // is just what it would be with no refill.
  claim every at in 0..sightings.size {
    if next is some(found)
        and is_refilled_at_home(item, start, found)
        and sightings[at].scan.time < found.time
        and trip_lasts(start, container, last_move, sightings, at)
        and not trip_lasts(start, container, last_move, sightings, at + 1) {
      ends_at(result, container, sightings, at)
    }
  }

  // ### Rule 5. A bag's missed unloading doesn't cost its next parcels their journey

  // A bag that was brought to a depot and filled there keeps its parcel, for as long as nothing
  // that stands shows it to have been sent on or emptied.
  claim if next is none
      and was_loaded_elsewhere(start, last_move)
      and stays_put(container, start.depot, sightings) {
    result.exit is none
  }

  // ### Rule 6. A missed arrival doesn't take out an item that's next scanned off

  // An item that's next scanned off this cage or truck only leaves on the way if the trip ends, or
  // if it stayed behind where the container had been.
  claim if vouches(next_move, item, container)
      and next is some(found)
      and not takes_out(found, item, container, next_move)
      and lasts_until(start, container, last_move, sightings, found) {
    result.exit is not some(exit)
      or (exit.place.depot == found.depot and has_called(start, sightings, found))
  }

  // Unless the trip ended, it's only `found_elsewhere` at the depot where it's said to have left.
  claim if vouches(next_move, item, container) { is_never_off_route(result) }

  // ### The code

  end = leg_size(sightings, next)
  var leg = carry(start, container, last_move, sightings[..end])

  // The trip's end among the sightings that were carried is its end among them all.
  prove every at in 0..end {
    trip_lasts(start, container, last_move, sightings[..end], at + 1)
      == trip_lasts(start, container, last_move, sightings, at + 1)
  }

  if next is some(found) {
    // These restate the claims' terms, which are about `sightings`, in terms of what was carried.
    spec lasts = lasts_until(start, container, last_move, sightings, found)
    prove if lasts {
      trip_lasts(start, container, last_move, sightings[..end], end)
    }

    prove sightings[..end].filter(each => each.scan.time > start.time)
      == route(start, sightings, found)

    prove if lasts {
      visits(leg, found.depot) == has_called(start, sightings, found)
    }

    prove every at, there in sightings {
      if trip_lasts(start, container, last_move, sightings, at + 1)
          and there.scan.time < found.time {
        every i, each in sightings {
          if i <= at and each.scan.time > start.time { leg.assumed.has(each) }
        }
      }
    }

    prove every at in 0..end {
      if trip_lasts(start, container, last_move, sightings, at)
          and not trip_lasts(start, container, last_move, sightings, at + 1) {
        ends_at(leg, container, sightings, at)
      }
    }

    leg.end_with(found, item, container, sightings[end..], next_move)
  }

  leg
}

// Whether the container's EMPTY scans alone decide how a leg ends, and when the item is inside.
pub fn only_emptyings_matter(item: Label, container: Label, next: Scan?) -> Bool {
  container.kind is not :bag and (next is not some(found) or found.event.unloads(item, container))
}

// How many of the sightings fall within a leg that `next` ends.
fn leg_size(sightings: [Sighting], next: Scan?) -> Size {
  sightings.partition_point(each => next is not some(found) or each.scan.time <= found.time)
}

// Passes the container's sightings down until its trip ends.
fn carry(start: Scan, container: Label, last_move: Scan?, sightings: [Sighting]) -> Leg {
  proved require is_in_order(sightings)
  claim result.start == start and result.container == container
  claim every each in result.assumed { start.time < each.scan.time }
  claim every each in result.assumed { sightings.has(each) }
  claim is_in_order(result.assumed)
  claim result.exit is not some(exit) or is_place_of(result, exit.place)
  claim result.exit is not some(exit) or exit.place.depot == last_depot(start, result.assumed)
  claim nothing_stands_after_exit(result) and leaves_by_trip_end(result)
  claim (result.exit is none) == trip_lasts(start, container, last_move, sightings, sightings.size)
  claim passes_down(start, container, last_move, sightings, result.assumed)
  claim stops_in_time(start, container, last_move, sightings, result.assumed)
  claim if trip_lasts(start, container, last_move, sightings, sightings.size) {
    result.exit is none
      and result.trip_end is none
      and result.assumed == sightings.filter(each => each.scan.time > start.time)
  }

  claim every at in 0..sightings.size {
    if trip_lasts(start, container, last_move, sightings, at)
        and not trip_lasts(start, container, last_move, sightings, at + 1) {
      ends_at(result, container, sightings, at)
    }
  }

  claim every at, each in sightings {
    trip_lasts(start, container, last_move, sightings, at + 1)
      or (result.trip_end is some(end) and end <= each.scan.time)
  }

  claim result.trip_end is not some(end)
    or not lasts_through(start, container, last_move, sightings, end)

  var leg = Leg { start, container }, trip = Trip(start, container, last_move)
  for done, sighting in sightings {
    invariant trip.is_sealed == was_dispatched(start, container, last_move, sightings, done)
    invariant trip_lasts(start, container, last_move, sightings, done)

    // What's assumed so far is just the sightings so far that came after the start.
    invariant comes_from(leg.assumed, sightings, done)
    invariant leg.assumed == sightings[..done].filter(each => each.scan.time > start.time)

    ending = trip.advance(sighting.scan, sighting.stands())

    // A refill belongs to the bag's next journey, but an opening is the last stop of this one.
    if sighting.scan.time > start.time and ending is not some(:refilled) {
      leg.assumed.push(sighting)
    }

    if ending is some(how) {
      leg.exit = Exit { place: leg.last_place(), reason: :trip_ended(how), evidence: sighting.scan }
      leg.trip_end = sighting.scan.time
      break
    }
  }

  leg
}

// The last place where the item was seen or is still assumed.
fn Leg.last_place(self) -> Scan {
  claim is_place_of(self, result)
  claim if is_in_order(@assumed) { nothing_stands_after(@assumed, result.time) }

  @assumed.last_where(each => each.stands())?.scan else @start
}

// Holds what was assumed against the direct scan that ends the leg. `later` has the container's
// sightings after that.
fn Leg.end_with(
  edit self,
  found: Scan,
  item: Label,
  container: Label,
  later: [Sighting],
  next_move: Scan?,
) {
  proved require is_in_order(@assumed)
    and leaves_in_time(self, found)
    and nothing_stands_after_exit(self)
    and leaves_by_trip_end(self)
  proved require @start.time <= found.time
    and every each in @assumed { @start.time < each.scan.time <= found.time }
  claim @start == old @start and @container == old @container and @trip_end == old @trip_end

  // Rules 1 and 2.
  claim keeps_to_its_time(self, found) and nothing_stands_after_exit(self)
  claim if (old @exit) is not some(exit) or exit.place.depot == last_depot(@start, old @assumed) {
    exit_yields_to(self, found)
  }

  claim if takes_out(found, item, container, next_move) or old @exit is not none {
    @exit is not none
  }

  // Rule 4: nothing is made up or revived.
  claim every each in @assumed {
    any earlier in old @assumed { is_passed_on(earlier, each, found) }
  }

  // Rules 4 and 6: a scan that agrees retracts nothing.
  claim if old @exit is none
      and ((loads_or_unloads(found, item) and unpacks(found, container))
        or last_depot(@start, old @assumed) == found.depot
        or (not visits(old self, found.depot)
          and (vouches(next_move, item, container) or begins_at(later, found.depot)))) {
    @assumed == (old @assumed).filter(each => each.scan.time < found.time)
      and if container.kind is :bag or takes_out(found, item, container, next_move) {
        @exit?.place == found
      } else {
        @exit is none
      }
  }

  // Rule 4: a scan on the route leaves just the movements that led there.
  claim if not unpacks(found, container)
      and not comes_home(item, self, found)
      and visits(self, found.depot) {
    all_lead_to(@assumed, old @assumed, found)
  }

  claim if not (loads_or_unloads(found, item) and unpacks(found, container))
      and not comes_home(item, self, found)
      and visits(old self, found.depot)
      and last_depot(@start, old @assumed) != found.depot {
    @exit is some(exit) and exit.reason is :found_elsewhere and exit.place.depot == found.depot
  }

  claim every there in old @assumed {
    if there.retracted_by is none
        and there.scan.depot == found.depot
        and there.scan.time < found.time {
      every each in old @assumed {
        if leads_to(each, there) { @assumed.has(each) }
      }
    }
  }

  // Rule 4: a scan off the route retracts them all.
  claim if old @exit is none
      and not unpacks(found, container)
      and not visits(old self, found.depot)
      and not begins_at(later, found.depot)
      and not vouches(next_move, item, container) {
    @exit == Exit { place: @start, reason: :found_elsewhere, evidence: found }
      and every each in @assumed { each.retracted_by is not none }
  }

  // Rule 4: the refill of a bag that has come home changes nothing.
  claim if comes_home(item, self, found)
      and every each in old @assumed { each.scan.time < found.time } {
    self == old self
  }

  // The claims above are the rules. This one only shows that nothing else decides the outcome.
  claim self == held_against(
    old self,
    found,
    item,
    container,
    (old self).first_contradicted(found, item, later, vouches(next_move, item, container)),
    next_move,
  )

  // A bag may have been reused on the way, so coming out of one says nothing about the ride.
  is_vouched =
    container.kind is not :bag and next_move is some(move) and move.event.unloads(item, container)
  is_moved = found.event.ends_ride(item, container) or next_move == found
  if found.event.unloads(item, container) {
    @exit = Exit { place: @exit?.place else found, reason: :unloaded, evidence: found }
  } else if @first_contradicted(found, item, later, is_vouched) is some(first) {
    for edit each in @assumed[first..] {
      if each.stands() { each.retracted_by = found }
    }

    @exit = Exit { place: @last_place(), reason: :found_elsewhere, evidence: found }
  } else if @exit is none and (container.kind is :bag or is_moved) {
    // A label can be read in a cage or on a truck, but not through a bag.
    @exit = Exit { place: found, reason: :found_outside, evidence: found }
  }

  // A sighting at the very moment of a direct scan can contradict it, but never stands beside it.
  @assumed.retain(each => each.scan.time < found.time)
}

// Returns where the assumptions begin to be wrong, or none if the direct scan agrees with them.
fn Leg.first_contradicted(
  self,
  found: Scan,
  item: Label,
  later: [Sighting],
  is_vouched: Bool,
) -> Size? {
  if @last_place().depot == found.depot or @has_come_home(item, found) { return none }

  // If the container had been there, the item most likely stayed behind on its last visit.
  visit = @assumed.find_last_where(each => each.stands() and each.scan.depot == found.depot)
  if visit is some(at) { return at + 1 }
  if @start.depot == found.depot { return 0 }

  // Once the container's trip had ended, the item was free to go anywhere, but not in no time.
  if @exit is some(exit) {
    return if exit.place.time < found.time { none } else { 0 }
  }

  // The item comes off this container later, so it's the container's scan here that was missed.
  if is_vouched { return none }

  // Contents are often scanned at a new depot just before their container is. Failing that, nothing
  // shows that the item ever travelled with it.
  arrival = later.first_where(each => each.stands())
  if arrival is some(sighting) and sighting.scan.depot == found.depot { none } else { 0 }
}

// Whether `found` refills a bag where it was loaded, after an EMPTY ended its ride. Empty bags are
// sent home with no scan, so that doesn't show that it stayed behind.
fn Leg.has_come_home(self, item: Label, found: Scan) -> Bool {
  is_refill = item.kind is :bag and found.event is :load(pair) and pair.container == item
  is_refill
    and @start.event.container_for(item) is not none
    and @start.depot == found.depot
    and @trip_end is some(end)
    and end < found.time
}
