// The terms that the claims in legs.stet use. They call none of the code that they judge, so that
// one slip can't change both. Those that are just about a scan are in scan_terms.stet.
part of legs

// ## Order and time, for rules 1 and 2

pub spec fn is_in_order(sightings: [Sighting]) -> Bool {
  every i in 0..sightings.size {
    every j in i..sightings.size { sightings[i].scan.time <= sightings[j].scan.time }
  }
}

// Whether all that the leg says is in order, and lies between its start and the next direct scan.
pub spec fn keeps_to_its_time(leg: Leg, next: Scan?) -> Bool {
  (next is not some(found) or leg.start.time <= found.time)
    and is_in_order(leg.assumed)
    and leaves_in_time(leg, next)
    and every each in leg.assumed {
      leg.start.time < each.scan.time and (next is not some(found) or each.scan.time < found.time)
    }
}

// How many of the sightings are no later than `next`.
spec fn count_in_leg(sightings: [Sighting], next: Scan?) -> Int {
  found = next else return sightings.size
  sightings.partition_point(each => each.scan.time <= found.time)
}

spec fn exit_yields_to(leg: Leg, found: Scan) -> Bool {
  leg.exit is not some(exit)
    or exit.place.time != found.time
    or exit.place.depot == found.depot
    or exit.place == leg.start
    or exit.reason is :unloaded
}

// An UNLOAD from another container takes the item out too, unless it's trailing, and so isn't
// `next_move`.
spec fn takes_out(found: Scan, item: Label, container: Label, next_move: Scan?) -> Bool {
  ends_ride(found, item, container) or next_move == found
}

spec fn leaves_in_time(leg: Leg, next: Scan?) -> Bool {
  leg.exit is not some(exit)
    or (leg.start.time <= exit.place.time
      and (next is not some(found) or exit.place.time <= found.time))
}

spec fn leaves_by_trip_end(leg: Leg) -> Bool {
  leg.trip_end is not some(end) or (leg.exit is some(exit) and exit.place.time <= end)
}

spec fn nothing_stands_after(assumed: [Sighting], time: Moment) -> Bool {
  every each in assumed { each.retracted_by is not none or each.scan.time <= time }
}

spec fn nothing_stands_after_exit(leg: Leg) -> Bool {
  leg.exit is not some(exit) or nothing_stands_after(leg.assumed, exit.place.time)
}

spec fn is_place_of(leg: Leg, place: Scan) -> Bool {
  place == leg.start or any each in leg.assumed { each.retracted_by is none and each.scan == place }
}

// ## Sealing a bag, for rules 3 and 5

// Whether the sighting is a loading of the container, or stands and is away from the depot.
spec fn shows_departure(sighting: Sighting, container: Label, depot: Str) -> Bool {
  (sighting.scan.event is :load(pair) and pair.item == container)
    or (sighting.retracted_by is none and sighting.scan.depot != depot)
}

spec fn stays_put(container: Label, depot: Str, sightings: [Sighting]) -> Bool {
  every each in sightings {
    not shows_departure(each, container, depot) and not empties(each.scan, container)
  }
}

spec fn was_loaded_elsewhere(start: Scan, last_move: Scan?) -> Bool {
  last_move is some(Scan { event: :load(_), depot, .. }) and depot != start.depot
}

// Whether any of the first `count` sightings shows that the container was sent on its way.
spec fn was_dispatched(
  start: Scan,
  container: Label,
  last_move: Scan?,
  sightings: [Sighting],
  count: Int,
) -> Bool {
  any i, each in sightings {
    i < count
      and ((each.scan.depot != start.depot
          and (each.retracted_by is none or not was_loaded_elsewhere(start, last_move)))
        or (each.scan.event is :load(pair) and pair.item == container))
  }
}

spec fn is_sealed_bag(
  start: Scan,
  container: Label,
  last_move: Scan?,
  sightings: [Sighting],
  at: Int,
) -> Bool {
  container.kind is :bag and was_dispatched(start, container, last_move, sightings, at + 1)
}

// ## The end of a trip, for rule 3

spec fn is_refill(
  start: Scan,
  container: Label,
  last_move: Scan?,
  sightings: [Sighting],
  at: Int,
) -> Bool {
  sightings.get(at) is some(each)
    and each.scan.time > start.time
    and fills(each.scan, container)
    and is_sealed_bag(start, container, last_move, sightings, at)
}

spec fn is_last_stop(
  start: Scan,
  container: Label,
  last_move: Scan?,
  sightings: [Sighting],
  at: Int,
) -> Bool {
  sightings.get(at) is some(each)
    and each.scan.time > start.time
    and (empties(each.scan, container)
      or (unpacks(each.scan, container)
        and is_sealed_bag(start, container, last_move, sightings, at)))
}

// Whether the trip lasts through the first `count` sightings.
spec fn trip_lasts(
  start: Scan,
  container: Label,
  last_move: Scan?,
  sightings: [Sighting],
  count: Int,
) -> Bool {
  every at in 0..count {
    not is_refill(start, container, last_move, sightings, at)
      and not is_last_stop(start, container, last_move, sightings, at)
  }
}

// Whether the trip lasts through every sighting that's no later than `next`, or through them all.
spec fn lasts_until(
  start: Scan,
  container: Label,
  last_move: Scan?,
  sightings: [Sighting],
  next: Scan?,
) -> Bool {
  trip_lasts(start, container, last_move, sightings, count_in_leg(sightings, next))
}

// Whether the trip lasts through every sighting that's no later than `time`.
spec fn lasts_through(
  start: Scan,
  container: Label,
  last_move: Scan?,
  sightings: [Sighting],
  time: Moment,
) -> Bool {
  every at, each in sightings {
    each.scan.time > time or trip_lasts(start, container, last_move, sightings, at + 1)
  }
}

// Whether nothing is assumed from a refill onward, or from after an emptying or an opening.
spec fn stops_in_time(
  start: Scan,
  container: Label,
  last_move: Scan?,
  sightings: [Sighting],
  assumed: [Sighting],
) -> Bool {
  every at in 0..sightings.size {
    if is_refill(start, container, last_move, sightings, at) {
      comes_from(assumed, sightings, at)
    } else if is_last_stop(start, container, last_move, sightings, at) {
      comes_from(assumed, sightings, at + 1)
    } else {
      true
    }
  }
}

// Whether the leg is what it should be for a trip that the sighting `at` ends.
spec fn ends_at(leg: Leg, container: Label, sightings: [Sighting], at: Int) -> Bool {
  evidence = sightings.get(at)?.scan else return false
  how: Ending = if fills(evidence, container) {
    :refilled
  } else if unpacks(evidence, container) {
    :opened
  } else {
    :emptied
  }

  passed = sightings[..if how is :refilled { at } else { at + 1 }]
  place = leg.assumed.last_where(each => each.retracted_by is none)?.scan else leg.start
  leg.assumed == passed.filter(each => each.scan.time > leg.start.time)
    and leg.exit == Exit { place, reason: :trip_ended(how), evidence }
    and leg.trip_end == evidence.time
}

// ## Passing sightings down, for rule 4

// Whether every sighting after the start and before the trip's end is assumed.
spec fn passes_down(
  start: Scan,
  container: Label,
  last_move: Scan?,
  sightings: [Sighting],
  assumed: [Sighting],
) -> Bool {
  every at, each in sightings {
    if trip_lasts(start, container, last_move, sightings, at + 1) and each.scan.time > start.time {
      assumed.has(each)
    }
  }
}

spec fn is_passed_on(source: Sighting, passed: Sighting, next: Scan?) -> Bool {
  passed == source
    or (source.retracted_by is none and passed == Sighting { ..source, retracted_by: next })
}

// Whether everything that's assumed is among the first `count` sightings.
spec fn comes_from(assumed: [Sighting], sightings: [Sighting], count: Int) -> Bool {
  every each in assumed {
    any i, source in sightings { i < count and source.scan == each.scan }
  }
}

// ## The route, and what the next scan retracts, for rule 4

// The container's sightings within the leg that `found` ends.
spec fn route(start: Scan, sightings: [Sighting], found: Scan) -> [Sighting] {
  sightings.filter(each => start.time < each.scan.time <= found.time)
}

spec fn last_depot(start: Scan, stops: [Sighting]) -> Str {
  (stops.last_where(each => each.retracted_by is none)?.scan else start).depot
}

spec fn visits(leg: Leg, depot: Str) -> Bool {
  leg.start.depot == depot
    or any each in leg.assumed { each.retracted_by is none and each.scan.depot == depot }
}

// Whether the container was at the depot of `found` at any time from `start` until then.
spec fn has_called(start: Scan, sightings: [Sighting], found: Scan) -> Bool {
  start.depot == found.depot or any each in sightings {
    each.retracted_by is none
      and start.time < each.scan.time <= found.time
      and each.scan.depot == found.depot
  }
}

// Whether the first sighting that stands after `found` is at its depot.
spec fn calls_next(sightings: [Sighting], found: Scan) -> Bool {
  sightings.first_where(each => each.retracted_by is none and each.scan.time > found.time)
      is some(arrival)
    and arrival.scan.depot == found.depot
}

spec fn begins_at(sightings: [Sighting], depot: Str) -> Bool {
  sightings.first_where(each => each.retracted_by is none) is some(first)
    and first.scan.depot == depot
}

// Whether `found` unloads the item from the container, or is where that last was. A new depot
// agrees too, if the container comes there next or the ride is vouched for.
spec fn agrees(
  item: Label,
  start: Scan,
  container: Label,
  sightings: [Sighting],
  found: Scan,
  next_move: Scan?,
) -> Bool {
  (loads_or_unloads(found, item) and unpacks(found, container))
    or last_depot(start, route(start, sightings, found)) == found.depot
    or (not has_called(start, sightings, found)
      and (calls_next(sightings, found) or vouches(next_move, item, container)))
}

spec fn leads_to(earlier: Sighting, there: Sighting) -> Bool {
  earlier == there or earlier.scan.time < there.scan.time
}

// Whether each standing assumption is followed by, or is, a sighting at the depot of `found`.
spec fn all_lead_to(assumed: [Sighting], sightings: [Sighting], found: Scan) -> Bool {
  every each in assumed {
    each.retracted_by is not none or any there in sightings {
      there.retracted_by is none
        and there.scan.depot == found.depot
        and each.scan.time <= there.scan.time <= found.time
    }
  }
}

// ## A bag that comes home, for rule 4

// Whether the item is a bag that `start` loads, and `found` fills it at the same depot.
spec fn is_refilled_at_home(item: Label, start: Scan, found: Scan) -> Bool {
  item.kind is :bag
    and start.event is :load(pair)
    and pair.item == item
    and fills(found, item)
    and found.depot == start.depot
}

spec fn comes_home(item: Label, leg: Leg, found: Scan) -> Bool {
  is_refilled_at_home(item, leg.start, found) and leg.trip_end is some(end) and end < found.time
}

// ## Vouching, for rule 6

// Whether the item's next move unloads it from the container, and that's a cage or a truck.
pub spec fn vouches(next_move: Scan?, item: Label, container: Label) -> Bool {
  container.kind is not :bag
    and next_move is some(move)
    and loads_or_unloads(move, item)
    and unpacks(move, container)
}

// Whether, unless the trip ended, the item is only `found_elsewhere` at the depot where it left.
pub spec fn is_never_off_route(leg: Leg) -> Bool {
  leg.exit is not some(exit)
    or exit.reason is not :found_elsewhere
    or leg.trip_end is not none
    or exit.place.depot == exit.evidence.depot
}
