// Why candidates.stet and logbooks.stet may leave out most of a container's life.
part of legs

// Reading back can stop at the container's own scan `at`. Whatever was loaded before it is out by
// the scan `until`, which is that one again or else a later opening or refill of the bag.
pub proof fn nothing_earlier_is_still_inside(
  item: Label,
  start: Scan,
  container: Label,
  last_move: Scan?,
  sightings: [Sighting],
  next: Scan?,
  next_move: Scan?,
  at: Int,
  until: Int,
) {
  require is_in_order(sightings), 0 <= at <= until < sightings.size
  require sightings[at].stands() and sightings[until].stands()
  require start.time < sightings[at].scan.time
  require next is not some(found) or sightings[until].scan.time <= found.time
  require trips.ends_earlier_trips(sightings[at].scan, container, none)
    or (container.kind is :bag
      and (fills(sightings[until].scan, container) or unpacks(sightings[until].scan, container))
      and trips.ends_earlier_trips(sightings[at].scan, container, sightings[until].scan))
  claim every time: Moment {
    time < sightings[until].scan.time
      or follow(item, start, container, last_move, sightings, next, next_move).container_at(time)
        is none
  }

  // The trip is over by then, wherever it began.
  prove not trip_lasts(start, container, last_move, sightings, until + 1)
}

// A loose item leaves at the same place and for the same reason, and is inside for just as long, if
// it's only followed through the container's EMPTY scans. Those are direct scans, so they stand.
pub proof fn emptyings_give_the_same_exit(
  item: Label,
  start: Scan,
  container: Label,
  last_move: Scan?,
  sightings: [Sighting],
  emptyings: [Sighting],
  next: Scan?,
  next_move: Scan?,
) {
  require is_in_order(sightings), next is not some(found) or start.time <= found.time
  require only_emptyings_matter(item, container, next)
  require emptyings == sightings.filter(each => empties(each.scan, container))
  require every each in emptyings { each.stands() }
  claim end_alike(
    follow(item, start, container, last_move, emptyings, next, next_move),
    follow(item, start, container, last_move, sightings, next, next_move),
  )

  ends_at_its_first_emptying(item, start, container, last_move, sightings, next, next_move)
  ends_at_its_first_emptying(item, start, container, last_move, emptyings, next, next_move)

  // Both legs end at their first EMPTY, and that's the same scan.
  prove first_emptying(start, container, emptyings, next)
    == first_emptying(start, container, sightings, next)
}

spec fn end_alike(one: Leg, other: Leg) -> Bool {
  one.exit == other.exit and one.trip_end == other.trip_end
}

spec fn first_emptying(start: Scan, container: Label, sightings: [Sighting], next: Scan?) -> Scan? {
  sightings.first_where(
    each => empties(each.scan, container)
      and each.scan.time > start.time
      and (next is not some(found) or each.scan.time <= found.time)
  )?.scan
}

spec fn ends_with(leg: Leg, emptying: Scan?, unloading: Scan?) -> Bool {
  leg.trip_end == emptying?.time and match (emptying, unloading) {
    (_, some(found)) => leg.exit
      == Exit { place: emptying else found, reason: :unloaded, evidence: found }
    (some(place), none) => leg.exit
      == Exit { place, reason: :trip_ended(:emptied), evidence: place }
    (none, none) => leg.exit is none
  }
}

proof fn ends_at_its_first_emptying(
  item: Label,
  start: Scan,
  container: Label,
  last_move: Scan?,
  sightings: [Sighting],
  next: Scan?,
  next_move: Scan?,
) {
  require is_in_order(sightings), next is not some(found) or start.time <= found.time
  require only_emptyings_matter(item, container, next)
  require every each in sightings { each.stands() or not empties(each.scan, container) }
  claim ends_with(
    follow(item, start, container, last_move, sightings, next, next_move),
    first_emptying(start, container, sightings, next),
    next,
  )

  during = sightings[..leg_size(sightings, next)]
  leg = carry(start, container, last_move, during)
  at = first_ending(start, container, last_move, during, during.size)
  if trip_lasts(start, container, last_move, during, during.size) {
    prove first_emptying(start, container, sightings, next) is none
  } else {
    prove first_emptying(start, container, sightings, next) == during[at].scan
    prove leg.assumed.last() == during[at]
  }

  prove ends_with(leg, first_emptying(start, container, sightings, next), none)
}
