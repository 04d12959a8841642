// Why history.stet may stop reading a container's life early. In each lemma, it has read the first
// `count` of all the container's sightings.
part of legs

// A leg is the same if the reading reached the end of the trip, or a sighting that stands after the
// item's next scan.
pub proof fn a_short_read_gives_the_same_leg(
  item: Label,
  start: Scan,
  container: Label,
  last_move: Scan?,
  sightings: [Sighting],
  count: Int,
  next: Scan?,
  next_move: Scan?,
) {
  require is_in_order(sightings), 0 <= count <= sightings.size
  require next is not some(found) or start.time <= found.time
  require not lasts_until(start, container, last_move, sightings[..count], next)
    or (next is some(found) and goes_past(sightings[..count], found.time))
  claim follow(item, start, container, last_move, sightings[..count], next, next_move)
    == follow(item, start, container, last_move, sightings, next, next_move)

  short = sightings[..count]
  end = leg_size(sightings, next)
  short_end = leg_size(short, next)
  leg = carry(start, container, last_move, sightings[..end])
  if not lasts_until(start, container, last_move, short, next) {
    carry_stops_at_the_end(start, container, last_move, sightings[..end], short_end)
  }

  // Both readings pass the same sightings down, and the next scan contradicts the same ones.
  prove leg == carry(start, container, last_move, short[..short_end])
  if next is some(found) {
    is_vouched = vouches(next_move, item, container)
    prove leg.first_contradicted(found, item, short[short_end..], is_vouched)
      == leg.first_contradicted(found, item, sightings[end..], is_vouched)
  }
}

// An item's last leg may go on for years. It's the same until `time` if the reading reached a
// sighting that stands after that.
pub proof fn a_short_read_gives_the_same_past(
  item: Label,
  start: Scan,
  container: Label,
  last_move: Scan?,
  sightings: [Sighting],
  count: Int,
  time: Moment,
  next_move: Scan?,
) {
  require is_in_order(sightings), 0 <= count <= sightings.size
  require start.time <= time, goes_past(sightings[..count], time)
  claim agree_until(
    follow(item, start, container, last_move, sightings[..count], none, next_move),
    follow(item, start, container, last_move, sightings, none, next_move),
    time,
  )

  if not trip_lasts(start, container, last_move, sightings[..count], count) {
    a_short_read_gives_the_same_leg(
      item, start, container, last_move, sightings, count, none, next_move,
    )
    return
  }

  prefix_lasts_alike(start, container, last_move, sightings, count, count)
  at = first_ending(start, container, last_move, sightings, sightings.size)
  if not trip_lasts(start, container, last_move, sightings, sightings.size) {
    filters_a_prefix(sightings, count, at + 1, start.time)
  }
}

spec fn goes_past(sightings: [Sighting], time: Moment) -> Bool {
  any each in sightings { each.retracted_by is none and each.scan.time > time }
}

// Whether `whole` only adds to `short`, and only after `time`.
spec fn agree_until(short: Leg, whole: Leg, time: Moment) -> Bool {
  short.assumed.is_prefix_of(whole.assumed)
    and (every each in whole.assumed[short.assumed.size..] { each.scan.time > time })
    and (short.exit == whole.exit
      or (short.exit is none and whole.exit is some(exit) and exit.place.time > time))
    and short.container_at(time) == whole.container_at(time)
}

proof fn filters_a_prefix(sightings: [Sighting], count: Int, longer: Int, after: Moment) {
  require 0 <= count <= longer <= sightings.size
  claim sightings[..longer].filter(each => each.scan.time > after)
    == sightings[..count].filter(each => each.scan.time > after)
      + sightings[count..longer].filter(each => each.scan.time > after)
}

proof fn carry_stops_at_the_end(
  start: Scan,
  container: Label,
  last_move: Scan?,
  sightings: [Sighting],
  count: Int,
) {
  require is_in_order(sightings), 0 <= count <= sightings.size
  require not trip_lasts(start, container, last_move, sightings, count)
  claim carry(start, container, last_move, sightings[..count])
    == carry(start, container, last_move, sightings)

  at = first_ending(start, container, last_move, sightings, count)
  prefix_lasts_alike(start, container, last_move, sightings, count, at)
}

proof fn prefix_lasts_alike(
  start: Scan,
  container: Label,
  last_move: Scan?,
  sightings: [Sighting],
  count: Int,
  at: Int,
) {
  require 0 <= at <= count <= sightings.size
  claim trip_lasts(start, container, last_move, sightings[..count], at)
    == trip_lasts(start, container, last_move, sightings, at)
}

// The sighting that ends the trip, if one of the first `count` does.
spec fn first_ending(
  start: Scan,
  container: Label,
  last_move: Scan?,
  sightings: [Sighting],
  count: Int,
) -> Int {
  claim if not trip_lasts(start, container, last_move, sightings, count) {
    0 <= result < count
      and trip_lasts(start, container, last_move, sightings, result)
      and not trip_lasts(start, container, last_move, sightings, result + 1)
  }

  if count <= 0 or trip_lasts(start, container, last_move, sightings, count - 1) {
    return count - 1
  }

  first_ending(start, container, last_move, sightings, count - 1)
}

// What `Leg.end_with` makes of a leg, given where its assumptions begin to be wrong.
spec fn held_against(
  leg: Leg,
  found: Scan,
  item: Label,
  container: Label,
  contradicted: Size?,
  next_move: Scan?,
) -> Leg {
  var after = leg
  if loads_or_unloads(found, item) and unpacks(found, container) {
    after.exit = Exit { place: leg.exit?.place else found, reason: :unloaded, evidence: found }
  } else if contradicted is some(first) and first <= leg.assumed.size {
    after.assumed = leg.assumed[..first] + leg.assumed[first..].map(each => Sighting {
      ..each,
      retracted_by: each.retracted_by else found,
    })

    after.exit = Exit { place: after.last_place(), reason: :found_elsewhere, evidence: found }
  } else if leg.exit is none
      and (container.kind is :bag or takes_out(found, item, container, next_move)) {
    after.exit = Exit { place: found, reason: :found_outside, evidence: found }
  }

  Leg { ..after, assumed: after.assumed.filter(each => each.scan.time < found.time) }
}
