// Works out a label's legs from the saved scans, by first working out its containers'. Bags and
// trucks are used for years, so it reads only the stretch of their lives that matters.
import ./legs { Leg, Sighting }
import ./moves
import ./protocol { Refusal }
import ./reads { Reader }
import ./scan_terms { is_sorted, loads }
import ./scans { Label, Scan, Span, all_time }
import ./state { State }
import ./timelines { Timeline }
import ./truck_logs { TruckLogs }

// The legs that cover a span, and the direct scan that ends the last of them. If there's no such
// scan, the last leg is only followed to its first standing sighting after the span, or a little
// further. `carrier` is what the label was still in when it came to the first leg.
pub data History { carrier: Label?, legs: List<Leg>, next: Scan? }

// The direct scan that ends a leg.
spec fn History.end_of(self, at: Int) -> Scan? { @legs.get(at + 1)?.start else @next }

// Every place where the label was seen or assumed, in order.
pub fn History.sightings(take self) -> List<Sighting> {
  proved require @is_in_order()
  claim legs.is_in_order(result)

  // Nothing is lost or revived on its way to the next level down.
  claim result
    == (old @legs).flat_map(leg => [Sighting { scan: leg.start }] + leg.assumed)
      + if old @next is some(scan) { [Sighting { scan }] } else { [] }

  var sightings = List<Sighting>()
  for at, leg in take @legs {
    invariant every each in sightings {
      (old self).end_of(at - 1) is not some(end) or each.scan.time <= end.time
    }

    sightings.push(Sighting { scan: take leg.start })
    sightings.append(take leg.assumed)
  }

  if @next is some(scan) { sightings.push(Sighting { scan }) }
  sightings
}

// How far a ride has been followed. The label was still inside when it came to its first scan at
// `time`, and if the ride `is_over`, it wasn't at any later one.
data Progress { time: Moment, is_over: Bool }

// Works out histories for one query, and remembers what it would otherwise work out again.
pub type Tracker {
  pub reader: Reader,
  // By a ride's label and the time that it began.
  progress: Map<(Label, Moment), Progress> = Map(),
  truck_logs: TruckLogs = TruckLogs(),
}

pub fn Tracker.new(state: State, limit: Size = reads.max_reads) -> Tracker {
  Tracker { reader: Reader(state, limit) }
}

// With `marks`, the legs have the same exits, but leave out the sightings that don't matter to the
// label or to anything inside it that was only scanned at those times. See `Timeline.outline`.
pub fn Tracker.history(edit self, label: Label, span: Span, marks: [Moment]? = none) -> History
    fails Refusal {
  claim if succeeds { result.is_in_order() and result.stops_at(span.to) }
  claim if succeeds { are_joined(label, result.carrier, result.legs) }

  // The legs are those of the scans that were read for this label, from no later than the span's
  // start until its end.
  claim if succeeds {
    any Reader.direct_scans(_, asked, within, enough) returned scans {
      asked == label
        and within.from <= span.from
        and within.to == span.to
        and enough is none
        and are_legs_of(result.legs, scans)
        and result.next == scans.get(result.legs.size)
    }
  }

  // **One container.** It's only ever inside what it was last loaded into, and not once it has been
  // unloaded from that.
  claim if succeeds {
    every at, leg in result.legs {
      leg.container is not some(outer)
        or was_last_loaded_into(label, outer, result.carrier, result.legs[..at + 1])
    }
  }

  claim if succeeds and result.carrier is some(outer) {
    any moves.last(_, asked, until) returned move {
      asked == label
        and until == span.from
        and move is some(loading)
        and loads(loading, label) == outer
    }
  }

  claim if succeeds {
    every leg in result.legs {
      leg.container is not some(outer) or label.kind.size < outer.kind.size
    }
  }

  from = @reader.state.last_scan(label, before: span.from)?.time else span.from
  var carrier: Label? = none
  if moves.last(edit @reader, label, before: span.from) is some(move)
      and move.event.container_for(label) is some(container)
      and move.time < from
      and @stays_inside(label, container, Span { from: move.time, to: from }, marks) {
    carrier = container
  }

  scans = @reader.direct_scans(label, Span { from, to: span.to }, enough: none)
  joined = @join(label, carrier, scans, span.to, marks)
  prove every at, leg in joined.legs {
    leg.container is not some(outer)
      or was_last_loaded_into(label, outer, carrier, joined.legs[..at + 1])
  } by {
    follows_its_loading(label, carrier, joined.legs, at)
  }

  joined
}

// Whether the label's ride lasts from its loading, which begins the span, to its scan that ends it.
// The ride may have ended years before that, so this goes in pieces, and stops once it's out.
fn Tracker.stays_inside(
  edit self,
  label: Label,
  container: Label,
  span: Span,
  marks: [Moment]?,
) -> Bool fails Refusal {
  proved require label.fits_in(container)

  key = (label, span.from)
  var progress = @progress.get(key) else Progress { time: span.from, is_over: false }
  var piece_size = 4
  while not progress.is_over and progress.time < span.to {
    rest = Span { from: progress.time, to: span.to - 1us }
    scans = @reader.direct_scans(label, rest, enough: piece_size)
    time = scans[scans.size - 1].time
    carrier = if progress.time > span.from { container } else { none }
    piece = @join(label, carrier, scans, to: time - 1us, marks)
    last = piece.legs.last_where(leg => leg.container is not none) else panic("it began inside")
    is_over = last.exit is not none
    progress = Progress { time: if is_over { last.start.time } else { time }, is_over }
    piece_size *= 8
  }

  @progress[key] = progress
  span.to <= progress.time
}

// Makes a leg of each of the label's scans until `to`. It comes to the first of them in `carrier`.
fn Tracker.join(
  edit self,
  label: Label,
  carrier: Label?,
  scans: [Scan],
  to: Moment,
  marks: [Moment]?,
) -> History fails Refusal {
  proved require is_sorted(scans) and (carrier is not some(outer) or label.fits_in(outer))
  require carrier is not some(outer) or not scans[0].event.ends_ride(label, outer)
  claim if succeeds { result.is_in_order() and result.stops_at(to) }
  claim if succeeds {
    result.carrier == carrier and are_joined(label, carrier, result.legs)
  }

  // **Direct scans outrank.** None is left out, whatever was assumed.
  claim if succeeds {
    are_legs_of(result.legs, scans) and result.next == scans.get(result.legs.size)
  }

  leg_count = scans.partition_point(scan => scan.time <= to)
  var found = List<Leg>()
  while found.size < leg_count {
    invariant found.size <= leg_count and are_legs_of(found, scans)

    // A ride is only left at an exit, so the next leg needs a LOAD to be in a container.
    invariant are_joined(label, carrier, found)
    invariant found.size == leg_count
      or found.last() is not some(last)
      or last.container is none
      or last.exit is not none

    rest = scans[found.size..]
    kept = if found.is_empty() { carrier } else { none }
    if (rest[0].event.container_for(label) else kept) is some(container) {
      // allow(may-not-terminate): each call is for a larger kind of label, and there are four kinds.
      found.append(@ride(label, container, rest, to, marks))
    } else {
      found.push(Leg { start: rest[0] })
    }
  }

  History { carrier, legs: found, next: scans.get(leg_count) }
}

// The item's legs from `scans[0]`, which loads it or finds it still inside, until it leaves the
// container or `to` passes.
fn Tracker.ride(
  edit self,
  item: Label,
  container: Label,
  scans: [Scan],
  to: Moment,
  marks: [Moment]?,
) -> List<Leg> fails Refusal {
  proved require is_sorted(scans)
    and scans.first() is some(start)
    and start.time <= to
    and (loads(start, item) == container or not legs.ends_ride(start, item, container))
  claim if succeeds {
    are_legs_of(result, scans) and is_one_ride(item, container, result)
  }

  claim if succeeds {
    result.last() is some(last)
      and (last.exit is not none or scans.get(result.size) is not some(next) or next.time > to)
  }

  claim if succeeds {
    every leg in result { leg.container == container and leg.start.time <= to }
  }

  // The item's next move vouches for every leg, and the ride doesn't go on past it.
  claim if succeeds {
    any moves.next(_, asked, inside, own) returned move {
      asked == item
        and inside == container
        and own == scans
        and honors(result, move, item, container)
        and every at in 1..result.size { move != result[at].start }
    }
  }

  // Only a bag's trip depends on this, and a ride in a bag has just one leg.
  last_move = if container.kind is :bag {
    moves.last(edit @reader, container, before: scans[0].time)
  } else {
    none
  }

  next_move = moves.next(edit @reader, item, container, scans)
  var ride = List<Leg>(), sightings = List<Sighting>(), read_until = all_time.from
  for at, start in scans {
    invariant ride.size == at and are_legs_of(ride, scans) and legs.is_in_order(sightings)

    invariant honors(ride, next_move, item, container)
    invariant every i in 1..at { next_move != ride[i].start }

    // The ride only goes on from a leg with no exit, and a move would have made one.
    invariant ride.last() is not some(last)
      or (last.exit is none
        and (at == scans.size
          or (not legs.ends_ride(scans[at], item, container) and next_move != scans[at])))

    if start.time > to { break }
    next = scans.get(at + 1)
    if (next?.time else to) > read_until {
      // Nobody knows yet how long the ride is, so each read covers twice as many legs as the last.
      covered = scans[at..].first_items(at + 2)
      read_until = if next is none { to } else { covered[covered.size - 1].time }
      sightings = if marks is some(inner) and container.kind is not :bag {
        @outline_for(container, covered, read_until, inner)
      } else {
        @sightings_for(start, container, last_move, read_until, marks)
      }
    }

    // The leg before has been through those at the time of `start`, and there may be thousands.
    first = sightings.partition_point(each => if at == 0 {
      each.scan.time < start.time
    } else {
      each.scan.time <= start.time
    })

    ride.push(legs.follow(item, start, container, last_move, sightings[first..], next, next_move))
    if ride[at].exit is not none { break }
  }

  ride
}

// The container's sightings for a leg or a ride from `start`, until its trip is over or `limit`.
fn Tracker.sightings_for(
  edit self,
  start: Scan,
  container: Label,
  last_move: Scan?,
  limit: Moment,
  marks: [Moment]?,
) -> List<Sighting> fails Refusal {
  claim if succeeds { legs.is_in_order(result) }

  span = Span { from: start.time, to: @reader.trip_end(start, container, last_move, limit) }
  @history(container, span, marks).sightings()
}

// An outline of the same, for an item in a cage or a truck that has these scans until `limit`.
// `inner` are the marks for what's inside the item.
fn Tracker.outline_for(
  edit self,
  container: Label,
  scans: [Scan],
  limit: Moment,
  inner: [Moment],
) -> List<Sighting> fails Refusal {
  require not scans.is_empty()
  claim if succeeds { legs.is_in_order(result) }

  span = Span { from: scans[0].time, to: limit }
  marks = (scans.map(scan => scan.time) + timelines.within(inner, span)).sorted()
  if container.kind is :truck {
    return @truck_logs.outline(edit @reader, container, span, marks)
  }

  sightings = @sightings_for(scans[0], container, none, limit, marks)
  @reader.count_passes(sightings.size)
  Timeline(container, sightings).outline(span, marks)
}

// ## Terms for the claims

// Whether the legs start at the first scans, one each, and each keeps to the time before the next.
spec fn are_legs_of(found: [Leg], scans: [Scan]) -> Bool {
  found.size <= scans.size and every at, leg in found {
    leg.start == scans[at] and legs.keeps_to_its_time(leg, scans.get(at + 1))
  }
}

spec fn History.is_in_order(self) -> Bool {
  every at, leg in @legs { legs.keeps_to_its_time(leg, @end_of(at)) }
}

pub spec fn History.stops_at(self, to: Moment) -> Bool {
  (every leg in @legs { leg.start.time <= to }) and (@next is not some(scan) or scan.time > to)
}

// Whether only a LOAD puts the label in a container, it stays there from leg to leg until an exit,
// every LOAD or UNLOAD from it has an exit, and nothing is assumed while it's in no container.
spec fn are_joined(label: Label, carrier: Label?, found: [Leg]) -> Bool {
  every at, leg in found {
    kept = if at == 0 {
      carrier
    } else if found[at - 1].exit is none {
      found[at - 1].container
    } else {
      none
    }

    leg.container == (loads(leg.start, label) else kept)
      and (kept is not some(outer) or not legs.ends_ride(leg.start, label, outer))
      and (leg.container is not none or (leg.assumed.size == 0 and leg.exit is none))
  }
}

// Whether each leg but the first follows one with no exit, and doesn't start with a scan that ends
// it.
spec fn is_one_ride(item: Label, container: Label, found: [Leg]) -> Bool {
  every at in 1..found.size {
    found[at - 1].exit is none and not legs.ends_ride(found[at].start, item, container)
  }
}

// Whether no missed arrival takes the item out of a ride that its next move vouches for.
spec fn honors(found: [Leg], next_move: Scan?, item: Label, container: Label) -> Bool {
  not legs.vouches(next_move, item, container)
    or every leg in found { legs.is_never_off_route(leg) }
}

spec fn was_last_loaded_into(
  label: Label,
  container: Label,
  carrier: Label?,
  found: [Leg],
) -> Bool {
  container == match found.last_where(leg => legs.ends_ride(leg.start, label, container)) {
    some(move) => loads(move.start, label)
    none => carrier
  }
}

proof fn follows_its_loading(label: Label, carrier: Label?, found: [Leg], at: Int) {
  require are_joined(label, carrier, found), 0 <= at < found.size
  claim found[at].container is not some(outer)
    or was_last_loaded_into(label, outer, carrier, found[..at + 1])

  if at > 0 { follows_its_loading(label, carrier, found, at - 1) }
}
