// Works out a label's legs from the saved scans, by first working out its containers'. Bags and
// trucks are used for years, so it reads only the stretch of their lives that matters.
import ./legs { Leg, Sighting }
import ./moves
import ./protocol { Refusal }
import ./reads { Reader }
import ./scan_terms { ends_ride, is_sorted, loads }
import ./scans { Label, Scan, Span, all_time }
import ./state { State }
import ./timelines { Timeline }
import ./truck_logs { TruckLogs }

part history_terms

// An old ride is followed in pieces, each of so many of the item's scans. Most rides end within a
// few, so the first piece is small. Each piece looks up the moves and the containers afresh, so
// they grow fast, and six of them cover about 150,000 scans. Other numbers would infer the same,
// but would change the point at which a query is refused.
const first_piece_size = 4
const piece_growth = 8

// The legs that cover a span, and the direct scan that ends the last of them. If there's no such
// scan, the last leg is only followed to its first standing sighting after the span, or a little
// further. `carrier` is what the label was still in when it came to the first leg.
pub data History { carrier: Label?, legs: List<Leg>, next: Scan? }

// Every place where the label was seen or assumed, in order.
pub fn History.sightings(take self) -> List<Sighting> {
  proved require @is_in_order()
  claim legs.is_in_order(result)

  // Nothing is lost or revived on its way to the next level down.
  claim result
    == (old @legs).flat_map(leg => [Sighting { scan: leg.start }] + leg.assumed)
      + if old @next is some(scan) { [Sighting { scan }] } else { [] }

  var sightings = List<Sighting>()
  for at, leg in take @legs {
    invariant every each in sightings {
      (old self).end_of(at - 1) is not some(end) or each.scan.time <= end.time
    }

    sightings.push(Sighting { scan: take leg.start })
    sightings.append(take leg.assumed)
  }

  if @next is some(scan) { sightings.push(Sighting { scan }) }
  sightings
}

// Which of its containers' sightings a history has. The legs' exits are the same either way.
pub type Detail =
  | full
  // For the lists. This leaves out the sightings that don't matter to the label, or to anything
  // inside it that was only scanned at the times in `marks`. See `Timeline.outline`.
  | outline(marks: [Moment])

// How far a ride has been followed. The label was still inside when it came to its first scan at
// `time`, and if the ride `is_over`, it wasn't at any later one.
data Progress { time: Moment, is_over: Bool }

// Works out histories for one query, and remembers what it would otherwise work out again.
pub type Tracker {
  pub reader: Reader,
  // By a ride's label and the time that it began.
  progress: Map<(Label, Moment), Progress> = Map(),
  truck_logs: TruckLogs = TruckLogs(),
}

pub fn Tracker.new(state: State, limit: Size = reads.max_reads) -> Tracker {
  Tracker { reader: Reader(state, limit) }
}

// The label's legs that cover the span.
pub fn Tracker.history(edit self, label: Label, span: Span, detail: Detail) -> History
    fails Refusal {
  claim if succeeds { result.is_in_order() and result.stops_at(span.to) }
  claim if succeeds { are_joined(label, result.carrier, result.legs) }

  // The legs are those of the scans that were read for this label, from no later than the span's
  // start until its end.
  claim if succeeds {
    any Reader.direct_scans(_, asked, within, enough) returned scans {
      asked == label
        and within.from <= span.from
        and within.to == span.to
        and enough is none
        and are_legs_of(result.legs, scans)
        and result.next == scans.get(result.legs.size)
    }
  }

  // **One container.** It's only ever inside what it was last loaded into, and not once it has been
  // unloaded from that.
  claim if succeeds {
    every at, leg in result.legs {
      leg.container is not some(outer)
        or was_last_loaded_into(label, outer, result.carrier, result.legs[..at + 1])
    }
  }

  claim if succeeds and result.carrier is some(outer) {
    any moves.last(_, asked, until) returned move {
      asked == label
        and until == span.from
        and move is some(loading)
        and loads(loading, label) == outer
    }
  }

  claim if succeeds {
    every leg in result.legs {
      leg.container is not some(outer) or label.kind.size < outer.kind.size
    }
  }

  from = @reader.state.last_scan(label, before: span.from)?.time else span.from
  var carrier: Label? = none
  if moves.last(edit @reader, label, before: span.from) is some(move)
      and move.event.container_for(label) is some(container)
      and move.time < from
      and @stays_inside(label, container, Span { from: move.time, to: from }, detail) {
    carrier = container
  }

  scans = @reader.direct_scans(label, Span { from, to: span.to }, enough: none)
  joined = @join(label, carrier, scans, span.to, detail)
  prove every at, leg in joined.legs {
    leg.container is not some(outer)
      or was_last_loaded_into(label, outer, carrier, joined.legs[..at + 1])
  } by {
    follows_its_loading(label, carrier, joined.legs, at)
  }

  joined
}

// Whether the label's ride lasts from its loading, which begins the span, to its scan that ends it.
// The ride may have ended years before that, so this goes in pieces, and stops once it's out.
fn Tracker.stays_inside(
  edit self,
  label: Label,
  container: Label,
  span: Span,
  detail: Detail,
) -> Bool fails Refusal {
  proved require label.fits_in(container)

  key = (label, span.from)
  var progress = @progress.get(key) else Progress { time: span.from, is_over: false }
  var piece_size = first_piece_size
  while not progress.is_over and progress.time < span.to {
    rest = Span { from: progress.time, to: span.to - 1us }
    scans = @reader.direct_scans(label, rest, enough: piece_size)
    time = scans[scans.size - 1].time
    carrier = if progress.time > span.from { container } else { none }
    piece = @join(label, carrier, scans, to: time - 1us, detail)
    last = piece.legs.last_where(leg => leg.container is not none) else panic("it began inside")
    is_over = last.exit is not none
    progress = Progress { time: if is_over { last.start.time } else { time }, is_over }
    piece_size *= piece_growth
  }

  @progress[key] = progress
  span.to <= progress.time
}

// Makes a leg of each of the label's scans until `to`. It comes to the first of them in `carrier`.
fn Tracker.join(
  edit self,
  label: Label,
  carrier: Label?,
  scans: [Scan],
  to: Moment,
  detail: Detail,
) -> History fails Refusal {
  proved require is_sorted(scans) and (carrier is not some(outer) or label.fits_in(outer))
  require carrier is not some(outer) or not scans[0].event.ends_ride(label, outer)
  claim if succeeds { result.is_in_order() and result.stops_at(to) }
  claim if succeeds {
    result.carrier == carrier and are_joined(label, carrier, result.legs)
  }

  // **Direct scans outrank.** None is left out, whatever was assumed.
  claim if succeeds {
    are_legs_of(result.legs, scans) and result.next == scans.get(result.legs.size)
  }

  leg_count = scans.partition_point(scan => scan.time <= to)
  var found = List<Leg>()
  while found.size < leg_count {
    invariant found.size <= leg_count and are_legs_of(found, scans)

    // A ride is only left at an exit, so the next leg needs a LOAD to be in a container.
    invariant are_joined(label, carrier, found)
    invariant found.size == leg_count
      or found.last() is not some(last)
      or last.container is none
      or last.exit is not none

    rest = scans[found.size..]
    kept = if found.is_empty() { carrier } else { none }
    if (rest[0].event.container_for(label) else kept) is some(container) {
      // allow(may-not-terminate): each call is for a larger kind of label, and there are four kinds.
      found.append(@ride(label, container, rest, to, detail))
    } else {
      found.push(Leg { start: rest[0] })
    }
  }

  History { carrier, legs: found, next: scans.get(leg_count) }
}

// The item's legs from `scans[0]`, which loads it or finds it still inside, until it leaves the
// container or `to` passes.
fn Tracker.ride(
  edit self,
  item: Label,
  container: Label,
  scans: [Scan],
  to: Moment,
  detail: Detail,
) -> List<Leg> fails Refusal {
  proved require is_sorted(scans)
    and scans.first() is some(start)
    and start.time <= to
    and (loads(start, item) == container or not ends_ride(start, item, container))
  claim if succeeds {
    are_legs_of(result, scans) and is_one_ride(item, container, result)
  }

  claim if succeeds {
    result.last() is some(last)
      and (last.exit is not none or scans.get(result.size) is not some(next) or next.time > to)
  }

  claim if succeeds {
    every leg in result { leg.container == container and leg.start.time <= to }
  }

  // The item's next move vouches for every leg, and the ride doesn't go on past it.
  claim if succeeds {
    any moves.next(_, asked, inside, own) returned move {
      asked == item
        and inside == container
        and own == scans
        and honors(result, move, item, container)
        and every at in 1..result.size { move != result[at].start }
    }
  }

  // One look-up does for every leg, since a ride in a bag has just one.
  last_move = moves.before_trip(edit @reader, container, scans[0])
  next_move = moves.next(edit @reader, item, container, scans)
  var ride = List<Leg>(), sightings = List<Sighting>(), read_until = all_time.from
  for at, start in scans {
    invariant ride.size == at and are_legs_of(ride, scans) and legs.is_in_order(sightings)

    invariant honors(ride, next_move, item, container)
    invariant every i in 1..at { next_move != ride[i].start }

    // The ride only goes on from a leg with no exit, and a move would have made one.
    invariant ride.last() is not some(last)
      or (last.exit is none
        and (at == scans.size
          or (not ends_ride(scans[at], item, container) and next_move != scans[at])))

    if start.time > to { break }
    next = scans.get(at + 1)
    if (next?.time else to) > read_until {
      // Nobody knows yet how long the ride is, so each read covers twice as many legs as the last.
      covered = scans[at..].first_items(at + 2)
      read_until = if next is none { to } else { covered[covered.size - 1].time }
      sightings = @sightings_for(container, last_move, covered, read_until, detail)
    }

    // The leg before has been through those at the time of `start`, and there may be thousands.
    first = sightings.partition_point(each => if at == 0 {
      each.scan.time < start.time
    } else {
      each.scan.time <= start.time
    })

    ride.push(legs.follow(item, start, container, last_move, sightings[first..], next, next_move))
    if ride[at].exit is not none { break }
  }

  ride
}

// The container's sightings for the legs that an item's `scans` start, until the trip is over or
// `limit`.
fn Tracker.sightings_for(
  edit self,
  container: Label,
  last_move: Scan?,
  scans: [Scan],
  limit: Moment,
  detail: Detail,
) -> List<Sighting> fails Refusal {
  require not scans.is_empty()
  claim if succeeds { legs.is_in_order(result) }

  match detail {
    // Any of a bag's scans may seal it or end its trip, so those are never thinned out.
    :outline(inner_marks) if container.kind is not :bag => {
      span = Span { from: scans[0].time, to: limit }
      marks = (scans.map(scan => scan.time) + timelines.within(inner_marks, span)).sorted()
      if container.kind is :truck {
        return @truck_logs.outline(edit @reader, container, span, marks)
      }

      sightings = @during_trip(scans[0], container, last_move, limit, :outline(marks))
      @reader.count_passes(sightings.size)
      Timeline(container, sightings).outline(span, marks)
    }
    :full | :outline(_) => @during_trip(scans[0], container, last_move, limit, detail)
  }
}

// The container's history as sightings, from `start` until the trip is over or `limit`.
fn Tracker.during_trip(
  edit self,
  start: Scan,
  container: Label,
  last_move: Scan?,
  limit: Moment,
  detail: Detail,
) -> List<Sighting> fails Refusal {
  claim if succeeds { legs.is_in_order(result) }

  span = Span { from: start.time, to: @reader.trip_end(start, container, last_move, limit) }
  @history(container, span, detail).sightings()
}
