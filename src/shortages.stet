// Lists the losses that came to light at a depot, and are still unsolved.
import ./candidates { Candidate }
import ./history { Tracker }
import ./logbooks { Logbook, Outcome }
import ./losses { Loss }
import ./protocol { Refusal }
import ./reads { Reader }
import ./scans { Label, Scan, Span, all_time }

// `parcels` is how many are missing with the item, or 1 if it's a parcel itself.
pub data Shortage { loss: Loss, parcels: Int }

// They're in the order of their evidence's time, and then of their labels.
pub fn at_depot(edit tracker: Tracker, depot: Str, span: Span) -> List<Shortage> {
  claim if succeeds {
    every each in result { came_to_light(each.loss, depot, span) and each.parcels > 0 }
  }

  var found = List<Shortage>(), searched_until = Map<Label, Moment>()
  for row in tracker.reader.state.possible_endings(depot, span) {
    invariant every each in found { came_to_light(each.loss, depot, span) and each.parcels > 0 }

    tracker.reader.count_reads(1)
    scan = row.value()
    if not span.has(scan.time) { panic("the index is out of order") }
    container = scan.event.could_end_trip_of() else panic("only those are under this key")
    if searched_until.get(container) is some(time) and scan.time <= time { continue }

    visit = Span {
      from: scan.time,
      to: end_of_visit(edit tracker.reader, container, scan, span.to),
    }

    searched_until[container] = visit.to
    found.append(lost_from(edit tracker, container, depot, visit))
  }

  found.sorted_by(each => (each.loss.exit.evidence.time, "{each.loss.item}"))
}

// The time of the container's last scan that could end a trip, from `first` until it's scanned at
// another depot or `limit` passes. Searching a visit at a time leaves its life elsewhere unread.
fn end_of_visit(edit reader: Reader, container: Label, first: Scan, limit: Moment) -> Moment {
  claim if succeeds { result <= max(first.time, limit) }

  var end = first.time
  for row in reader.state.scans_from(container, first.time) {
    reader.count_reads(1)
    scan = row.value()
    if scan.time > limit or (scan.time > first.time and scan.depot != first.depot) { break }
    if scan.event.could_end_trip_of() == container { end = scan.time }
  }

  end
}

// The items whose trips in the container ended at the depot during the visit, and that haven't been
// scanned since.
fn lost_from(edit tracker: Tracker, container: Label, depot: Str, visit: Span) -> List<Shortage> {
  claim if succeeds {
    every each in result { came_to_light(each.loss, depot, visit) and each.parcels > 0 }
  }

  // **No wasted search.** Every scan that was read of a listed item is earlier than the evidence.
  claim if succeeds {
    any candidates.find(_, _, _) returned found {
      every each in result {
        any candidate in found {
          candidate.item == each.loss.item
            and every scan in candidate.scans { scan.time < each.loss.exit.evidence.time }
        }
      }
    }
  }

  var unseen =
    candidates.find(edit tracker.reader, container, Span { from: visit.from - 1us, to: visit.to })
  unseen.retain(candidate => candidate.last_scan().time < visit.to)
  if unseen.is_empty() { return [] }

  logbook = Logbook(edit tracker, container, unseen, visit.to)
  var lost = List<Shortage>()
  for candidate in unseen {
    invariant every each in lost {
      any earlier in unseen {
        earlier.item == each.loss.item
          and every scan in earlier.scans { scan.time < each.loss.exit.evidence.time }
      }
    }

    exit = logbook.outcome(edit tracker.reader, candidate)?.exit else continue
    if exit.reason is :trip_ended(_)
        and exit.evidence.depot == depot
        and visit.has(exit.evidence.time) {
      loss = Loss { item: candidate.item, container, exit, is_astray: true }
      parcels = parcels_lost(edit tracker, logbook, candidate, loss)
      if parcels > 0 { lost.push(Shortage { loss, parcels }) }
    }
  }

  lost
}

// How many parcels the loss stands for, of the candidate and everything that's still inside it.
fn parcels_lost(edit tracker: Tracker, logbook: Logbook, candidate: Candidate, loss: Loss) -> Int
    fails Refusal {
  if candidate.item.kind is :parcel {
    (last_scan, depot) = (candidate.last_scan(), loss.exit.evidence.depot)
    return if has_just_arrived(edit tracker.reader, logbook, last_scan, depot) { 0 } else { 1 }
  }

  in_the_end = Span { from: all_time.to, to: all_time.to }
  contents = candidates.find(edit tracker.reader, candidate.item, in_the_end)
  if contents.is_empty() { return 0 }

  inner_logbook = Logbook(edit tracker, candidate.item, contents, all_time.to)
  var count = 0
  for inner in contents {
    Outcome { is_inside: true, last_scan, .. } =
      inner_logbook.outcome(edit tracker.reader, inner) else continue

    // allow(may-not-terminate): each call is for a smaller kind of label, and there are four kinds.
    if loss.explains(last_scan) {
      count += parcels_lost(edit tracker, inner_logbook, inner, loss)
    }
  }

  count
}

// Whether a parcel's last scan is a SEEN at the depot, and no later movement at another depot
// stands for it. A sorter sights parcels as they come off, before their container gets its EMPTY.
// A SEEN takes a parcel out of a bag, so that container is a cage or a truck.
fn has_just_arrived(edit reader: Reader, logbook: Logbook, last_scan: Scan, depot: Str) -> Bool {
  if last_scan.event is not :seen(_) or last_scan.depot != depot { return false }
  later = logbook.passed_down_after(edit reader, last_scan)
  later.all(each => each.scan.depot == depot or not each.stands())
}

// ## Terms for the claims

spec fn came_to_light(loss: Loss, depot: Str, span: Span) -> Bool {
  loss.exit.reason is :trip_ended(_)
    and loss.exit.evidence.depot == depot
    and span.from <= loss.exit.evidence.time <= span.to
}
