// Finds what may have been inside a container, from its own scans and those of its items.
// logbooks.stet then says which of those really were.
import ./moves
import ./reads { Reader }
import ./scan_terms { is_sorted, loads }
import ./scans { Label, Scan, Span }
import ./trips

// An item that was loaded into the container. `scans` are its own, from that LOAD to the first one
// after the time that's asked about. `next_move` is only looked up in a cage or a truck.
pub type Candidate {
  pub readonly item: Label,
  pub readonly scans: List<Scan>,
  pub readonly next_move: Scan?,
}
  claim not @scans.is_empty() and is_sorted(@scans)

pub fn Candidate.last_scan(self) -> read Scan { @scans[@scans.size - 1] }

// The items that may have been in the container within the span, in the order that they were
// loaded. It leaves out an item whose own scans show that it was out by the span's end.
pub fn find(edit reader: Reader, container: Label, span: Span) -> List<Candidate> {
  claim if succeeds {
    every j, candidate in result {
      every i in 0..j { result[i].item != candidate.item }
    }
  }

  claim if succeeds {
    every candidate in result { loads(candidate.scans[0], candidate.item) == container }
  }

  var candidates = List<Candidate>()
  found = loadings(edit reader, container, span)
  for at, (item, loading) in reverse found {
    invariant every candidate in candidates {
      every i in 0..at { found[i].0 != candidate.item }
    }

    if candidate_from(edit reader, item, container, loading, span.to) is some(candidate) {
      candidates.push(candidate)
    }
  }

  candidates
}

// How far back a container's scans have to be read, judging by those that were met so far, latest
// first. `opening` is the earliest of them that put a parcel into this bag or took one out.
type Horizon =
  | unknown(opening: Scan?)
  | at(Moment)  // Whatever was loaded before this time is out.

fn Horizon.meet(edit self, scan: Scan, container: Label) {
  :unknown(opening) = self else return
  if trips.ends_earlier_trips(scan, container, opening) {
    self = :at(scan.time)
  } else if container.kind is :bag
      and scan.event is :load(pair) | :unload(pair)
      and pair.container == container {
    self = :unknown(scan)
  }
}

// Each item whose latest scan with the container is a LOAD, and that LOAD, latest first. This reads
// back until the container's own scans show that every earlier trip was over before the span.
fn loadings(edit reader: Reader, container: Label, span: Span) -> List<(Label, Scan)> {
  claim if succeeds {
    every j, each in result {
      every i in 0..j { result[i].0 != each.0 }
    }
  }

  claim if succeeds {
    every each in result { loads(each.1, each.0) == container }
  }

  var found = List<(Label, Scan)>(), met = Set<Label>(), horizon = Horizon.unknown(none)
  for row in reader.state.scans_until(container, span.to) {
    invariant every j, each in found {
      met.has(each.0) and every i in 0..j { found[i].0 != each.0 }
    }

    reader.count_reads(1)
    scan = row.value()
    if horizon is :at(time) and scan.time < time { break }
    if scan.time <= span.from { horizon.meet(scan, container) }

    :load(pair) | :unload(pair) = scan.event else continue
    if pair.container != container { continue }
    if met.add(pair.item) and scan.event is :load(_) { found.push((pair.item, scan)) }
  }

  found
}

// Returns none if the item had its next move by `to`, or was in a bag and scanned at all.
fn candidate_from(
  edit reader: Reader,
  item: Label,
  container: Label,
  loading: Scan,
  to: Moment,
) -> Candidate? {
  claim if succeeds and result is some(candidate) {
    candidate.item == item and candidate.scans[0] == loading
  }

  var scans = List<Scan>(), next_move: Scan? = none
  for row in reader.state.scans_from(item, loading.time) {
    reader.count_reads(1)
    scan = row.value()
    if scans.is_empty() and scan != loading { continue }
    if scans.last() is some(last) and last.time > scan.time { panic("the store is out of order") }
    scans.push(scan)
    if scans.size == 2 {
      if container.kind is not :bag { next_move = moves.next(edit reader, item, container, scans) }
      way_out = if container.kind is :bag { scan } else { next_move }
      if way_out is some(last) and last.time <= to { return none }
    }

    if scan.time > to { break }
  }

  if scans.is_empty() { panic("a LOAD is saved under its item too") }
  Candidate { item, scans, next_move }
}
