// Finds an item's last or next move. A move is a LOAD of the item, or an UNLOAD of it that isn't
// trailing. A depot may scan it onto its new truck just before it scans it off the old one, and
// that UNLOAD is trailing. Names that include those say "load or unload" in place of "move".
import ./reads { Reader }
import ./scan_terms { ends_ride, loads_or_unloads }
import ./scans { Label, Scan }
import ./state { State }

const max_lag = 10m

// An item's latest LOAD, and the container of its LOAD before that one.
data Transfer { loading: Scan, from: Label }

// `scan` is one of the item's own, from after `loading` and before its next LOAD.
fn Transfer.is_trailed_by(self, scan: Scan) -> Bool {
  :load(pair) = @loading.event else return false
  scan.event.unloads(pair.item, @from)
    and pair.container != @from
    and pair.container.kind is not :bag
    and scan.depot == @loading.depot
    and scan.time <= @loading.time + max_lag
}

pub fn last(edit reader: Reader, item: Label, before: Moment) -> Scan? {
  latest = try reader.state.last_load_or_unload(item, before)
  transfer = transfer_finished_by(edit reader, item, latest) else return latest
  for row in reader.state.loads_and_unloads_before(item, before) {
    reader.count_reads(1)
    if not transfer.is_trailed_by(row.value()) { return row.value() }
  }

  panic("the transfer has a LOAD")
}

// The `last_move` that `legs.follow` needs of a container, for a leg from `start`. It only decides
// whether a bag is sealed, so a cage's or a truck's isn't looked up.
pub fn before_trip(edit reader: Reader, container: Label, start: Scan) -> Scan? {
  if container.kind is :bag { last(edit reader, container, before: start.time) } else { none }
}

// The first move after `scans[0]`, which leaves the item in `container`. `scans` are some of its
// own, and if the move comes long after them, only the store has it.
pub fn next(edit reader: Reader, item: Label, container: Label, scans: [Scan]) -> Scan? {
  require not scans.is_empty()

  // Only an UNLOAD from another container is ever passed over.
  claim if succeeds {
    match scans[1..].first_where(scan => loads_or_unloads(scan, item)) {
      some(own) => result == own or may_trail(own, item, container)
      none => any State.next_load_or_unload(_, asked, after) returned saved {
        asked == item
          and after == scans[0]
          and (result == saved or may_trail(saved, item, container))
      }
    }
  }

  first = try (scans[1..].first_where(scan => scan.event.loads_or_unloads(item))
    else reader.state.next_load_or_unload(item, after: scans[0]))
  if first.event.ends_ride(item, container) { return first }
  transfer = transfer_finished_by(edit reader, item, first) else return first
  for row in reader.state.loads_and_unloads_after(item, scans[0]) {
    reader.count_reads(1)
    if not transfer.is_trailed_by(row.value()) { return row.value() }
  }

  none
}

// Returns none unless the scan is a trailing UNLOAD.
fn transfer_finished_by(edit reader: Reader, item: Label, scan: Scan) -> Transfer? {
  if scan.event is not :unload(_) { return none }

  // A LOAD with the same time as an UNLOAD comes after it.
  var latest: Scan? = none
  for row in reader.state.loads_and_unloads_before(item, scan.time) {
    earlier = row.value()
    if latest is none and earlier.time + max_lag < scan.time { break }
    reader.count_reads(1)
    container = earlier.event.container_for(item) else continue
    if latest is some(loading) {
      transfer = Transfer { loading, from: container }
      return if transfer.is_trailed_by(scan) { transfer } else { none }
    }

    latest = earlier
  }

  none
}

// ## Terms for the claims

spec fn may_trail(found: Scan?, item: Label, container: Label) -> Bool {
  found is some(scan) and not ends_ride(scan, item, container)
}
