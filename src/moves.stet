// Finds an item's last or next move, which is a scan that loads or unloads it. A depot may scan it
// onto its new truck just before it scans it off the old one, and that trailing UNLOAD is no move.
import ./history { Reader }
import ./legs
import ./scans { Label, Scan }
import ./state { State }

const max_lag = 10m

// An item's latest LOAD, and the container of its LOAD before that one.
data Transfer { loading: Scan, from: Label }

// `scan` is one of the item's own, from after `loading` and before its next LOAD.
fn Transfer.is_trailed_by(self, scan: Scan) -> Bool {
  :load(pair) = @loading.event else return false
  scan.event.unloads(pair.item, @from)
    and pair.container != @from
    and pair.container.kind is not :bag
    and scan.depot == @loading.depot
    and scan.time <= @loading.time + max_lag
}

pub fn last(edit reader: Reader, item: Label, before: Moment) -> Scan? {
  move = try reader.state.last_move(item, before)
  transfer = transfer_finished_by(edit reader, item, move) else return move
  for row in reader.state.moves_before(item, before) {
    reader.count_reads(1)
    if not transfer.is_trailed_by(row.value()) { return row.value() }
  }

  panic("the transfer has a LOAD")
}

// The first move after `scans[0]`, which leaves the item in `container`. `scans` are some of its
// own, and if the move comes long after them, only the store has it.
pub fn next(edit reader: Reader, item: Label, container: Label, scans: [Scan]) -> Scan? {
  require not scans.is_empty()

  // Only an UNLOAD from another container is ever passed over.
  claim if succeeds {
    match scans[1..].first_where(scan => legs.is_move(scan, item)) {
      some(move) => result == move or may_trail(move, item, container)
      none => any State.next_move(_, asked, after) returned move {
        asked == item and after == scans[0] and (result == move or may_trail(move, item, container))
      }
    }
  }

  move = try (scans[1..].first_where(scan => scan.event.moves(item))
    else reader.state.next_move(item, after: scans[0]))
  if move.event.ends_ride(item, container) { return move }
  transfer = transfer_finished_by(edit reader, item, move) else return move
  for row in reader.state.moves_after(item, scans[0]) {
    reader.count_reads(1)
    if not transfer.is_trailed_by(row.value()) { return row.value() }
  }

  none
}

// Returns none unless the scan is a trailing UNLOAD.
fn transfer_finished_by(edit reader: Reader, item: Label, scan: Scan) -> Transfer? {
  if scan.event is not :unload(_) { return none }

  // A LOAD with the same time as an UNLOAD comes after it.
  var latest: Scan? = none
  for row in reader.state.moves_before(item, scan.time) {
    move = row.value()
    if latest is none and move.time + max_lag < scan.time { break }
    reader.count_reads(1)
    container = move.event.container_for(item) else continue
    if latest is some(loading) {
      transfer = Transfer { loading, from: container }
      return if transfer.is_trailed_by(scan) { transfer } else { none }
    }

    latest = move
  }

  none
}

// ## Terms for the claims

spec fn may_trail(move: Scan?, item: Label, container: Label) -> Bool {
  move is some(scan) and not legs.ends_ride(scan, item, container)
}
