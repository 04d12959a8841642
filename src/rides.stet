// Finds what rode in a container. history.stet starts from one item and reads its container for it.
// This starts from the container, and reads that just once for all of its items.
import ./history { Reader }
import ./scans { Label, Scan, Span }

// `scans` are the item's own, from the LOAD that began the ride to the first one after the time
// that's asked about.
pub data Ride { item: Label, scans: List<Scan> }

// The rides in the container that may have been going on within the span, in the order that they
// began. It leaves out an item that was loaded or unloaded again by the span's end.
pub fn find(edit reader: Reader, container: Label, span: Span) -> List<Ride> {
  var rides = List<Ride>()
  for _, (item, loading) in reverse loadings(edit reader, container, span) {
    if ride_from(edit reader, item, loading, span.to) is some(ride) { rides.push(ride) }
  }

  rides
}

// Each item whose latest scan with the container is a LOAD, and that LOAD, latest first. This reads
// back until the container's own scans show that every earlier trip was over before the span.
fn loadings(edit reader: Reader, container: Label, span: Span) -> List<(Label, Scan)> {
  var found = List<(Label, Scan)>(), met = Set<Label>()
  var opening: Scan? = none, cutoff: Moment? = none
  for row in reader.state.scans_until(container, span.to) {
    reader.count_reads(1)
    scan = row.value()
    if cutoff is some(time) and scan.time < time { break }
    if scan.time <= span.from and ends_earlier_trips(scan, container, opening) {
      cutoff = scan.time
    }

    :load(pair) | :unload(pair) = scan.event else continue
    if pair.container != container { continue }
    if container.kind is :bag and scan.time <= span.from { opening = scan }
    if met.add(pair.item) and scan.event is :load(_) { found.push((pair.item, scan)) }
  }

  found
}

// Whether whatever was loaded before this scan is out by the time of `opening`, which is the next
// time that a parcel went into the bag or came out of it. A bag that's scanned at two depots is
// sealed for every earlier parcel, wherever that went in.
fn ends_earlier_trips(scan: Scan, container: Label, opening: Scan?) -> Bool {
  scan.event is :empty(_)
    or (opening is some(later)
      and (scan.depot != later.depot or scan.event.container_for(container) is not none))
}

// Returns none if the item was loaded or unloaded again by `to`.
fn ride_from(edit reader: Reader, item: Label, loading: Scan, to: Moment) -> Ride? {
  var scans = List<Scan>()
  for row in reader.state.scans_from(item, loading.time) {
    reader.count_reads(1)
    scan = row.value()
    if scans.is_empty() and scan != loading { continue }
    if not scans.is_empty() and scan.time <= to and scan.event.moves(item) { return none }
    scans.push(scan)
    if scan.time > to { break }
  }

  Ride { item, scans }
}
