// Reads the saved scans for one query, and refuses the query once it has read too much.
import ./protocol { Refusal }
import ./scan_terms { is_sorted }
import ./scans { Label, Scan, Span }
import ./state { State }
import ./trips { Trip }

// The most scans that a query about one label may read, and the most that a list may.
pub const max_reads = 500_000
pub const max_list_reads = 3_000_000

// Passing this many sightings down to an item takes about as long as one read.
const passes_per_read = 8

pub type Reader { pub readonly state: read State, reads_left: Size }

pub fn Reader.new(state: State, limit: Size) -> Reader { Reader { state, reads_left: limit } }

pub fn Reader.count_reads(edit self, count: Size) {
  if @reads_left < count { fail Refusal.too_many_scans }
  @reads_left -= count
}

pub fn Reader.count_passes(edit self, count: Size) { @count_reads(count / passes_per_read) }

// The scans in the span, and the first one after it. Once there are `enough`, the first scan of a
// later moment is the last.
pub fn Reader.direct_scans(edit self, label: Label, span: Span, enough: Int?) -> List<Scan> {
  claim if succeeds { is_sorted(result) }
  claim State.scans_from(_, label, span.from) called

  var scans = List<Scan>()
  for row in @state.scans_from(label, span.from) {
    @count_reads(1)
    scan = row.value()
    previous = scans.last()?.time else scan.time
    if previous > scan.time { panic("the store is out of order") }
    has_enough = enough is some(count) and scans.size >= count and previous < scan.time
    scans.push(scan)
    if scan.time > span.to or has_enough { break }
  }

  scans
}

// The time by which the container's own scans show that the trip was over, or else `limit`. This
// only saves reading the container's later life, since `legs.follow` finds the ending for itself.
pub fn Reader.trip_end(
  edit self,
  start: Scan,
  container: Label,
  last_move: Scan?,
  limit: Moment,
) -> Moment {
  var trip = Trip(start, container, last_move)
  for row in @state.scans_from(container, start.time) {
    @count_reads(1)
    scan = row.value()
    if scan.time >= limit { break }
    if trip.advance(scan, stands: true) is not none { return scan.time }
  }

  limit
}
