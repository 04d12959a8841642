// Decides when a container has finished with an item that was never scanned out of it, so that its
// later journeys aren't passed on.
import ./scans { Label, Scan }

pub type Ending =
  | emptied   // The container was scanned as empty.
  | opened    // The sealed bag had something taken out of it.
  | refilled  // The sealed bag had something put in it, so it had been emptied without a scan.

// A container's trip with one item, which lasts until it's emptied, opened or refilled.
pub type Trip {
  container: Label,
  origin: Text,
  began: Moment,
  came_from_elsewhere: Bool,
  pub readonly is_sealed: Bool = false,
}

// `last_move` is the container's own last move before the time of `start`.
pub fn Trip.new(start: Scan, container: Label, last_move: Scan?) -> Trip {
  came_from_elsewhere =
    last_move is some(move) and move.event is :load(_) and move.depot != start.depot
  Trip { container, origin: start.depot, began: start.time, came_from_elsewhere }
}

// Takes the container's next sighting, and says whether that ends the trip.
pub fn Trip.advance(edit self, scan: Scan, stands: Bool) -> Ending? {
  // A bag that was brought here most likely came off with no scan, so a retracted movement isn't
  // its own. One that was put in its container here may have gone out and come back.
  has_left = scan.depot != @origin and (stands or not @came_from_elsewhere)
  if has_left or scan.event.container_for(@container) is not none { @is_sealed = true }
  if scan.time <= @began { return none }
  if scan.event.empties(@container) { return :emptied }

  // A cage or a truck takes on and drops freight along its route, but a bag travels shut.
  is_shut = @container.kind is :bag and @is_sealed
  match scan.event {
    :unload(pair) if is_shut and pair.container == @container => :opened
    :load(pair) if is_shut and pair.container == @container => :refilled
    else => none
  }
}

// Whether everything that was loaded before one of the container's own scans is out by then, or by
// `opening`, which is a later time that a parcel went into the bag or came out of it. A bag that's
// scanned at two depots is sealed for every earlier parcel, wherever that went in.
pub fn ends_earlier_trips(scan: Scan, container: Label, opening: Scan?) -> Bool {
  scan.event.empties(container)
    or (opening is some(later)
      and (scan.depot != later.depot or scan.event.container_for(container) is not none))
}
