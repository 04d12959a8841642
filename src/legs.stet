// The rules of inference. A label's life is a series of legs, each from one direct scan of it to
// the next, and everything that's assumed about it is assumed within one leg.
import ./scans { Label, Scan }

pub data Leg {
  start: Scan,
  container: Label? = none,  // What the item is in as the leg starts.
  assumed: List<Scan> = [],  // The container's sightings that pass down to the item.
  has_left: Bool = false,
}

// Works out one leg of an item that starts it inside `container`. `sightings` are the container's,
// in order, from the time of `start` on. `next` is the item's next direct scan.
pub fn follow(item: Label, start: Scan, container: Label, sightings: [Scan], next: Scan?) -> Leg {
  during = sightings[..sightings.partition_point(scan => is_before(scan, next))]
  Leg {
    start,
    container,
    assumed: during.filter(scan => scan.time > start.time),
    has_left: next is some(found) and found.event.moves(item),
  }
}

fn is_before(scan: Scan, next: Scan?) -> Bool { next is not some(found) or scan.time < found.time }
