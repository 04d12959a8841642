// Says where a missing item most likely left its container.
import ./history { Tracker }
import ./legs { Exit, Leg }
import ./moves
import ./protocol { Refusal }
import ./scans { Label, Scan, Span, all_time }

// `item` is the missing one, or a container that went astray with it inside. It's astray if the
// scans show that it left with no unloading, and it hasn't been scanned at another depot since.
pub data Loss { item: Label, container: Label, exit: Exit, is_astray: Bool = false }

// Returns none if the item was never in a container.
pub fn most_likely(edit tracker: Tracker, item: Label) -> Loss? fails Refusal {
  // **No wasted search.** A container is only named if none of its scans that were read is later
  // than the evidence and at another depot.
  claim if succeeds and result is some(loss) { loss.item == item or loss.is_astray }
  claim if succeeds and result is some(loss) and loss.is_astray {
    any Tracker.history(_, asked, span, _) returned whole {
      asked == loss.item and span.to == all_time.to and stays_at(loss.exit.evidence, whole.legs)
    }
  }

  move = try moves.last(edit tracker.reader, item, before: all_time.to)
  if move.event is :unload(pair) {
    exit = Exit { place: move, reason: :unloaded, evidence: move }
    return Loss { item, container: pair.container, exit }
  }

  // A span that had the loading itself would take in the leg that led up to it.
  since_loading = tracker.history(item, Span { from: move.time + 1us, to: all_time.to }, :full)
  leg = since_loading.legs.last_where(each => each.container is not none)
    else panic("it was loaded")
  container = leg.container else panic("that's how the leg was chosen")
  if leg.exit is some(exit) {
    is_astray = not has_moved_on(since_loading.legs, exit.evidence)
    return Loss { item, container, exit, is_astray }
  }

  // The item is still assumed to be inside, so perhaps it's the container that went astray.
  // allow(may-not-terminate): each call is for a larger kind of label, and there are four kinds.
  if most_likely(edit tracker, container) is some(outer) and outer.explains(leg.start) {
    return outer
  }

  Loss { item, container, exit: guess(leg, container) }
}

fn has_moved_on(legs: [Leg], evidence: Scan) -> Bool {
  // Neither an earlier scan nor a later one at the same depot clears a container.
  claim result == not stays_at(evidence, legs)

  legs.any(leg => leg.start.time > evidence.time and leg.start.depot != evidence.depot)
}

// Whether a container's loss also stands for something inside it, given that item's last scan.
pub fn Loss.explains(self, last_scan: Scan) -> Bool {
  @is_astray and @exit.evidence.time > last_scan.time
}

// With nothing else to go on, an item most likely came out when its neighbors last did, or else
// never went in.
fn guess(leg: Leg, container: Label) -> Exit {
  last_drop = leg.assumed.last_where(
    each => each.stands() and each.scan.event is :unload(pair) and pair.container == container
  )
  place = last_drop?.scan else leg.start
  Exit { place, reason: :guess, evidence: place }
}

// ## Terms for the claims

// Whether every direct scan after the evidence is at its depot.
spec fn stays_at(evidence: Scan, legs: [Leg]) -> Bool {
  every leg in legs {
    leg.start.time <= evidence.time or leg.start.depot == evidence.depot
  }
}
