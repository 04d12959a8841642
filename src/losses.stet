// Says where a missing item most likely left its container.
import ./history { Reader }
import ./legs { Exit, Leg }
import ./protocol { Refusal }
import ./scans { Label, Span, all_time }

// `item` is the missing one, or a container that went astray with it inside.
pub data Loss { item: Label, container: Label, exit: Exit }

// Returns none if the item was never in a container.
pub fn most_likely(edit reader: Reader, item: Label) -> Loss? fails Refusal {
  move = try reader.state.last_move(item, before: all_time.to)
  if move.event is :unload(pair) {
    exit = Exit { place: move, reason: :unloaded, evidence: move }
    return Loss { item, container: pair.container, exit }
  }

  // A span that had the loading itself would take in the leg that led up to it.
  since_loading = reader.history(item, Span { from: move.time + 1us, to: all_time.to })
  leg = since_loading.legs.last_where(each => each.container is not none)
    else panic("it was loaded")
  container = leg.container else panic("that's how the leg was chosen")
  if leg.exit is some(exit) { return Loss { item, container, exit } }

  // The item is still assumed to be inside, so perhaps it's the container that went astray.
  // allow(may-not-terminate): each call is for a larger kind of label, and there are four kinds.
  if most_likely(edit reader, container) is some(outer) and explains(outer.exit, leg) {
    return outer
  }

  Loss { item, container, exit: guess(leg, container) }
}

fn explains(container_exit: Exit, leg: Leg) -> Bool {
  container_exit.reason is not :unloaded | :guess and container_exit.evidence.time > leg.start.time
}

// With nothing else to go on, an item most likely came out when its neighbors last did, or else
// never went in.
fn guess(leg: Leg, container: Label) -> Exit {
  last_drop = leg.assumed.last_where(
    each => each.stands() and each.scan.event is :unload(pair) and pair.container == container
  )
  place = last_drop?.scan else leg.start
  Exit { place, reason: :guess, evidence: place }
}
