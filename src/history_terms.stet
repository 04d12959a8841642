// The terms that the claims in history.stet use, and a lemma about them.
part of history

// Whether the legs start at the first scans, one each, and each keeps to the time before the next.
spec fn are_legs_of(found: [Leg], scans: [Scan]) -> Bool {
  found.size <= scans.size and every at, leg in found {
    leg.start == scans[at] and legs.keeps_to_its_time(leg, scans.get(at + 1))
  }
}

// The direct scan that ends a leg.
spec fn History.end_of(self, at: Int) -> Scan? { @legs.get(at + 1)?.start else @next }

spec fn History.is_in_order(self) -> Bool {
  every at, leg in @legs { legs.keeps_to_its_time(leg, @end_of(at)) }
}

pub spec fn History.stops_at(self, to: Moment) -> Bool {
  (every leg in @legs { leg.start.time <= to }) and (@next is not some(scan) or scan.time > to)
}

// Whether only a LOAD puts the label in a container, it stays there from leg to leg until an exit,
// every LOAD or UNLOAD from it has an exit, and nothing is assumed while it's in no container.
spec fn are_joined(label: Label, carrier: Label?, found: [Leg]) -> Bool {
  every at, leg in found {
    kept = if at == 0 {
      carrier
    } else if found[at - 1].exit is none {
      found[at - 1].container
    } else {
      none
    }

    leg.container == (loads(leg.start, label) else kept)
      and (kept is not some(outer) or not ends_ride(leg.start, label, outer))
      and (leg.container is not none or (leg.assumed.size == 0 and leg.exit is none))
  }
}

// Whether each leg but the first follows one with no exit, and doesn't start with a scan that ends
// it.
spec fn is_one_ride(item: Label, container: Label, found: [Leg]) -> Bool {
  every at in 1..found.size {
    found[at - 1].exit is none and not ends_ride(found[at].start, item, container)
  }
}

// Whether no missed arrival takes the item out of a ride that its next move vouches for.
spec fn honors(found: [Leg], next_move: Scan?, item: Label, container: Label) -> Bool {
  not legs.vouches(next_move, item, container)
    or every leg in found { legs.is_never_off_route(leg) }
}

spec fn was_last_loaded_into(
  label: Label,
  container: Label,
  carrier: Label?,
  found: [Leg],
) -> Bool {
  container == match found.last_where(leg => ends_ride(leg.start, label, container)) {
    some(move) => loads(move.start, label)
    none => carrier
  }
}

proof fn follows_its_loading(label: Label, carrier: Label?, found: [Leg], at: Int) {
  require are_joined(label, carrier, found), 0 <= at < found.size
  claim found[at].container is not some(outer)
    or was_last_loaded_into(label, outer, carrier, found[..at + 1])

  if at > 0 { follows_its_loading(label, carrier, found, at - 1) }
}
