// The terms for scans that the other modules' claims share. They call none of the code that they
// judge, so that one slip can't change both.
import ./scans { Label, Scan }

pub spec fn is_sorted(scans: [Scan]) -> Bool {
  every i in 0..scans.size {
    every j in i..scans.size { scans[i].time <= scans[j].time }
  }
}

// What the scan loads the label into, if anything.
pub spec fn loads(scan: Scan, label: Label) -> Label? {
  if scan.event is :load(pair) and pair.item == label { pair.container } else { none }
}

pub spec fn fills(scan: Scan, container: Label) -> Bool {
  scan.event is :load(pair) and pair.container == container
}

pub spec fn unpacks(scan: Scan, container: Label) -> Bool {
  scan.event is :unload(pair) and pair.container == container
}

pub spec fn empties(scan: Scan, container: Label) -> Bool {
  scan.event is :empty(emptied) and emptied == container
}

// Unlike a move, this may be a trailing UNLOAD.
pub spec fn loads_or_unloads(scan: Scan, item: Label) -> Bool {
  scan.event is :load(pair) | :unload(pair) and pair.item == item
}

// Whether the scan loads the item into anything, or unloads it from this very container.
pub spec fn ends_ride(scan: Scan, item: Label, container: Label) -> Bool {
  loads_or_unloads(scan, item) and (scan.event is :load(_) or unpacks(scan, container))
}
