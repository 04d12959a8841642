// The terms that several modules' claims use of scans. They call none of the code that they judge,
// so that one slip can't change both.
import ./scans { Label, Scan }

pub spec fn is_sorted(scans: [Scan]) -> Bool {
  every i in 0..scans.size {
    every j in i..scans.size { scans[i].time <= scans[j].time }
  }
}

// What the scan loads the label into, if anything.
pub spec fn loads(scan: Scan, label: Label) -> Label? {
  if scan.event is :load(pair) and pair.item == label { pair.container } else { none }
}
