// The saved data, which is the scans and nothing else. No inference is stored, so a late scan
// never has any to undo.
import server/saved_state
import server/store
import ./scans { Label, Scan }

// A label, a time, a tie rank and the rest of the scan. So a label's scans lie together, in an
// order that doesn't depend on when they arrived, and a scan that's sent twice is only kept once.
pub type Key = (Text, Moment, Int, Text)

pub type State {
  // A scan has a row under each label that it names.
  scans: store.Table<Key, Scan, store.OnDisk> = store.Table(),
}

pub State is store.Tables

pub const database = saved_state.Database<State>.new()

pub fn State.new() -> State { State {} }

pub State is saved_state.Stored {
  fn rules(before: State, after: State, edit tx: saved_state.Tx) {
    scans_are_fixed = after.scans.all_old_rows(before.scans, _ => false)
    tx.guard_rule("a scan is never changed or removed", scans_are_fixed)
  }
}

fn key(label: Label, scan: Scan) -> Key {
  ("{label}", scan.time, scan.event.tie_rank(), "{scan.event} {scan.depot}")
}

pub type Receipt = recorded | duplicate

pub fn State.record(edit self, scan: Scan) -> Receipt {
  keys = scan.event.labels().map(label => key(label, scan))
  if @scans.has(keys[0]) { return :duplicate }
  for each_key in keys { @scans.insert(each_key, scan) }
  :recorded
}

// A label's scans in order, starting with all of those at `from`.
pub fn State.scans_from(self, label: Label, from: Moment) -> store.Iter<Key, Scan, store.OnDisk> {
  name = "{label}"
  @scans.all().under(name).from((name, from))
}

pub fn State.knows(self, label: Label) -> Bool {
  @scans.all().under("{label}").limit(1).count() > 0
}
