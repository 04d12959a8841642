// The saved data, which is the scans and their VOIDs. No inference is stored, so a late scan or a
// VOID never has any to undo.
import server/saved_state
import server/store
import ./scans { Label, Report, Scan, Span }

// A label, a time, a tie rank and the rest of the scan. So a label's scans lie together, in an
// order that doesn't depend on when they arrived, and a scan that's sent twice is only kept once.
pub type Key = (Text, Moment, Int, Text)

type ScanTable<By: store.Indexes<Key, Scan>> = store.Table<Key, Scan, store.OnDisk, By>

// A depot, whether the scan could end a trip, and a time.
pub type DepotKey = (Text, Bool, Moment)

// The store builds this for scans that were saved without it, at its next start.
data ScanIndexes { depot: store.Index<DepotKey> }

ScanIndexes is store.Indexes<Key, Scan> {
  fn add_keys(edit self, id: Key, scan: Scan) {
    // A load or an unload has two rows, and only its container's is indexed.
    if scan.event is :load(pair) | :unload(pair) and id.0 == "{pair.item}" { return }
    @depot.add((scan.depot, scan.event.could_end_trip_of() is not none, scan.time))
  }
}

pub type State {
  // A scan has a row under each label that it names.
  scans: ScanTable<ScanIndexes> = store.Table(),
  // Each load and unload again, under its item, so that the latest is found without a search. The
  // name is part of the saved data. It has trailing UNLOADs too, though those aren't moves.
  moves: ScanTable<store.NoIndexes> = store.Table(),

  // Queries only read the tables above. These two have a scan under its `id`.
  // Each scan that a VOID has named, which may not have arrived yet.
  voids: ScanTable<store.NoIndexes> = store.Table(),
  // Those of them that have arrived, which are kept here and not in `scans` or `moves`.
  withdrawn: ScanTable<store.NoIndexes> = store.Table(),
}

pub State is store.Tables

pub const database = saved_state.Database<State>.new()

pub fn State.new() -> State { State {} }

pub State is saved_state.Stored {
  fn rules(before: State, after: State, edit tx: saved_state.Tx) {
    only_voids_remove = after.scans.all_old_rows(before.scans, scan => after.has_void_for(scan))
      and after.moves.all_old_rows(before.moves, scan => after.has_void_for(scan))
    scans_are_kept = tx.keeps_rule("only its own VOID disturbs a scan", only_voids_remove)
    proved require scans_are_kept

    voids_are_fixed = after.voids.all_old_rows(before.voids, _ => false)
      and after.withdrawn.all_old_rows(before.withdrawn, _ => false)
    voids_are_kept = tx.keeps_rule("a withdrawal is never changed or removed", voids_are_fixed)
    proved require voids_are_kept

    // **A withdrawn scan has no effect,** since it's in no row that a query reads.
    if not tx.skips_proof {
      proved require if before.is_valid() { after.is_valid() }
    }
  }
}

fn key(label: Label, scan: Scan) -> Key {
  ("{label}", scan.time, scan.event.tie_rank(), "{scan.event} {scan.depot}")
}

// A scan's key under the first label that it names.
fn id(scan: Scan) -> Key { key(scan.event.labels()[0], scan) }

fn State.has_void_for(self, scan: Scan) -> Bool { @voids.get(id(scan)) == scan }

pub type Receipt = recorded | voided | duplicate

pub fn State.record(edit self, scan: Scan) -> Receipt {
  // **Nothing is lost.** A scan is only set aside if its own VOID came first.
  claim result is :duplicate or if @is_voided(scan) { @has_set_aside(scan) } else { @holds(scan) }
  claim keeps_rows(old @scans, @scans) and keeps_rows(old @moves, @moves)
  claim identical(@voids, old @voids) and keeps_rows(old @withdrawn, @withdrawn)

  // **Withdrawn for good.** Sending it again, or late, changes nothing that a query reads.
  claim if (old self).is_valid() { @is_valid() }
  claim if @is_voided(scan) {
    identical(@scans, old @scans) and identical(@moves, old @moves)
  }

  // **Repeats.** A scan is only turned away if its key is taken, and then nothing changes.
  claim result is not :voided
  claim (result is :duplicate)
    == ((if @is_voided(scan) { old @withdrawn.row(id(scan)) } else { old @scans.row(id(scan)) })
      is not none)
  claim if result is :duplicate { identical(self, old self) }

  keys = scan.event.labels().map(label => key(label, scan))
  if @voids.get(keys[0]) == scan {
    if @withdrawn.has(keys[0]) { return :duplicate }
    @withdrawn.insert(keys[0], scan)
    return :recorded
  }

  if @scans.has(keys[0]) { return :duplicate }
  for each_key in keys { @scans.insert(each_key, scan) }
  if scan.event is :load(pair) | :unload(pair) { @moves.insert(key(pair.item, scan), scan) }
  :recorded
}

// The VOID is saved even if its scan hasn't arrived, so that their order makes no difference.
pub fn State.withdraw(edit self, scan: Scan) -> Receipt {
  // **It's withdrawn,** and set aside if it had arrived.
  claim @is_voided(scan)
  claim if (old self).is_valid() { @is_valid() }
  claim if result is :voided and (old self).holds(scan) { @has_set_aside(scan) }

  // **Only the one that's named.** No other scan gains a VOID or loses a row, and none is added.
  claim @voids.differs_only_at(old @voids, id(scan)) and @keeps_all_of(old self)
  claim only_loses(old @scans, @scans, scan) and only_loses(old @moves, @moves, scan)

  // **Repeats** change nothing.
  claim result == if (old self).is_voided(scan) { :duplicate } else { :voided }
  claim if result is :duplicate { identical(self, old self) }

  if @has_void_for(scan) { return :duplicate }
  @voids.insert(id(scan), scan)
  if @scans.has(id(scan)) { @withdrawn.insert(id(scan), scan) }
  for label in scan.event.labels() { remove_row(edit @scans, key(label, scan), scan) }
  if scan.event is :load(pair) | :unload(pair) {
    remove_row(edit @moves, key(pair.item, scan), scan)
  }

  :voided
}

fn remove_row<By: store.Indexes<Key, Scan>>(edit rows: ScanTable<By>, at: Key, scan: Scan) {
  saved = rows.get(at) else return
  if saved != scan { panic("two scans have the same key") }
  rows.remove(at)
}

// Returns a receipt for each report.
pub fn State.apply_all(edit self, reports: [Report]) -> List<Receipt> {
  claim @keeps_all_of(old self)
  claim if (old self).is_valid() { @is_valid() }
  claim result.size == reports.size
  claim every at, report in reports { @has_done(report, result[at]) }

  // A scan is only withdrawn by a report that asks for just that.
  claim every each: Key {
    @voids.row(each) is not some(scan)
      or old @voids.row(each) == scan
      or reports.has(Report { action: :withdraw, scan })
  }

  var receipts = List<Receipt>()
  for done, report in reports {
    // Only a VOID disturbs a row that an earlier report, or an earlier batch, saved.
    invariant @keeps_all_of(old self)

    invariant receipts.size == done
    invariant every at in 0..done { @has_done(reports[at], receipts[at]) }

    receipts.push(match report.action {
      :record => @record(report.scan)
      :withdraw => @withdraw(report.scan)
    })
  }

  receipts
}

// A label's scans in order, starting with all of those at `from`.
pub fn State.scans_from(self, label: Label, from: Moment) -> store.Iter<Key, Scan, store.OnDisk> {
  name = "{label}"
  @scans.all().under(name).from((name, from))
}

// A label's scans from the latest back, starting with all of those at `to`.
pub fn State.scans_until(self, label: Label, to: Moment) -> store.Iter<Key, Scan, store.OnDisk> {
  name = "{label}"
  @scans.all().under(name).through((name, to)).reversed()
}

pub fn State.last_scan(self, label: Label, before: Moment) -> Scan? {
  claim result is not some(scan) or scan.time < before

  scan = try last_row(@scans, label, before)
  if scan.time >= before { panic("the store is out of order") }
  scan
}

// The label's last LOAD or UNLOAD. These four include trailing UNLOADs, so the rules of inference
// ask moves.stet instead.
pub fn State.last_load_or_unload(self, label: Label, before: Moment) -> Scan? {
  last_row(@moves, label, before)
}

pub fn State.next_load_or_unload(self, label: Label, after: Scan) -> Scan? {
  var later = @loads_and_unloads_after(label, after)
  (try later.next()).value()
}

// The label's loads and unloads, from the latest back.
pub fn State.loads_and_unloads_before(
  self,
  label: Label,
  time: Moment,
) -> store.Iter<Key, Scan, store.OnDisk> {
  name = "{label}"
  @moves.all().under(name).before((name, time)).reversed()
}

// The label's loads and unloads after one of its own scans, which may be at the same time.
pub fn State.loads_and_unloads_after(
  self,
  label: Label,
  scan: Scan,
) -> store.Iter<Key, Scan, store.OnDisk> {
  @moves.all().under("{label}").after(key(label, scan))
}

pub fn State.has_heard_from(self, depot: Str) -> Bool {
  var sent = @scans.all_by(it => it.depot).under(depot)
  sent.next() is not none
}

// The depot's scans in the span that could end a trip, in time order.
pub fn State.possible_endings(
  self,
  depot: Str,
  span: Span,
) -> store.Iter<Key, Scan, store.OnDisk, store.ByIndex<DepotKey>> {
  @scans.all_by(it => it.depot).from((depot, true, span.from)).through((depot, true, span.to))
}

fn last_row<By: store.Indexes<Key, Scan>>(
  rows: ScanTable<By>,
  label: Label,
  before: Moment,
) -> Scan? {
  name = "{label}"
  var earlier = rows.all().under(name).before((name, before)).reversed()
  (try earlier.next()).value()
}

// ## Terms for the claims

// Whether the scan is saved under each label that it names, and in `moves` if it's a LOAD or an
// UNLOAD.
spec fn State.holds(self, scan: Scan) -> Bool {
  match scan.event {
    :load(pair) | :unload(pair) => @scans.row(key(pair.item, scan)) == scan
      and @scans.row(key(pair.container, scan)) == scan
      and @moves.row(key(pair.item, scan)) == scan
    :empty(container) => @scans.row(key(container, scan)) == scan
    :seen(label) => @scans.row(key(label, scan)) == scan
  }
}

spec fn State.is_voided(self, scan: Scan) -> Bool { @voids.row(id(scan)) == scan }

spec fn State.has_set_aside(self, scan: Scan) -> Bool {
  @is_voided(scan) and @withdrawn.row(id(scan)) == scan
}

// Whether each row that a query reads is where a VOID would look for it, and has had no VOID.
spec fn State.is_valid(self) -> Bool {
  (every each: Key {
    @scans.row(each) is not some(scan) or (is_key_of(each, scan) and not @is_voided(scan))
  })
    and every each: Key {
      @moves.row(each) is not some(scan)
        or (scan.event is :load(pair) | :unload(pair)
          and each == key(pair.item, scan)
          and not @is_voided(scan))
    }
}

pub proof fn a_new_state_is_valid() { claim State.new().is_valid() }

spec fn is_key_of(at: Key, scan: Scan) -> Bool {
  match scan.event {
    :load(pair) | :unload(pair) => at == key(pair.item, scan) or at == key(pair.container, scan)
    :empty(container) => at == key(container, scan)
    :seen(label) => at == key(label, scan)
  }
}

spec fn State.has_done(self, report: Report, receipt: Receipt) -> Bool {
  match report.action {
    :record => receipt is :duplicate or @holds(report.scan) or @has_set_aside(report.scan)
    :withdraw => @is_voided(report.scan)
  }
}

// Whether every row is as it was, apart from those of scans that have been withdrawn.
spec fn State.keeps_all_of(self, before: State) -> Bool {
  keeps_rows(before.voids, @voids)
    and keeps_rows(before.withdrawn, @withdrawn)
    and @keeps_unless_voided(before.scans, @scans)
    and @keeps_unless_voided(before.moves, @moves)
}

spec fn State.keeps_unless_voided<By: store.Indexes<Key, Scan>>(
  self,
  before: ScanTable<By>,
  after: ScanTable<By>,
) -> Bool {
  every each: Key {
    before.row(each) is not some(scan)
      or identical(after.row(each), before.row(each))
      or @is_voided(scan)
  }
}

spec fn only_loses<By: store.Indexes<Key, Scan>>(
  before: ScanTable<By>,
  after: ScanTable<By>,
  scan: Scan,
) -> Bool {
  every each: Key {
    identical(after.row(each), before.row(each))
      or (before.row(each) == scan and after.row(each) is none)
  }
}

spec fn keeps_rows<By: store.Indexes<Key, Scan>>(
  before: ScanTable<By>,
  after: ScanTable<By>,
) -> Bool {
  every each: Key {
    before.row(each) is none or identical(after.row(each), before.row(each))
  }
}
