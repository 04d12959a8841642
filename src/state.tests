import random
import ./scans { Container, Event, Name, Pair, all_time }

// Names that begin with one another, so that their keys lie side by side.
const names: List<Name> = ["A", "A-", "A.1", "AA"]

fn random_scan(edit rng: random.Rng) -> Scan {
  bag = Label { kind: :bag, name: names[rng.below(names.size)] }
  pair = if rng.chance(0.5) {
    Pair { item: Label { kind: :parcel, name: names[rng.below(2)] }, container: bag }
  } else {
    Pair { item: bag, container: Label { kind: :cage, name: names[rng.below(2)] } }
  }

  events: List<Event> = [:load(pair), :unload(pair), :empty(Container(bag)), :seen(bag)]
  Scan { time: random_time(edit rng), depot: names[rng.below(2)], event: events[rng.below(4)] }
}

// Either side of 1970, where a time's sign changes, or at the ends of what can be sent.
fn random_time(edit rng: random.Rng) -> Moment {
  [all_time.from + 1s, Moment.epoch(), all_time.to - 1s][rng.below(3)] + 1us * rng.between(-1, 1)
}

test "the store agrees with a plain list of scans" (seed: u64) {
  var rng = random.new(seed), state = State.new(), kept = List<Scan>()
  for _ in 0..60 {
    scan = random_scan(edit rng)
    expect state.record(scan) == if kept.has(scan) { :duplicate } else { :recorded }
    kept.push_unique(scan)
  }

  for name in names {
    (bag, time) = (Label { kind: :bag, name }, random_time(edit rng))
    own = kept.filter(scan => "{scan.event}".words().has("{bag}"))
    saved = state.scans_from(bag, all_time.from).values()
    expect saved.size == own.size and own.all(scan => saved.has(scan))
    expect saved.map(scan => scan.time).is_sorted()
    expect state.scans_from(bag, time).values() == saved.filter(scan => scan.time >= time)
    expect state.scans_until(bag, time).values()
      == saved.filter(scan => scan.time <= time).reversed()

    earlier = saved.filter(scan => scan.time < time)
    expect state.last_scan(bag, before: time) == earlier.last()
    expect state.last_load_or_unload(bag, before: time)
      == earlier.last_where(scan => "{scan.event}".contains("LOAD {bag} "))

    for at, after in saved {
      expect state.next_load_or_unload(bag, after)
        == saved[at + 1..].first_where(scan => "{scan.event}".contains("LOAD {bag} "))
    }
  }
}

type FewScans = Int where 0 <= it <= 40

test "a depot's scans are found by their time, once each" (seed: u64, count: FewScans) {
  var rng = random.new(seed), state = State.new(), kept = List<Scan>()
  for _ in 0..count {
    scan = random_scan(edit rng)
    _ = state.record(scan)
    kept.push_unique(scan)
  }

  for depot in names {
    sent = kept.filter(scan => scan.depot == depot)
    expect state.has_heard_from(depot) == not sent.is_empty()

    (one, other) = (random_time(edit rng), random_time(edit rng))
    span = Span { from: min(one, other), to: max(one, other) }
    wanted = sent.filter(scan => {
      words = "{scan.event}"
      span.has(scan.time) and (words.starts_with("EMPTY") or words.contains("LOAD parcel:"))
    })

    found = state.possible_endings(depot, span).values()
    expect found.size == wanted.size and wanted.all(scan => found.has(scan))
    expect found.map(scan => scan.time).is_sorted()
  }
}

test "VOIDs leave the rows of a store that was never sent their scans" (
  seed: u64,
  count: FewScans,
) {
  var rng = random.new(seed), state = State.new(), sent = List<Scan>(), voided = List<Scan>()
  for _ in 0..2 * count {
    // Most are a scan that has come up before, or differ from one in a single part.
    other = random_scan(edit rng)
    known = rng.choice(sent + voided) else other
    scan = match rng.below(6) {
      0 => other
      1 => Scan { ..known, time: other.time }
      2 => Scan { ..known, depot: other.depot }
      3 => Scan { ..known, event: other.event }
      else => known
    }

    if rng.chance(0.3) {
      expect state.withdraw(scan) == if voided.has(scan) { :duplicate } else { :voided }
      voided.push_unique(scan)
    } else {
      expect state.record(scan) == if sent.has(scan) { :duplicate } else { :recorded }
      sent.push_unique(scan)
    }
  }

  var clean = State.new()
  for scan in sent {
    if not voided.has(scan) { _ = clean.record(scan) }
  }

  expect state.scans.all().to_list() == clean.scans.all().to_list()
  expect state.moves.all().to_list() == clean.moves.all().to_list()
  expect state.scans.all_by(it => it.depot).keys() == clean.scans.all_by(it => it.depot).keys()
}

test "two scans aren't taken for one when a container's name and a depot's could run together" {
  var state = State.new()
  for (bag, depot) in [("A", "BC"), ("AB", "C")] {
    pair = Pair {
      item: Label { kind: :parcel, name: "P" },
      container: Label { kind: :bag, name: Name(bag) },
    }

    expect state.record(Scan { time: Moment.epoch(), depot: Name(depot), event: :load(pair) })
      == :recorded
  }
}

const bag_b = Label { kind: :bag, name: "B" }

const a_loading = Scan {
  time: Moment.epoch(),
  depot: "LHR",
  event: :load(Pair { item: bag_b, container: Label { kind: :cage, name: "C" } }),
}

fn breaks_a_rule(before: State, after: State) -> Bool {
  var tx = saved_state.fake_tx("", Moment.epoch())
  saved_state.run_rules(before, after, edit tx)
  tx.broken_rule is not none
}

test "a change that removes or alters a saved scan is refused, even with another depot's VOID" {
  var before = State.new()
  _ = before.record(a_loading)

  var after = copy before
  altered = Scan { ..a_loading, depot: "BHX" }
  if each(false, true) { _ = after.withdraw(altered) }
  match each(0..4) {
    0 => after.scans.remove(key(bag_b, a_loading))
    1 => after.moves.remove(key(bag_b, a_loading))
    2 => after.scans.put(key(bag_b, a_loading), altered)
    else => after.moves.put(key(bag_b, a_loading), altered)
  }

  expect breaks_a_rule(before, after)
}

test "a change that removes or alters a withdrawal is refused" {
  var before = State.new()
  _ = before.record(a_loading)
  _ = before.withdraw(a_loading)

  var after = copy before
  altered = Scan { ..a_loading, depot: "BHX" }
  match each(0..4) {
    0 => after.voids.remove(id(a_loading))
    1 => after.withdrawn.remove(id(a_loading))
    2 => after.voids.put(id(a_loading), altered)
    else => after.withdrawn.put(id(a_loading), altered)
  }

  expect breaks_a_rule(before, after)
}
