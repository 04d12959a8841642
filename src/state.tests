import random
import ./scans { Container, Event, Name, Pair, all_time }

// Names that begin with one another, so that their keys lie side by side.
const names: List<Name> = ["A", "A-", "A.1", "AA"]

fn random_scan(edit rng: random.Rng) -> Scan {
  bag = Label { kind: :bag, name: names[rng.below(names.size)] }
  pair = if rng.chance(0.5) {
    Pair { item: Label { kind: :parcel, name: names[rng.below(2)] }, container: bag }
  } else {
    Pair { item: bag, container: Label { kind: :cage, name: names[rng.below(2)] } }
  }

  events: List<Event> = [:load(pair), :unload(pair), :empty(Container(bag)), :seen(bag)]
  Scan { time: random_time(edit rng), depot: names[rng.below(2)], event: events[rng.below(4)] }
}

// Either side of 1970, where a time's sign changes, or at the ends of what can be sent.
fn random_time(edit rng: random.Rng) -> Moment {
  [all_time.from + 1s, Moment.epoch(), all_time.to - 1s][rng.below(3)] + 1us * rng.between(-1, 1)
}

test "the store agrees with a plain list of scans" (seed: u64) {
  var rng = random.new(seed), state = State.new(), kept = List<Scan>()
  for _ in 0..60 {
    scan = random_scan(edit rng)
    expect state.record(scan) == if kept.has(scan) { :duplicate } else { :recorded }
    kept.push_unique(scan)
  }

  for name in names {
    (bag, time) = (Label { kind: :bag, name }, random_time(edit rng))
    own = kept.filter(scan => "{scan.event}".words().has("{bag}"))
    saved = state.scans_from(bag, all_time.from).values()
    expect saved.size == own.size and own.all(scan => saved.has(scan))
    expect saved.map(scan => scan.time).is_sorted()
    expect state.scans_from(bag, time).values() == saved.filter(scan => scan.time >= time)
    expect state.scans_until(bag, time).values()
      == saved.filter(scan => scan.time <= time).reversed()

    earlier = saved.filter(scan => scan.time < time)
    expect state.last_scan(bag, before: time) == earlier.last()
    expect state.last_move(bag, before: time)
      == earlier.last_where(scan => "{scan.event}".contains("LOAD {bag} "))

    for at, after in saved {
      expect state.next_move(bag, after)
        == saved[at + 1..].first_where(scan => "{scan.event}".contains("LOAD {bag} "))
    }
  }
}

test "two scans aren't taken for one when a container's name and a depot's could run together" {
  var state = State.new()
  for (bag, depot) in [("A", "BC"), ("AB", "C")] {
    pair = Pair {
      item: Label { kind: :parcel, name: "P" },
      container: Label { kind: :bag, name: Name(bag) },
    }

    expect state.record(Scan { time: Moment.epoch(), depot: Name(depot), event: :load(pair) })
      == :recorded
  }
}

test "a change that removes or alters a saved scan is refused" {
  bag = Label { kind: :bag, name: "B" }
  pair = Pair { item: bag, container: Label { kind: :cage, name: "C" } }
  scan = Scan { time: Moment.epoch(), depot: "LHR", event: :load(pair) }
  var before = State.new()
  _ = before.record(scan)

  var after = copy before, tx = saved_state.fake_tx("", Moment.epoch())
  edit rows = if each(true, false) { after.scans } else { after.moves }
  if each(true, false) {
    rows.remove(key(bag, scan))
  } else {
    rows.put(key(bag, scan), Scan { ..scan, depot: "BHX" })
  }

  saved_state.run_rules(before, after, edit tx)
  expect tx.broken_rule is not none
}
