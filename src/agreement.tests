// Compares the server's answers with those of model.tests, and with each other, on generated scans.
import random
import ./generators { depots, labels, minute, minutes }
import ./history { Detail, Tracker }
import ./legs { Leg }
import ./losses
import ./model {
  Point, expected_contents, expected_missing, expected_position, expected_short, expected_trace,
  labels_in, life, own_scans,
}
import ./positions { containers_at }
import ./protocol { Query }
import ./queries
import ./scans { Container, Label, Report, Scan, Span, all_time }
import ./state { State }

fn state_of(scans: [Scan]) -> State {
  var state = State.new()
  for scan in scans { _ = state.record(scan) }
  state
}

fn check_contents(state: State, scans: [Scan], time: Moment, position: fn(Label) -> Text) {
  positions = labels_in(scans).map(label => (label, position(label)))
  for (label, _) in positions {
    container = Container.of(label) else continue
    expect queries.answer(state, :contents(container, time))
      == expected_contents(scans, positions, container, time)
  }
}

fn check_short(state: State, scans: [Scan], edit rng: random.Rng, missing: fn(Label) -> Text) {
  answers = labels_in(scans).map(label => (label, missing(label)))
  for depot in depots {
    if scans.all(scan => scan.depot != depot) {
      expect queries.answer(state, :short(depot, all_time)) fails :never_scanned
      continue
    }

    spans = List.filled_by(4, _ => {
      from = scans[rng.below(scans.size)].time
      Span { from, to: from + 1m * rng.below(5) }
    })

    for span in spans + [all_time] {
      expect queries.answer(state, :short(depot, span))
        == expected_short(scans, answers, depot, span)
    }
  }
}

// The model always works out a whole life, so asking about short spans also tests that the server
// reads enough on either side of them.
fn check_against_model(state: State, scans: [Scan], edit rng: random.Rng) {
  lives = labels.map(label => life(scans, label))
  check_short(state, scans, edit rng, label => expected_missing(lives, label))
  for time in List.filled_by(minutes, n => minute(n)) + [all_time.to] {
    check_contents(state, scans, time, label => expected_position(lives, label, time))
  }

  for index, label in labels {
    if lives[index].points.is_empty() { continue }
    var tracker = Tracker(state), points = List<Point>()
    for at, each_leg in tracker.history(label, all_time, :full).legs {
      points.push(Point { scan: each_leg.start, leg: at, is_direct: true })
      for each in each_leg.assumed {
        points.push(Point {
          scan: each.scan,
          leg: at,
          is_direct: false,
          retracted_by: each.retracted_by,
        })
      }
    }

    expect points == lives[index].points
    expect queries.answer(state, :trace(label, all_time)) == expected_trace(lives[index], all_time)
    expect queries.answer(state, :missing(label)) == expected_missing(lives, label)
    for n in 0..=minutes {
      expect queries.answer(state, :position(label, minute(n)))
        == expected_position(lives, label, minute(n))
    }

    // A span that begins at the time of a point, or just before it, has something in it.
    for _ in 0..4 {
      from = points[rng.below(points.size)].scan.time - 1m * rng.below(2)
      span = Span { from, to: from + 1m * rng.below(5) }
      expect queries.answer(state, :trace(label, span)) == expected_trace(lives[index], span)
    }
  }
}

// Each generator has a test of its own, since one test of them all would try fewer seeds of each.
fn check_generated(seed: u64, generate: fn(edit random.Rng) -> List<Scan>) {
  var rng = random.new(seed)
  scans = generate(edit rng)
  check_against_model(state_of(scans), scans, edit rng)
}

test "traces, positions and losses agree with the model" (seed: u64) {
  check_generated(seed, generators.anything)
}

test "scans that share a moment agree with the model" (seed: u64) {
  check_generated(seed, generators.ties)
}

test "a bag that's filled while its containers move agrees with the model" (seed: u64) {
  check_generated(seed, generators.one_bag)
}

test "a bag that goes out and comes home agrees with the model" (seed: u64) {
  check_generated(seed, generators.round_trips)
}

test "a ride of many legs agrees with the model" (seed: u64) {
  check_generated(seed, generators.one_ride)
}

test "a ride that ends in an unloading agrees with the model" (seed: u64) {
  check_generated(seed, generators.vouched_ride)
}

test "parcels that are sighted before an EMPTY agree with the model" (seed: u64) {
  check_generated(seed, generators.sorting)
}

test "items that are scanned on and then off agree with the model" (seed: u64) {
  check_generated(seed, generators.transfers)
}

// The model is only given the scans that no VOID names, whenever that arrived.
test "every answer is as if the withdrawn scans had never been made" (seed: u64, is_ride: Bool) {
  var rng = random.new(seed)
  scans = if is_ride { generators.vouched_ride(edit rng) } else { generators.anything(edit rng) }
  voids = rng.sample(scans, scans.size / 4).map(scan => match rng.below(6) {
    0 => Scan { ..scan, depot: depots[rng.below(depots.size)] }
    1 => Scan { ..scan, time: scan.time + 1us }
    else => scan
  })

  var reports = scans.map(scan => Report { action: :record, scan })
    + voids.map(scan => Report { action: :withdraw, scan })
  reports += rng.sample(reports, reports.size / 2)
  rng.shuffle(edit reports)
  var state = State.new()
  _ = state.apply_all(reports)

  standing = scans.filter(scan => not voids.has(scan))
  check_against_model(state, standing, edit rng)
  for label in labels {
    if own_scans(standing, label).is_empty() {
      expect queries.answer(state, :trace(label, all_time)) fails :never_scanned
    }
  }
}

test "CONTENTS never disagrees with WHERE, however often the bags are reused" (seed: u64) {
  var rng = random.new(seed)
  scans = generators.reused_bags(edit rng)
  state = state_of(scans)
  for time in List.filled_by(4, _ => minute(rng.below(minutes))) + [all_time.to] {
    check_contents(state, scans, time, label => queries.answer(state, :position(label, time)))
  }
}

test "SHORT has just the unsolved losses that MISSING gives, however often the bags are reused" (
  seed: u64,
) {
  var rng = random.new(seed)
  scans = generators.reused_bags(edit rng)
  state = state_of(scans)
  check_short(state, scans, edit rng, label => queries.answer(state, :missing(label)))
}

test "the lists agree with WHERE and MISSING, however crowded the stops are" (seed: u64) {
  set_time_limit(120s)
  var rng = random.new(seed)
  sparse = match each(0..5) {
    0 => generators.anything(edit rng)
    1 => generators.vouched_ride(edit rng)
    2 => generators.one_bag(edit rng)
    3 => generators.sorting(edit rng)
    else => generators.reused_bags(edit rng)
  }

  scans = generators.crowded(edit rng, sparse)
  state = state_of(scans)
  check_short(state, scans, edit rng, label => queries.answer(state, :missing(label)))
  for time in List.filled_by(6, _ => minute(rng.between(-60, 90))) + [all_time.to] {
    check_contents(state, scans, time, label => queries.answer(state, :position(label, time)))
  }

  // The lists show little of the legs behind them, so compare those too.
  for label in labels {
    var tracker = Tracker(state)
    whole = tracker.history(label, all_time, :full).legs
    outlined = tracker.history(label, all_time, :outline([])).legs
    expect outlined.map(leg => Leg { ..leg, assumed: [] })
      == whole.map(leg => Leg { ..leg, assumed: [] })
  }
}

test "nothing is said to be astray inside a container that has since been scanned elsewhere" (
  seed: u64,
  is_ride: Bool,
) {
  var rng = random.new(seed)
  scans = if is_ride { generators.one_ride(edit rng) } else { generators.anything(edit rng) }
  state = state_of(scans)
  for label in labels {
    var tracker = Tracker(state)
    loss = losses.most_likely(edit tracker, label) else continue
    if loss.item == label { continue }

    // That goes for the containers between the item and the one that's named, too.
    evidence = loss.exit.evidence
    for container in containers_at(edit tracker, label, all_time.to) + [loss.item] {
      later = own_scans(scans, container).filter(scan => scan.time > evidence.time)
      expect later.all(scan => scan.depot == evidence.depot)
    }
  }
}

test "what a tracker has already followed changes none of its answers" (seed: u64, is_ride: Bool) {
  var rng = random.new(seed)
  state =
    state_of(if is_ride { generators.one_ride(edit rng) } else { generators.anything(edit rng) })
  var used = Tracker(state)
  detail = each<Detail>(:full, :outline([]))
  for _ in 0..60 {
    (label, time) = (labels[rng.below(labels.size)], minute(rng.below(minutes)))
    span = Span { from: time, to: time }
    var fresh = Tracker(state)
    expect used.history(label, span, detail) == fresh.history(label, span, detail)
  }
}

test "no answer depends on the order of arrival, or on repeats" (seed: u64, has_ties: Bool) {
  var rng = random.new(seed)
  scans = if has_ties { generators.ties(edit rng) } else { generators.anything(edit rng) }
  var jumbled = scans + rng.sample(scans, scans.size / 2)
  rng.shuffle(edit jumbled)
  (first, second) = (state_of(scans), state_of(jumbled))
  for label in labels {
    if own_scans(scans, label).is_empty() { continue }
    expect queries.answer(first, :trace(label, all_time))
      == queries.answer(second, :trace(label, all_time))
    expect queries.answer(first, :missing(label)) == queries.answer(second, :missing(label))
    if Container.of(label) is some(container) {
      query: Query = :contents(container, minute(rng.below(minutes)))
      expect queries.answer(first, query) == queries.answer(second, query)
    }
  }

  query: Query = :short(scans[0].depot, all_time)
  expect queries.answer(first, query) == queries.answer(second, query)
}
