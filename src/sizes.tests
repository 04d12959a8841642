// Checks that the work for a list keeps in step with the scans that it's about, on every mix of
// freight. test/ times the full sizes, and here a small limit on reading stands in for them.
import random
import ./history { Tracker }
import ./manifests
import ./scans { Container, Event, Kind, Label, Name, Pair, Scan, Span, all_time }
import ./shortages
import ./state { State }

const truck = Label { kind: :truck, name: "T" }

// Makes a scan every second.
type Log { state: State = State.new(), now: Moment = Moment.epoch(), count: Size = 0 }

fn Log.scan(edit self, depot: Name, event: Event) {
  @now += 1s
  @count += 1
  _ = @state.record(Scan { time: @now, depot, event })
}

fn label(kind: Kind, number: Int) -> Label { Label { kind, name: Name("{number}") } }

fn Log.contents(self, time: Moment, limit: Size) -> Size {
  var tracker = Tracker(@state, limit)
  manifests.everything_in(edit tracker, truck, time).size
}

fn Log.parcels_short(self, span: Span, limit: Size) -> Int {
  var tracker = Tracker(@state, limit)
  shortages.at_depot(edit tracker, "MAN", span).sum(line => line.parcels)
}

test "whatever a truck carries and however often it's scanned, a list takes a few reads a scan" (
  seed: u64,
) {
  set_time_limit(120s)
  var rng = random.new(seed), log = Log {}
  (cages, bags, loose) = (rng.below(3) * 5, rng.between(20, 40), rng.below(3) * 200)
  bagged =
    List.filled_by(5 * bags, n => Pair { item: label(:parcel, n), container: label(:bag, n / 5) })
  var freight = List.filled_by(bags, n => Pair {
    item: label(:bag, n),
    container: if cages == 0 or rng.chance(0.3) { truck } else { label(:cage, n % cages) },
  })

  freight += List.filled_by(cages, n => Pair { item: label(:cage, n), container: truck })
  freight += List.filled_by(loose, n => Pair { item: label(:parcel, -1 - n), container: truck })
  rng.shuffle(edit freight)
  for pair in bagged + freight { log.scan("LHR", :load(pair)) }
  for _ in 0..rng.below(3) * 200 { log.scan("BHX", :seen(truck)) }
  log.scan("MAN", :seen(truck))
  arrival = log.now

  // Things are unloaded or sighted as they come off, and each bag is one parcel short.
  has_sorter = rng.chance(0.5)
  for pair in freight.reversed() {
    log.scan("MAN", if has_sorter { :seen(pair.item) } else { :unload(pair) })
  }

  log.scan("MAN", :empty(Container(truck)))
  for n, pair in bagged {
    if n % 5 != 0 { log.scan("MAN", :unload(pair)) }
  }

  limit = 10 * log.count
  expect log.contents(arrival, limit) == bagged.size + freight.size
  expect log.parcels_short(all_time, limit) == bags
}

// Nothing is scanned off and nothing is emptied, so the truck's and the cages' whole lives matter.
test "after weeks of trips, a list only reads the old ones' cages and truck, a few times over" (
  seed: u64,
) {
  set_time_limit(120s)
  var rng = random.new(seed), log = Log {}
  (sets, cages_stay_aboard) = (each(1, 3), each(true, false))
  (days, bags, parcels) = (rng.between(40, 50), 12, 3)
  var day_starts = List<Moment>(), arrival = log.now, lasting_scans = 0
  for day in 0..days {
    day_starts.push(log.now)
    set = day % sets
    cages = List.filled_by(2, n => label(:cage, 2 * set + n))
    bagged = List.filled_by(bags * parcels, n => Pair {
      item: label(:parcel, day * bags * parcels + n),
      container: label(:bag, set * bags + n / parcels),
    })

    for pair in bagged { log.scan("LHR", :load(pair)) }
    before = log.count
    var numbers = List.filled_by(bags, n => set * bags + n)
    rng.shuffle(edit numbers)
    for at, n in numbers {
      log.scan("LHR", :load(Pair { item: label(:bag, n), container: cages[at % 2] }))
    }

    if day < sets or not cages_stay_aboard {
      for cage in cages {
        log.scan("LHR", :load(Pair { item: cage, container: truck }))
      }
    }

    for _ in 0..5 { log.scan("BHX", :seen(truck)) }
    log.scan("MAN", :seen(truck))
    lasting_scans += log.count - before + 1
    arrival = log.now
    for n, pair in bagged {
      if n % parcels != 0 { log.scan("MAN", :unload(pair)) }
    }

    log.scan("LHR", :seen(truck))
  }

  limit = Size(6 * lasting_scans + 20 * 3 * log.count / days)
  expect log.contents(arrival, limit) == sets * (2 + bags) + bags * parcels
  expect log.parcels_short(Span { from: day_starts[days - 3], to: log.now }, limit) == 3 * bags
}
