import random
import ./scans { Container, Event, Scan }

const cage = Label { kind: :cage, name: "C" }

fn second(n: Int) -> Moment { Moment.from_seconds(n) }

// Long stops, with ties, retractions and now and then an EMPTY.
fn random_sightings(edit rng: random.Rng) -> List<Sighting> {
  var is_at_home = true, stands = true, time = 0
  List.filled_by(60, n => {
    if rng.chance(0.1) { is_at_home = not is_at_home }
    if rng.chance(0.1) { stands = not stands }
    time += rng.below(3)
    event: Event = if stands and rng.chance(0.02) {
      :empty(Container(cage))
    } else {
      :seen(Label { kind: :truck, name: "{n}" })
    }

    scan = Scan { time: second(time), depot: if is_at_home { "A" } else { "B" }, event }
    Sighting { scan, retracted_by: if stands { none } else { scan } }
  })
}

// The first and the last sighting of each stop, among those in the span.
fn stops(sightings: [Sighting], span: Span) -> List<(Sighting, Sighting)> {
  var found = List<(Sighting, Sighting)>()
  for each in sightings.filter(each => span.has(each.scan.time)) {
    if edit found.last() is some(stop)
        and (stop.0.scan.depot, stop.0.stands()) == (each.scan.depot, each.stands()) {
      stop.1 = each
    } else {
      found.push((each, each))
    }
  }

  found
}

test "an outline has the same stops between any two marks, until the trip ends" (seed: u64) {
  var rng = random.new(seed)
  whole = random_sightings(edit rng)
  marks = List.filled_by(5, _ => second(rng.below(70))).sorted()
  span = Span { from: marks[0], to: marks[4] }
  outline = Timeline(cage, whole).outline(span, marks[1..4])
  var rest = whole[..]
  for each in outline {
    rest = rest[(rest.find(each) else panic("made up or out of order")) + 1..]
  }

  ending = whole.first_where(each => each.scan.time > span.from and each.scan.event is :empty(_))
  expect ending is not some(last) or last.scan.time > span.to or outline.has(last)
  for from in marks {
    for to in marks {
      if ending is some(last) and last.scan.time < to { continue }
      for leg in [Span { from: from + 1us, to }, Span { from: from + 1us, to: to - 1us }] {
        expect stops(outline, leg) == stops(whole, leg)
      }

      expect outline.first_where(each => each.stands() and each.scan.time > to)
        == whole.first_where(each => each.stands() and each.scan.time > to)
    }
  }
}

test "an outline leaves out the middle of a stop" {
  whole = List.filled_by(100, n => Sighting {
    scan: Scan { time: second(n), depot: if n < 50 { "A" } else { "B" }, event: :seen(cage) },
  })

  outline = Timeline(cage, whole).outline(Span { from: second(9), to: second(80) }, [second(30)])
  expect outline.map(each => each.scan.time.seconds()) == [10, 29, 30, 31, 49, 50, 79, 80, 81]
}
