import ./helpers { ask, clock, packed_truck, record, scanned, scanned_in_any_order }
import ./scans { all_time }
import ./state { State }

const truck = Label { kind: :truck, name: "T" }

const c = "cage:C in truck:T since 08:20 LHR"
const b = "bag:B in cage:C since 08:10 LHR"
const p = "parcel:P in bag:B since 08:00 LHR"
const q = "parcel:Q in bag:B since 08:01 LHR"
const r = "parcel:R in cage:C since 08:15 LHR"
const a = "parcel:A in truck:T since 08:25 LHR"

test "a manifest has everything inside at that time, each thing followed by its own contents" {
  state = scanned_in_any_order(packed_truck)
  expect ask(state, "CONTENTS truck:T 08:19") == "OK 0"
  expect ask(state, "CONTENTS cage:C 08:10") == "OK 3\n{b}\n{p}\n{q}"
  expect ask(state, "CONTENTS truck:T") == "OK 6\n{c}\n{b}\n{p}\n{q}\n{r}\n{a}"
}

test "a manifest leaves out a bag that a later scan shows to have stayed behind" {
  state = scanned_in_any_order("{packed_truck}\n11:00 LHR SEEN bag:B")
  expect ask(state, "CONTENTS truck:T 10:00") == "OK 3\n{c}\n{r}\n{a}"
}

test "a bag holds nothing from the moment that it's opened" {
  state = scanned_in_any_order(
    "{packed_truck}\n10:05 BHX UNLOAD bag:B cage:C\n10:10 BHX UNLOAD parcel:Q bag:B"
  )
  expect ask(state, "CONTENTS bag:B 10:09") == "OK 2\n{p}\n{q}"
  expect ask(state, "CONTENTS bag:B 10:10") == "OK 0"
}

test "a cage that doesn't come off an emptied truck keeps its contents, even if its bag is seen" {
  state = scanned_in_any_order(
    "{packed_truck}\n10:30 BHX EMPTY truck:T{each("", "\n10:40 BHX SEEN bag:B")}"
  )
  expect ask(state, "CONTENTS truck:T") == "OK 0"
  expect ask(state, "CONTENTS cage:C") == "OK 4\n{b}\n{p}\n{q}\n{r}"
}

test "a reused bag's manifest leaves out what it carried before" {
  state = scanned_in_any_order("""
    08:00 LHR LOAD parcel:P bag:B
    10:00 BHX SEEN bag:B
    14:00 MAN LOAD parcel:Q bag:B
    """)
  expect ask(state, "CONTENTS bag:B 10:00") == "OK 1\n{p}"
  expect ask(state, "CONTENTS bag:B 10:01") == "OK 0"
  expect ask(state, "CONTENTS bag:B") == "OK 1\nparcel:Q in bag:B since 14:00 MAN"
}

test "labels sort by their bytes, and an item that's loaded twice is listed once" {
  state = scanned("""
    08:00 LHR LOAD parcel:a truck:T
    08:01 LHR LOAD parcel:9 truck:T
    08:02 LHR LOAD parcel:10 truck:T
    08:03 LHR LOAD parcel:Z truck:T
    08:04 LHR LOAD cage:C truck:T
    08:05 LHR LOAD bag:Z truck:T
    09:00 BHX LOAD parcel:9 truck:T
    """)
  expect ask(state, "CONTENTS truck:T") == """
    OK 6
    bag:Z in truck:T since 08:05 LHR
    cage:C in truck:T since 08:04 LHR
    parcel:10 in truck:T since 08:02 LHR
    parcel:9 in truck:T since 09:00 BHX
    parcel:Z in truck:T since 08:03 LHR
    parcel:a in truck:T since 08:00 LHR
    """
}

test "a bad request for a manifest is refused" {
  state = scanned(packed_truck)
  expect ask(state, "CONTENTS parcel:P") fails Refusal.not_a_container
  expect ask(state, "CONTENTS bag:X") fails Refusal.never_scanned
  expect ask(state, "CONTENTS box:B") fails Refusal.bad_label
  expect ask(state, "CONTENTS bag:B teatime") fails Refusal.bad_time
  expect ask(state, each("CONTENTS", "CONTENTS bag:B 10:00 11:00")) fails Refusal.bad_arguments
}

test "whatever the limit on reading, a manifest is whole or refused" {
  state = scanned(packed_truck)
  sizes = List.filled_by(200, limit => {
    var tracker = Tracker(state, limit)
    everything_in(edit tracker, truck, all_time.to).size catch :too_many_scans { -1 }
  })

  expect sizes.is_sorted() and Set.of(sizes) == Set.of([-1, 6])
}

test "a parcel is inside its bag until the truck's very last scan before the bag is refilled" {
  var state = scanned(packed_truck)
  for minute in 10..60 { record(edit state, "{clock(10, minute)} BHX SEEN truck:T") }
  record(edit state, "10:15 BHX SEEN bag:B\n10:30 BHX LOAD parcel:N bag:B\n10:40 BHX SEEN bag:B")
  expect ask(state, "CONTENTS bag:B 10:29") == "OK 2\n{p}\n{q}"
  expect ask(state, "SHORT BHX 10:00 11:00").contains("parcel:P 10:29 BHX left bag:B refilled")
}

test "a truck's journey is read once for a cage, and not again for each bag in it" {
  var state = scanned("09:00 LHR LOAD cage:C truck:T")
  for n in 10..40 {
    record(edit state, "08:00 LHR LOAD parcel:{n} bag:{n}\n{clock(8, n)} LHR LOAD bag:{n} cage:C")
  }

  for hour in 10..14 {
    for minute in 10..60 { record(edit state, "{clock(hour, minute)} BHX SEEN truck:T") }
  }

  // Reading the truck's 200 scans for each of the 30 bags would take 12,000.
  var tracker = Tracker(state, limit: 6_000)
  expect everything_in(edit tracker, truck, all_time.to).size == 61
}

test "the work for a truck of loose parcels only grows with their number, unlike a bag's" {
  var state = State.new()
  for container in ["truck:T", "bag:B"] {
    for n in 0..600 {
      pair = "parcel:{container[0]}-{n} {container}"
      record(edit state, "{clock(0, n)} LHR LOAD {pair}")
      if n % 2 == 0 { record(edit state, "{clock(10, n)} BHX UNLOAD {pair}") }
    }
  }

  loaded = state.last_scan(truck, before: all_time.to)?.time else panic("it was scanned")
  time = loaded - 9h - 59m
  var tracker = Tracker(state, limit: 5_000)
  expect everything_in(edit tracker, truck, time).size == 600

  // Passing sightings down counts toward the limit, so a huge bag can't keep the server busy.
  tracker = Tracker(state, limit: 5_000)
  expect everything_in(edit tracker, Label { kind: :bag, name: "B" }, time) fails :too_many_scans
}
