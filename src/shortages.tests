import ./helpers { all_day, ask, clock, packed_truck, record, scanned, scanned_in_any_order }

const emptied = "{packed_truck}\n10:30 BHX EMPTY truck:T"
const cage_line = "cage:C 10:30 BHX left truck:T emptied by 10:30 BHX EMPTY truck:T"
const parcel_line = "parcel:A 10:30 BHX left truck:T emptied by 10:30 BHX EMPTY truck:T"

test "nothing is short until a container is emptied, opened or refilled" {
  expect ask(scanned_in_any_order(packed_truck), "SHORT BHX {all_day}") == "OK 0"
  expect ask(scanned_in_any_order("{packed_truck}\n11:00 LHR SEEN bag:B"), "SHORT LHR {all_day}")
    == "OK 0"
}

test "a parcel that doesn't come out of its bag is short until it's scanned anywhere" {
  var state = scanned_in_any_order(
    "{packed_truck}\n10:05 BHX UNLOAD bag:B cage:C\n10:10 BHX UNLOAD parcel:Q bag:B"
  )
  expect ask(state, "SHORT BHX 10:11 23:00") == "OK 0"
  expect ask(state, "SHORT BHX 00:00 10:09") == "OK 0"
  expect ask(state, "SHORT BHX 10:10 10:10")
    == "OK 1\nparcel:P 10:10 BHX left bag:B opened by 10:10 BHX UNLOAD parcel:Q bag:B"

  record(edit state, "15:00 MAN SEEN parcel:P")
  expect ask(state, "SHORT BHX 10:10 10:10") == "OK 0"
}

test "a cage that doesn't come off has one line, which counts the parcels that haven't turned up" {
  var state = scanned_in_any_order(emptied)
  expect ask(state, "SHORT BHX {all_day}") == "OK 2\n{cage_line} parcels 3\n{parcel_line}"
  record(edit state, "10:40 BHX SEEN bag:B")
  expect ask(state, "SHORT BHX {all_day}") == "OK 2\n{cage_line} parcels 1\n{parcel_line}"
  record(edit state, "10:45 BHX SEEN parcel:R")
  expect ask(state, "SHORT BHX {all_day}") == "OK 1\n{parcel_line}"
  record(edit state, "10:30 BHX SEEN parcel:A")
  expect ask(state, "SHORT BHX {all_day}") == "OK 0"
}

test "a parcel that's unloaded after its cage's EMPTY left by that UNLOAD, and isn't short" {
  var state = scanned_in_any_order("08:00 LHR LOAD parcel:P cage:C\n10:00 BHX EMPTY cage:C")
  expect ask(state, "SHORT BHX {all_day}")
    == "OK 1\nparcel:P 10:00 BHX left cage:C emptied by 10:00 BHX EMPTY cage:C"

  record(edit state, "12:00 MAN UNLOAD parcel:P cage:C")
  expect ask(state, "SHORT BHX {all_day}") == "OK 0"
  expect ask(state, "MISSING parcel:P")
    == "OK 1\nparcel:P 12:00 MAN left cage:C unloaded by 12:00 MAN UNLOAD parcel:P cage:C"
}

test "a refill brings a loss to light at its own depot, and not where the parcel left" {
  state = scanned_in_any_order("""
    08:00 LHR LOAD parcel:P bag:B
    10:00 BHX SEEN bag:B
    14:00 MAN LOAD parcel:Q bag:B
    """)
  expect ask(state, "SHORT BHX {all_day}") == "OK 0"
  expect ask(state, "SHORT MAN {all_day}")
    == "OK 1\nparcel:P 10:00 BHX left bag:B refilled by 14:00 MAN LOAD parcel:Q bag:B"
}

test "losses sort by their evidence's time, and then by label" {
  state = scanned("""
    08:00 LHR LOAD parcel:Z bag:1
    08:00 LHR LOAD parcel:Y bag:2
    08:00 LHR LOAD parcel:A bag:3
    09:00 BHX SEEN bag:3
    11:00 BHX EMPTY bag:1
    11:00 BHX EMPTY bag:2
    12:00 BHX LOAD parcel:N bag:3
    """)
  lines = ask(state, "SHORT BHX {all_day}").lines()
  expect lines.map(line => line.cut(' ').0) == ["OK", "parcel:Y", "parcel:Z", "parcel:A"]
}

test "when two depots empty a bag at one moment, the loss is only on one list" {
  state = scanned("08:00 LHR LOAD parcel:P bag:B\n09:00 BHX EMPTY bag:B\n09:00 MAN EMPTY bag:B")
  expect ask(state, "SHORT BHX {all_day}") == ask(state, "MISSING parcel:P")
  expect ask(state, "SHORT MAN {all_day}") == "OK 0"
}

// A sorter at MAN sights one of the cage's two parcels as it comes off.
const the_sorting = """
  08:00 LHR LOAD parcel:P cage:C
  08:01 LHR LOAD parcel:L cage:C
  08:10 LHR LOAD cage:C truck:T
  12:00 MAN SEEN truck:T
  12:05 MAN SEEN parcel:P
  """

test "a parcel that the depot has just sighted isn't short, though MISSING says that it was emptied" {
  state = scanned_in_any_order("{the_sorting}\n12:30 MAN EMPTY cage:C")
  left = "12:30 MAN left cage:C emptied by 12:30 MAN EMPTY cage:C"
  expect ask(state, "SHORT MAN {all_day}") == "OK 1\nparcel:L {left}"
  expect ask(state, "MISSING parcel:P") == "OK 1\nparcel:P {left}"
}

test "a cage's line doesn't count the parcels that the depot has just sighted" {
  var state = scanned_in_any_order("{the_sorting}\n12:30 MAN EMPTY truck:T")
  expect ask(state, "SHORT MAN {all_day}")
    == "OK 1\ncage:C 12:30 MAN left truck:T emptied by 12:30 MAN EMPTY truck:T parcels 1"
  record(edit state, "12:06 MAN SEEN parcel:L")
  expect ask(state, "SHORT MAN {all_day}") == "OK 0"
}

test "a parcel that has moved since the depot sighted it is still short" {
  state = scanned_in_any_order(
    "{the_sorting}\n14:00 GLA SEEN truck:T\n16:00 MAN SEEN truck:T\n16:30 MAN EMPTY cage:C"
  )
  left = "16:30 MAN left cage:C emptied by 16:30 MAN EMPTY cage:C"
  expect ask(state, "SHORT MAN {all_day}") == "OK 2\nparcel:L {left}\nparcel:P {left}"
}

test "a movement that's retracted doesn't put a sighted parcel back on the list" {
  state = scanned_in_any_order("{the_sorting}\n14:00 GLA SEEN truck:T\n16:30 MAN EMPTY cage:C")
  expect ask(state, "SHORT MAN {all_day}") == ask(state, "MISSING parcel:L")
}

test "a bad request for a shortage list is refused" {
  state = scanned(packed_truck)
  expect ask(state, "SHORT {each("GLA", "bhx", "BH", "B/X")} {all_day}") fails Refusal.never_scanned
  expect ask(state, "SHORT {each("BHX", "B/X")} 11:00 10:00") fails Refusal.bad_time
  expect ask(state, each("SHORT BHX 10:00", "SHORT BHX")) fails Refusal.bad_arguments
}

test "whatever the limit on reading, a shortage list is whole or refused" {
  state = scanned(emptied)
  counts = List.filled_by(200, limit => {
    var tracker = Tracker(state, limit)
    at_depot(edit tracker, "BHX", all_time).sum(each => each.parcels) catch :too_many_scans { -1 }
  })

  expect counts.is_sorted() and Set.of(counts) == Set.of([-1, 4])
}

test "a bag's life between two visits to a depot isn't read" {
  var state = scanned("00:10 LHR LOAD parcel:P bag:B\n00:20 BHX EMPTY bag:B")
  for hour in 10..20 {
    for minute in 10..60 { record(edit state, "{clock(hour, minute)} MAN EMPTY bag:B") }
  }

  record(edit state, "20:10 LHR LOAD parcel:Q bag:B\n20:20 BHX EMPTY bag:B")
  var tracker = Tracker(state, limit: 40)
  expect at_depot(edit tracker, "BHX", all_time).size == 2
}
