import ./helpers { all_day, ask, record, scanned, scanned_in_any_order, send }

// ## Direct scans

test "a trace is in the order of scanning, and not of arrival" {
  state = scanned("""
    12:00 BHX UNLOAD parcel:P bag:B
    09:00 LHR SEEN parcel:P
    09:30 LHR SEEN parcel:P2
    10:00 LHR LOAD parcel:P bag:B
    """)
  expect ask(state, "TRACE parcel:P") == """
    OK 3
    09:00 LHR seen SEEN parcel:P
    10:00 LHR seen LOAD parcel:P bag:B
    12:00 BHX seen UNLOAD parcel:P bag:B
    """
  expect ask(state, "TRACE bag:B 10:00 11:59") == "OK 1\n10:00 LHR seen LOAD parcel:P bag:B"
  expect ask(state, "TRACE bag:B 13:00 14:00") == "OK 0"
  expect ask(state, "TRACE bag:B 14:00 13:00") fails protocol.Refusal.bad_time
  expect ask(state, "TRACE bag:P") fails protocol.Refusal.never_scanned
}

test "scans at the same moment unpack from the outside in, and pack from the inside out" {
  state = scanned("""
    10:00 LHR LOAD bag:B cage:D
    10:00 LHR LOAD parcel:Q bag:B
    10:00 LHR SEEN bag:B
    10:00 LHR EMPTY bag:B
    10:00 LHR UNLOAD parcel:P bag:B
    10:00 LHR UNLOAD bag:B cage:C
    """)
  expect ask(state, "TRACE bag:B") == """
    OK 6
    10:00 LHR seen UNLOAD bag:B cage:C
    10:00 LHR seen UNLOAD parcel:P bag:B
    10:00 LHR seen EMPTY bag:B
    10:00 LHR seen SEEN bag:B
    10:00 LHR seen LOAD parcel:Q bag:B
    10:00 LHR seen LOAD bag:B cage:D
    """
}

// ## Passing sightings down

// A parcel is packed onto a truck, which sets off.
const packed = """
  10:00 LHR LOAD parcel:P bag:B
  10:10 LHR LOAD bag:B cage:C
  10:20 LHR LOAD cage:C truck:T
  12:00 BHX SEEN truck:T
  """

test "a sighting passes down through every level, from loading until unloading" {
  state = scanned("""
    08:00 BRS SEEN truck:T
    {packed}
    12:30 BHX SEEN truck:T
    14:00 MAN UNLOAD cage:C truck:T
    15:00 LDS SEEN truck:T
    16:00 LPL SEEN cage:C
    16:10 LPL UNLOAD bag:B cage:C
    16:20 LPL UNLOAD parcel:P bag:B
    18:00 GLA SEEN bag:B
    """)
  expect ask(state, "TRACE parcel:P") == """
    OK 5
    10:00 LHR seen LOAD parcel:P bag:B
    12:00 BHX assumed SEEN truck:T
    14:00 MAN assumed UNLOAD cage:C truck:T
    16:00 LPL assumed SEEN cage:C
    16:20 LPL seen UNLOAD parcel:P bag:B
    """
  expect ask(state, "TRACE parcel:P 12:15 13:00") == "OK 1\n12:30 BHX assumed SEEN truck:T"
}

test "a sighting doesn't pass up to a container, or across to a neighbor" {
  state = scanned("{packed}\n10:05 LHR LOAD parcel:Q bag:B\n13:00 MAN SEEN parcel:Q")
  for label in ["parcel:P", "bag:B", "truck:T"] {
    expect not ask(state, "TRACE {label}").contains("MAN")
  }
}

test "a late scan adds movements, and a later one takes them away" {
  var state = scanned("10:00 LHR LOAD parcel:P bag:B\n12:00 BHX SEEN truck:T")
  expect not ask(state, "TRACE parcel:P").contains("BHX")
  record(edit state, "10:10 LHR LOAD bag:B truck:T")
  expect ask(state, "TRACE parcel:P").ends_with("12:00 BHX assumed SEEN truck:T")
  record(edit state, "10:15 LHR UNLOAD bag:B truck:T")
  expect not ask(state, "TRACE parcel:P").contains("BHX")
}

// ## Retraction

test "a parcel found where its truck had called stayed behind there" {
  state = scanned("""
    {packed}
    12:30 BHX SEEN truck:T
    14:00 MAN SEEN truck:T
    15:00 BHX SEEN parcel:P
    16:00 BHX SEEN truck:T
    18:00 LDS SEEN truck:T
    """)
  expect ask(state, "TRACE parcel:P") == """
    OK 5
    10:00 LHR seen LOAD parcel:P bag:B
    12:00 BHX assumed SEEN truck:T
    12:30 BHX left bag:B found_elsewhere by 15:00 BHX SEEN parcel:P
    14:00 MAN retracted SEEN truck:T by 15:00 BHX SEEN parcel:P
    15:00 BHX seen SEEN parcel:P
    """
  expect ask(state, "TRACE bag:B").contains("14:00 MAN assumed")
}

test "a bag that's left behind takes its parcels' movements back with it" {
  state = scanned("{packed}\n13:00 LHR SEEN bag:B\n14:00 MAN SEEN truck:T")
  expect ask(state, "TRACE parcel:P") == """
    OK 3
    10:00 LHR seen LOAD parcel:P bag:B
    12:00 BHX retracted SEEN truck:T by 13:00 LHR SEEN bag:B
    13:00 LHR assumed SEEN bag:B
    """
}

test "a scan off the route retracts the whole leg, until the truck is scanned there too" {
  var state = scanned("{packed}\n14:00 MAN SEEN cage:C")
  expect ask(state, "TRACE cage:C 10:20 23:00") == """
    OK 4
    10:20 LHR seen LOAD cage:C truck:T
    10:20 LHR left truck:T found_elsewhere by 14:00 MAN SEEN cage:C
    12:00 BHX retracted SEEN truck:T by 14:00 MAN SEEN cage:C
    14:00 MAN seen SEEN cage:C
    """

  record(edit state, "14:05 MAN SEEN truck:T\n16:00 LDS SEEN truck:T")
  expect ask(state, "TRACE cage:C 10:20 23:00") == """
    OK 4
    10:20 LHR seen LOAD cage:C truck:T
    12:00 BHX assumed SEEN truck:T
    14:00 MAN seen SEEN cage:C
    16:00 LDS assumed SEEN truck:T
    """
}

test "a scan that agrees leaves a bag in its cage, but takes a parcel out of its bag" {
  log = "{packed}\n14:00 MAN SEEN truck:T"
  expect ask(scanned("{log}\n12:10 BHX SEEN bag:B"), "TRACE parcel:P").contains("MAN assumed")
  expect ask(scanned("{log}\n12:10 BHX SEEN parcel:P"), "TRACE parcel:P 12:00 23:00") == """
    OK 3
    12:00 BHX assumed SEEN truck:T
    12:10 BHX left bag:B found_outside by 12:10 BHX SEEN parcel:P
    12:10 BHX seen SEEN parcel:P
    """
}

test "loading a bag into a second cage takes it out of the first" {
  state =
    scanned("{packed}\n12:10 BHX LOAD bag:B cage:D\n14:00 MAN SEEN truck:T\n15:00 BRS SEEN cage:D")
  expect ask(state, "TRACE parcel:P 12:30 23:00") == "OK 1\n15:00 BRS assumed SEEN cage:D"
}

test "loading a cage again onto the same truck starts a new ride" {
  state = scanned_in_any_order("""
    08:00 LHR LOAD cage:C truck:T
    10:00 BHX SEEN truck:T
    10:05 BHX LOAD cage:C truck:T
    """)
  expect ask(state, "TRACE cage:C") == """
    OK 4
    08:00 LHR seen LOAD cage:C truck:T
    10:00 BHX assumed SEEN truck:T
    10:05 BHX left truck:T found_outside by 10:05 BHX LOAD cage:C truck:T
    10:05 BHX seen LOAD cage:C truck:T
    """
}

test "a direct scan outranks a sighting of the truck at the same moment" {
  state = scanned("{packed}\n12:00 LHR SEEN cage:C\n14:00 MAN SEEN truck:T")
  expect ask(state, "TRACE cage:C 12:00 23:00") == "OK 1\n12:00 LHR seen SEEN cage:C"
}

test "a direct scan outranks the end of the bag's trip elsewhere at the same moment" {
  event = each("EMPTY bag:B", "UNLOAD parcel:Q bag:B")
  state = scanned("{packed}\n13:00 BHX {event}\n13:00 MAN SEEN parcel:P")
  expect ask(state, "MISSING parcel:P")
    == "OK 1\nparcel:P 10:00 LHR left bag:B found_elsewhere by 13:00 MAN SEEN parcel:P"
  expect ask(state, "TRACE parcel:P 13:00 13:00") == "OK 1\n13:00 MAN seen SEEN parcel:P"
}

// ## An unloading vouches for the ride

// The cage is scanned on board at MAN, where its truck's own scan is missed.
const ride = """
  08:00 LHR LOAD parcel:P cage:C
  08:10 LHR LOAD cage:C truck:T
  10:00 BHX SEEN truck:T
  12:00 MAN SEEN cage:C
  16:00 GLA SEEN truck:T
  """

const vouched_ride = ride + "\n16:10 GLA UNLOAD cage:C truck:T"

fn is_undisturbed(trace: Str) -> Bool {
  not trace.contains("left") and not trace.contains("retracted")
}

test "a missed arrival doesn't take a cage off the truck that it's next unloaded from" {
  state = scanned_in_any_order(vouched_ride)
  expect is_undisturbed(ask(state, "TRACE cage:C"))
  expect ask(state, "WHERE parcel:P 14:00")
    == "OK 3\n12:00 MAN assumed SEEN cage:C\nin cage:C\nin truck:T"
  expect ask(state, "TRACE parcel:P 09:00 11:00") == "OK 1\n10:00 BHX assumed SEEN truck:T"
  expect ask(state, "TRACE parcel:P") == """
    OK 4
    08:00 LHR seen LOAD parcel:P cage:C
    10:00 BHX assumed SEEN truck:T
    12:00 MAN assumed SEEN cage:C
    16:00 GLA assumed SEEN truck:T
    """
}

test "a trace of part of a ride has every direct scan in that time" {
  expect ask(scanned_in_any_order(vouched_ride), "TRACE cage:C 08:05 13:00") == """
    OK 3
    08:10 LHR seen LOAD cage:C truck:T
    10:00 BHX assumed SEEN truck:T
    12:00 MAN seen SEEN cage:C
    """
}

test "only an unloading from the same truck vouches, and only if it's the cage's next move" {
  ending = each(
    "",
    "\n16:10 GLA UNLOAD cage:C truck:U",
    "\n16:05 GLA LOAD cage:C truck:T\n16:10 GLA UNLOAD cage:C truck:T",
  )
  trace = ask(scanned_in_any_order(ride + ending), "TRACE cage:C")
  expect trace.contains("08:10 LHR left truck:T found_elsewhere by 12:00 MAN SEEN cage:C")
  expect trace.contains("10:00 BHX retracted")
}

test "a cage that turns up where it had been stayed behind, even if it's unloaded later" {
  state = scanned_in_any_order(vouched_ride.replace("12:00 MAN", "12:00 LHR"))
  trace = ask(state, "TRACE cage:C")
  expect trace.contains("08:10 LHR left truck:T found_elsewhere by 12:00 LHR SEEN cage:C")
  expect trace.contains("10:00 BHX retracted")
}

test "a bag's unloading vouches for its ride in a cage through two missed arrivals" {
  state = scanned_in_any_order("""
    07:50 LHR LOAD parcel:P bag:B
    08:00 LHR LOAD bag:B cage:C
    08:10 LHR LOAD cage:C truck:T
    10:00 BHX SEEN bag:B
    12:00 MAN SEEN bag:B
    16:00 GLA SEEN truck:T
    16:10 GLA UNLOAD bag:B cage:C
    """)
  expect is_undisturbed(ask(state, "TRACE bag:B"))
  expect ask(state, "WHERE parcel:P 16:00")
    == "OK 4\n16:00 GLA assumed SEEN truck:T\nin bag:B\nin cage:C\nin truck:T"
}

test "an EMPTY ends a ride that's vouched for" {
  state = scanned_in_any_order("""
    {ride}
    16:05 GLA EMPTY truck:T
    22:00 LHR SEEN truck:T
    22:10 LHR UNLOAD cage:C truck:T
    """)
  expect ask(state, "WHERE cage:C 14:00") == "OK 2\n12:00 MAN seen SEEN cage:C\nin truck:T"
  expect ask(state, "WHERE cage:C 22:00") == "OK 1\n16:05 GLA assumed EMPTY truck:T"
}

test "an unloading doesn't vouch for a scan at the moment of an EMPTY elsewhere" {
  state = scanned("{vouched_ride}\n12:00 BHX EMPTY truck:T")
  expect ask(state, "TRACE cage:C").contains("08:10 LHR left truck:T found_elsewhere by 12:00 MAN")
}

test "coming out of a bag doesn't vouch for a parcel's ride in it" {
  state = scanned_in_any_order("""
    08:00 LHR LOAD parcel:P bag:B
    10:00 BHX SEEN bag:B
    11:00 BHX LOAD parcel:Q bag:B
    12:00 MAN SEEN bag:B
    16:00 GLA UNLOAD parcel:P bag:B
    """)
  expect ask(state, "WHERE parcel:P 14:00") == "OK 1\n10:00 BHX assumed SEEN bag:B"
  expect not ask(state, "TRACE parcel:P").contains("MAN")
}

test "a loose parcel's ride is vouched for in a cage or a truck, and not in a bag" {
  container = each("bag:B", "cage:C", "truck:T")
  state = scanned("""
    08:00 LHR LOAD parcel:P {container}
    10:00 BHX SEEN {container}
    12:00 MAN SEEN parcel:P
    16:00 GLA UNLOAD parcel:P {container}
    """)
  expect ask(state, "TRACE parcel:P").contains("BHX retracted") == (container == "bag:B")
}

// ## Reuse

const bag_moves_on = "15:00 BHX LOAD bag:B truck:U\n17:00 GLA SEEN truck:U"

test "a bag that's emptied, opened or refilled goes on without the parcel" {
  (event, line) = each(
    ("EMPTY bag:B", "13:00 BHX left bag:B emptied"),
    ("UNLOAD parcel:Q bag:B", "13:00 BHX left bag:B opened"),
    ("LOAD parcel:Q bag:B", "12:00 BHX left bag:B refilled"),
  )
  expect ask(scanned("{packed}\n13:00 BHX {event}\n{bag_moves_on}"), "TRACE parcel:P") == """
    OK 3
    10:00 LHR seen LOAD parcel:P bag:B
    12:00 BHX assumed SEEN truck:T
    {line} by 13:00 BHX {event}
    """
}

test "a bag that's reused and sent on within one moment doesn't take the parcel with it" {
  (event, place) = each(
    ("EMPTY bag:B", "EMPTY bag:B"),
    ("UNLOAD parcel:Q bag:B", "UNLOAD parcel:Q bag:B"),
    ("LOAD parcel:Q bag:B", "UNLOAD bag:B cage:C"),
  )
  state = scanned(
    """
      {packed}
      13:00 BHX UNLOAD bag:B cage:C
      13:00 BHX {event}
      13:00 BHX LOAD bag:B truck:U
      {each("", "18:00 MAN SEEN parcel:P")}
      """.trim_end()
  )
  expect ask(state, "WHERE parcel:P 13:00") == "OK 1\n13:00 BHX assumed {place}"
}

test "a bag that changes trucks unopened keeps its parcel" {
  expect ask(scanned("{packed}\n{bag_moves_on}"), "TRACE parcel:P").contains("GLA assumed")
}

test "the depot where a bag is refilled is part of its new journey" {
  state = scanned("{packed}\n13:00 BHX UNLOAD bag:B cage:C\n16:00 MAN LOAD parcel:Q bag:B")
  expect ask(state, "TRACE parcel:P 13:00 23:00") == """
    OK 2
    13:00 BHX assumed UNLOAD bag:B cage:C
    13:00 BHX left bag:B refilled by 16:00 MAN LOAD parcel:Q bag:B
    """
}

test "a bag that's refilled where it started is reused, even if its journey was never scanned" {
  state = scanned("""
    10:00 LHR LOAD parcel:P bag:B
    {each("10:00", "10:10")} LHR LOAD bag:B truck:T
    18:00 LHR LOAD parcel:Q bag:B
    20:00 GLA SEEN bag:B
    """)
  expect not ask(state, "TRACE parcel:P").contains("GLA")
  expect ask(state, "TRACE parcel:Q").contains("GLA assumed")
}

test "a bag that was filled on its cage is sealed when the cage leaves" {
  state = scanned("""
    09:00 LHR LOAD bag:B cage:C
    10:00 LHR LOAD parcel:P bag:B
    10:01 LHR LOAD parcel:P2 bag:B
    12:00 BHX SEEN cage:C
    18:00 LHR LOAD parcel:Q bag:B
    20:00 GLA SEEN bag:B
    """)
  expect ask(state, "TRACE parcel:P").contains("left bag:B refilled by 18:00")
  expect not ask(state, "TRACE parcel:P").contains("GLA")
}

test "filling a bag, and taking a missort back out, isn't reuse" {
  state = scanned("""
    {packed}
    10:00 LHR EMPTY bag:B
    10:01 LHR LOAD parcel:Q bag:B
    10:02 LHR UNLOAD parcel:Q bag:B
    10:10 LHR LOAD parcel:R bag:B
    """)
  expect ask(state, "TRACE parcel:P").ends_with("12:00 BHX assumed SEEN truck:T")
}

test "a truck keeps its load through other pickups and drops, until it's emptied" {
  state = scanned("""
    {packed}
    12:10 BHX UNLOAD cage:D truck:T
    12:20 BHX LOAD cage:E truck:T
    14:00 MAN EMPTY truck:T
    16:00 GLA SEEN truck:T
    """)
  expect ask(state, "TRACE parcel:P").ends_with("14:00 MAN assumed EMPTY truck:T")
}

test "a parcel that's scanned out after its neighbors isn't reported as having left unseen" {
  state = scanned("{packed}\n13:00 BHX UNLOAD parcel:Q bag:B\n13:01 BHX UNLOAD parcel:P bag:B")
  expect not ask(state, "TRACE parcel:P").contains("left")
}

test "a parcel that's missed at the opening and turns up further on did make the journey" {
  log = "{packed}\n13:00 BHX EMPTY bag:B"
  expect ask(scanned("{log}\n18:00 MAN SEEN parcel:P"), "TRACE parcel:P").contains("BHX assumed")
  expect ask(scanned("{log}\n18:00 LHR SEEN parcel:P"), "TRACE parcel:P").contains("BHX retracted")
}

// ## A bag that came off with no scan

// The bag stays at BHX to be filled again, while its truck drives on to MAN.
const missed_unloading = """
  08:00 LHR LOAD parcel:P bag:B
  08:10 LHR LOAD bag:B truck:T
  10:00 BHX SEEN truck:T
  10:10 BHX UNLOAD parcel:P bag:B
  10:20 BHX LOAD parcel:Q bag:B
  12:00 MAN SEEN truck:T
  12:30 BHX LOAD parcel:R bag:B
  13:00 BHX LOAD bag:B truck:U
  18:00 GLA SEEN truck:U
  """

const in_bag_at_gla = "OK 3\n18:00 GLA assumed SEEN truck:U\nin bag:B\nin truck:U"

test "a bag isn't sealed by a retracted movement of the truck that brought it" {
  state = scanned_in_any_order(missed_unloading)
  expect ask(state, "TRACE parcel:Q") == """
    OK 4
    10:20 BHX seen LOAD parcel:Q bag:B
    12:00 MAN retracted SEEN truck:T by 12:30 BHX LOAD parcel:R bag:B
    12:30 BHX assumed LOAD parcel:R bag:B
    18:00 GLA assumed SEEN truck:U
    """
  expect ask(state, "WHERE parcel:Q") == in_bag_at_gla
  expect ask(state, "MISSING parcel:Q")
    == "OK 1\nparcel:Q 10:20 BHX left bag:B guess by 10:20 BHX LOAD parcel:Q bag:B"
}

test "a missed unloading shows in the bag's trace, and not in its earlier parcel's" {
  state = scanned(missed_unloading)
  expect ask(state, "TRACE bag:B") == """
    OK 10
    08:00 LHR seen LOAD parcel:P bag:B
    08:10 LHR seen LOAD bag:B truck:T
    10:00 BHX assumed SEEN truck:T
    10:10 BHX seen UNLOAD parcel:P bag:B
    10:20 BHX seen LOAD parcel:Q bag:B
    10:20 BHX left truck:T found_elsewhere by 12:30 BHX LOAD parcel:R bag:B
    12:00 MAN retracted SEEN truck:T by 12:30 BHX LOAD parcel:R bag:B
    12:30 BHX seen LOAD parcel:R bag:B
    13:00 BHX seen LOAD bag:B truck:U
    18:00 GLA assumed SEEN truck:U
    """
  expect ask(state, "TRACE parcel:P") == """
    OK 3
    08:00 LHR seen LOAD parcel:P bag:B
    10:00 BHX assumed SEEN truck:T
    10:10 BHX seen UNLOAD parcel:P bag:B
    """
}

test "taking a missort back out after a missed unloading isn't an opening" {
  log = missed_unloading.replace("12:30 BHX LOAD", "10:25 BHX LOAD")
  state = scanned("{log}\n12:30 BHX UNLOAD parcel:R bag:B")
  expect ask(state, "WHERE parcel:Q") == in_bag_at_gla
  expect not ask(state, "TRACE parcel:Q").contains("left")
}

test "a bag isn't sealed by a movement that a scan of its cage retracted" {
  log = missed_unloading.replace("08:10 LHR LOAD bag:B", "08:10 LHR LOAD cage:C")
  state = scanned("{log}\n08:05 LHR LOAD bag:B cage:C\n12:15 BHX SEEN cage:C")
  expect ask(state, "TRACE parcel:Q") == """
    OK 4
    10:20 BHX seen LOAD parcel:Q bag:B
    12:00 MAN retracted SEEN truck:T by 12:15 BHX SEEN cage:C
    12:15 BHX assumed SEEN cage:C
    18:00 GLA assumed SEEN truck:U
    """
}

test "a bag that's reused after a missed unloading goes on without the parcel" {
  state = scanned("{missed_unloading}\n19:00 GLA LOAD parcel:S bag:B\n22:00 LHR SEEN bag:B")
  expect ask(state, "MISSING parcel:Q")
    == "OK 1\nparcel:Q 18:00 GLA left bag:B refilled by 19:00 GLA LOAD parcel:S bag:B"
  expect ask(state, "WHERE parcel:Q") == "OK 1\n18:00 GLA assumed SEEN truck:U"
}

test "if the truck comes back, its movement stands and seals the bag" {
  state = scanned("{missed_unloading}\n12:20 BHX SEEN truck:T")
  expect ask(state, "MISSING parcel:Q")
    == "OK 1\nparcel:Q 12:20 BHX left bag:B refilled by 12:30 BHX LOAD parcel:R bag:B"
  expect not ask(state, "TRACE parcel:Q").contains("GLA")
}

test "a retracted movement seals a bag that was last loaded where it was filled" {
  state = scanned(
    """
      09:00 LHR LOAD bag:B cage:C
      10:00 LHR LOAD parcel:Q bag:B
      12:00 BHX SEEN cage:C
      18:00 LHR LOAD parcel:R bag:B
      20:00 GLA SEEN bag:B
      """
      + each("", "\n07:00 MAN LOAD bag:B cage:C", "\n21:00 GLA LOAD bag:B cage:D")
  )
  expect ask(state, "MISSING parcel:Q")
    == "OK 1\nparcel:Q 10:00 LHR left bag:B refilled by 18:00 LHR LOAD parcel:R bag:B"
  expect not ask(state, "TRACE parcel:Q").contains("GLA")
}

// ## A bag that comes home

// The bag's truck is emptied at MAN, and the bag goes home to LHR with no scan.
const refilled_at_home = """
  08:00 LHR LOAD parcel:P bag:B
  08:00 LHR LOAD parcel:L bag:B
  08:10 LHR LOAD bag:B truck:T
  10:00 BHX SEEN truck:T
  12:00 MAN SEEN truck:T
  12:10 MAN SEEN parcel:P
  12:30 MAN EMPTY truck:T
  22:00 LHR LOAD parcel:Q bag:B
  """

test "refilling a bag at home ends its last journey, and doesn't erase it" {
  state = scanned_in_any_order("{refilled_at_home}\n23:00 GLA SEEN bag:B")
  expect ask(state, "TRACE parcel:P") == """
    OK 5
    08:00 LHR seen LOAD parcel:P bag:B
    10:00 BHX assumed SEEN truck:T
    12:00 MAN assumed SEEN truck:T
    12:10 MAN left bag:B found_outside by 12:10 MAN SEEN parcel:P
    12:10 MAN seen SEEN parcel:P
    """
  expect ask(state, "CONTENTS truck:T 11:00") == """
    OK 3
    bag:B in truck:T since 08:10 LHR
    parcel:L in bag:B since 08:00 LHR
    parcel:P in bag:B since 08:00 LHR
    """
  expect ask(state, "WHERE parcel:L") == "OK 1\n12:30 MAN assumed EMPTY truck:T"
  expect ask(state, "MISSING bag:B")
    == "OK 1\nbag:B 12:30 MAN left truck:T emptied by 12:30 MAN EMPTY truck:T"
  expect ask(state, "SHORT MAN {all_day}") == "OK 0"
  expect ask(state, "SHORT LHR {all_day}")
    == "OK 1\nparcel:L 12:30 MAN left bag:B refilled by 22:00 LHR LOAD parcel:Q bag:B"
}

test "a bag still stayed behind, unless it's refilled where it was loaded and after the EMPTY" {
  refill = "22:00 LHR LOAD parcel:Q bag:B"
  (line, changed, place, evidence) = each(
    ("12:30 MAN EMPTY truck:T\n", "", "08:10 LHR", refill),
    ("12:30 MAN EMPTY", "22:00 MAN EMPTY", "08:10 LHR", refill),
    ("LOAD parcel:Q", "SEEN", "08:10 LHR", "22:00 LHR SEEN bag:B"),
    ("22:00 LHR", "22:00 BHX", "10:00 BHX", "22:00 BHX LOAD parcel:Q bag:B"),
    ("10:00 BHX SEEN truck:T", "09:00 LHR SEEN bag:B", "09:00 LHR", refill),
  )
  expect ask(scanned_in_any_order(refilled_at_home.replace(line, changed)), "MISSING bag:B")
    == "OK 1\nbag:B {place} left truck:T found_elsewhere by {evidence}"
}

test "a bag in a cage only comes home if that cage is emptied" {
  (emptied, answer) = each(
    ("cage:C", "12:30 MAN left cage:C emptied by 12:30 MAN EMPTY cage:C"),
    ("truck:T", "08:10 LHR left cage:C found_elsewhere by 22:00 LHR LOAD parcel:Q bag:B"),
  )
  state = scanned_in_any_order("""
    08:00 LHR LOAD parcel:P bag:B
    08:05 LHR LOAD bag:B cage:C
    08:10 LHR LOAD cage:C truck:T
    12:00 MAN SEEN truck:T
    12:30 MAN EMPTY {emptied}
    22:00 LHR LOAD parcel:Q bag:B
    """)
  expect ask(state, "MISSING bag:B") == "OK 1\nbag:B {answer}"
}

test "a bag doesn't come home if it has a trailing UNLOAD between its LOAD and its refill" {
  var state = scanned_in_any_order("""
    08:00 LHR LOAD parcel:P bag:B
    08:05 LHR LOAD bag:B truck:U
    08:10 LHR LOAD bag:B truck:T
    08:11 LHR UNLOAD bag:B truck:U
    12:30 MAN EMPTY truck:T
    22:00 LHR LOAD parcel:Q bag:B
    """)
  expect ask(state, "MISSING bag:B")
    == "OK 1\nbag:B 08:11 LHR left truck:T found_elsewhere by 22:00 LHR LOAD parcel:Q bag:B"

  _ = send(edit state, "LHR", "VOID UNLOAD 08:11 bag:B truck:U")
  expect ask(state, "MISSING bag:B")
    == "OK 1\nbag:B 12:30 MAN left truck:T emptied by 12:30 MAN EMPTY truck:T"
}

// ## On first, then off

// BHX scans the cage onto its new truck, and then off its old one.
const transfer = """
  08:00 LHR LOAD parcel:P cage:C
  08:20 LHR LOAD cage:C truck:T
  10:05 BHX LOAD cage:C truck:U
  10:06 BHX UNLOAD cage:C truck:T
  12:00 MAN SEEN truck:U
  """

const on_new_truck = """
  OK 2
  cage:C in truck:U since 10:05 BHX
  parcel:P in cage:C since 08:00 LHR
  """

test "an UNLOAD from the old truck doesn't take a cage off its new one" {
  var state = scanned_in_any_order(transfer)
  expect ask(state, "CONTENTS truck:U") == on_new_truck
  expect ask(state, "CONTENTS truck:T") == "OK 0"
  expect ask(state, "WHERE parcel:P")
    == "OK 3\n12:00 MAN assumed SEEN truck:U\nin cage:C\nin truck:U"
  expect ask(state, "TRACE cage:C 10:06 23:00")
    == "OK 2\n10:06 BHX seen UNLOAD cage:C truck:T\n12:00 MAN assumed SEEN truck:U"
  expect not ask(state, "TRACE cage:C").contains("left truck:U")

  record(edit state, "12:30 MAN EMPTY truck:U")
  line = "cage:C 12:30 MAN left truck:U emptied by 12:30 MAN EMPTY truck:U"
  expect ask(state, "MISSING parcel:P") == "OK 1\n{line}"
  expect ask(state, "SHORT MAN {all_day}") == "OK 1\n{line} parcels 1"
}

test "an UNLOAD at the very moment of the new LOAD comes before it" {
  state = scanned_in_any_order(transfer.replace("10:06", "10:05"))
  expect ask(state, "TRACE cage:C 10:00 23:00") == """
    OK 3
    10:05 BHX seen UNLOAD cage:C truck:T
    10:05 BHX seen LOAD cage:C truck:U
    12:00 MAN assumed SEEN truck:U
    """
}

test "with a trailing UNLOAD, it's the new LOAD that takes the cage off its old truck" {
  state = scanned_in_any_order(transfer)
  expect ask(state, "TRACE cage:C 10:00 23:00") == """
    OK 4
    10:05 BHX left truck:T found_outside by 10:05 BHX LOAD cage:C truck:U
    10:05 BHX seen LOAD cage:C truck:U
    10:06 BHX seen UNLOAD cage:C truck:T
    12:00 MAN assumed SEEN truck:U
    """
  expect ask(state, "MISSING cage:C")
    == "OK 1\ncage:C 10:06 BHX left truck:U guess by 10:06 BHX UNLOAD cage:C truck:T"
}

test "a repeated UNLOAD is trailing too, until ten minutes after the LOAD" {
  var state = scanned_in_any_order("{transfer}\n10:14 BHX UNLOAD cage:C truck:T")
  expect ask(state, "WHERE cage:C") == "OK 2\n12:00 MAN assumed SEEN truck:U\nin truck:U"

  record(edit state, "10:16 BHX UNLOAD cage:C truck:T")
  expect ask(state, "WHERE cage:C") == "OK 1\n10:16 BHX seen UNLOAD cage:C truck:T"
  expect ask(state, "MISSING cage:C")
    == "OK 1\ncage:C 10:16 BHX left truck:T unloaded by 10:16 BHX UNLOAD cage:C truck:T"
}

test "the UNLOAD from the new truck still vouches for the ride" {
  state = scanned_in_any_order("{transfer}\n11:00 GLA SEEN cage:C\n12:10 MAN UNLOAD cage:C truck:U")
  expect ask(state, "WHERE cage:C 12:00") == "OK 2\n12:00 MAN assumed SEEN truck:U\nin truck:U"
  expect ask(state, "CONTENTS truck:U 12:00") == on_new_truck
}

test "only an UNLOAD from the old truck, at that depot and within ten minutes, is trailing" {
  (unloading, contents) = each(
    ("10:15 BHX UNLOAD cage:C truck:T", on_new_truck),
    ("10:16 BHX UNLOAD cage:C truck:T", "OK 0"),
    ("10:06 GLA UNLOAD cage:C truck:T", "OK 0"),
    ("10:06 BHX UNLOAD cage:C truck:U", "OK 0"),
    ("10:06 BHX UNLOAD cage:C truck:V", "OK 0"),
  )
  state = scanned_in_any_order(transfer.replace("10:06 BHX UNLOAD cage:C truck:T", unloading))
  expect ask(state, "CONTENTS truck:U") == contents
}

test "an UNLOAD counts again once the LOAD onto the old truck is withdrawn" {
  var state = scanned_in_any_order(transfer)
  _ = send(edit state, "LHR", "VOID LOAD 08:20 cage:C truck:T")
  expect ask(state, "CONTENTS truck:U") == "OK 0"
}

test "a trailing UNLOAD still opens the bag that it names, but not for a move to a bag" {
  (container, contents) =
    each(("cage:C", "OK 1\nparcel:P in cage:C since 10:05 BHX"), ("bag:C", "OK 0"))
  state = scanned_in_any_order("""
    08:00 LHR LOAD parcel:P bag:B
    08:00 LHR LOAD parcel:L bag:B
    10:05 BHX LOAD parcel:P {container}
    10:06 BHX UNLOAD parcel:P bag:B
    """)
  expect ask(state, "CONTENTS {container}") == contents
  expect ask(state, "MISSING parcel:L")
    == "OK 1\nparcel:L 10:06 BHX left bag:B opened by 10:06 BHX UNLOAD parcel:P bag:B"
}

test "a trailing UNLOAD is still a direct scan, which outranks the new truck's" {
  state =
    scanned_in_any_order(transfer.replace("10:06 BHX", "10:10 BHX") + "\n10:07 GLA SEEN truck:U")
  expect ask(state, "MISSING cage:C")
    == "OK 1\ncage:C 10:05 BHX left truck:U found_elsewhere by 10:10 BHX UNLOAD cage:C truck:T"
}

// ## Positions

test "a position has the nesting at that time" {
  state = scanned("{packed}\n13:00 BHX UNLOAD bag:B cage:C\n13:30 BHX UNLOAD parcel:P bag:B")
  expect ask(state, "WHERE parcel:P 09:59") == "OK 0"
  expect ask(state, "WHERE parcel:P 10:00") == "OK 2\n10:00 LHR seen LOAD parcel:P bag:B\nin bag:B"
  expect ask(state, "WHERE parcel:P 12:59") == """
    OK 4
    12:00 BHX assumed SEEN truck:T
    in bag:B
    in cage:C
    in truck:T
    """
  expect ask(state, "WHERE parcel:P 13:00")
    == "OK 2\n13:00 BHX assumed UNLOAD bag:B cage:C\nin bag:B"
  expect ask(state, "WHERE parcel:P") == "OK 1\n13:30 BHX seen UNLOAD parcel:P bag:B"
  expect ask(state, "WHERE parcel:Q") fails protocol.Refusal.never_scanned
}

test "a retraction corrects past positions too" {
  state = scanned("{packed}\n15:00 LHR SEEN bag:B")
  expect ask(state, "WHERE parcel:P 12:30")
    == "OK 2\n10:20 LHR assumed LOAD cage:C truck:T\nin bag:B"
}

test "of two loads at the same moment, only one holds" {
  state =
    scanned("10:00 LHR LOAD parcel:P bag:B\n10:00 LHR LOAD parcel:P bag:A\n11:00 BHX SEEN bag:A")
  expect ask(state, "WHERE parcel:P") == "OK 2\n10:00 LHR seen LOAD parcel:P bag:B\nin bag:B"
}

// ## Missing parcels

fn missing_after(log: Str) -> Text {
  ask(scanned_in_any_order(log), "MISSING parcel:P").trim_prefix("OK 1\n")
}

test "a missing parcel left its bag where the scans say that it did" {
  (log, answer) = each(
    ("13:00 BHX UNLOAD parcel:P bag:B", "13:00 BHX left bag:B unloaded"),
    ("13:00 BHX UNLOAD parcel:Q bag:B", "13:00 BHX left bag:B opened"),
    ("15:00 LHR SEEN parcel:P", "10:20 LHR left bag:B found_elsewhere"),
  )
  expect missing_after("{packed}\n{log}\n16:00 GLA SEEN truck:T") == "parcel:P {answer} by {log}"
}

test "a parcel goes missing with its bag" {
  expect missing_after("{packed}\n13:00 BHX EMPTY cage:C\n16:00 GLA SEEN cage:C")
    == "bag:B 13:00 BHX left cage:C emptied by 13:00 BHX EMPTY cage:C"
}

// The cage is still at BHX after its truck is emptied there.
const left_at_bhx = """
  08:00 LHR LOAD parcel:P cage:C
  08:10 LHR LOAD cage:C truck:T
  10:00 BHX EMPTY truck:T
  10:30 BHX SEEN cage:C
  """

const cage_at_bhx = "cage:C 10:00 BHX left truck:T emptied by 10:00 BHX EMPTY truck:T"

test "a cage that's only scanned again where it went astray is still astray" {
  expect missing_after(left_at_bhx) == cage_at_bhx
}

test "a cage that has moved on isn't astray for its parcels, even if it comes back" {
  log = "{left_at_bhx}\n12:00 MAN UNLOAD parcel:Q cage:C" + each("", "\n14:00 BHX SEEN cage:C")
  state = scanned_in_any_order(log)
  expect ask(state, "MISSING cage:C") == "OK 1\n{cage_at_bhx}"
  expect ask(state, "MISSING parcel:P")
    == "OK 1\nparcel:P 12:00 MAN left cage:C guess by 12:00 MAN UNLOAD parcel:Q cage:C"
}

test "a parcel gets its own guess when the cage around its bag has moved on" {
  expect missing_after("{packed}\n13:00 BHX EMPTY truck:T\n15:00 MAN UNLOAD bag:A cage:C")
    == "parcel:P 10:00 LHR left bag:B guess by 10:00 LHR LOAD parcel:P bag:B"
}

test "moving on is judged by the evidence's depot and time, and not by where the cage left" {
  found = "cage:C 08:10 LHR left truck:T found_elsewhere by 12:00 MAN SEEN cage:C"
  expect missing_after("{ride}\n{each("13:00 MAN", "12:00 YRK")} SEEN cage:C") == found
  expect missing_after("{ride}\n13:00 LHR SEEN cage:C")
    == "parcel:P 08:00 LHR left cage:C guess by 08:00 LHR LOAD parcel:P cage:C"
}

test "what happened to the bag before the parcel went in explains nothing" {
  expect missing_after(
    "08:00 LHR LOAD bag:B cage:C\n09:00 LHR EMPTY cage:C\n10:00 LHR LOAD parcel:P bag:B"
  ) == "parcel:P 10:00 LHR left bag:B guess by 10:00 LHR LOAD parcel:P bag:B"
}

test "with no evidence, the guess is the last stop where its neighbors came out" {
  log = """
    10:00 LHR LOAD parcel:P truck:T
    12:00 BHX UNLOAD parcel:Q truck:T
    14:00 MAN UNLOAD parcel:R truck:T
    16:00 GLA SEEN truck:T
    """
  expect missing_after(log)
    == "parcel:P 14:00 MAN left truck:T guess by 14:00 MAN UNLOAD parcel:R truck:T"
}

expect missing_after("10:00 LHR SEEN parcel:P") == "OK 0"
