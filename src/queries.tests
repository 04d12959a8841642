import ./helpers { ask, record, scanned }

// ## Direct scans

test "a trace is in the order of scanning, and not of arrival" {
  state = scanned("""
    12:00 BHX UNLOAD parcel:P bag:B
    09:00 LHR SEEN parcel:P
    09:30 LHR SEEN parcel:P2
    10:00 LHR LOAD parcel:P bag:B
    """)
  expect ask(state, "TRACE parcel:P") == """
    OK 3
    09:00 LHR seen SEEN parcel:P
    10:00 LHR seen LOAD parcel:P bag:B
    12:00 BHX seen UNLOAD parcel:P bag:B
    """
  expect ask(state, "TRACE bag:B 10:00 11:59") == "OK 1\n10:00 LHR seen LOAD parcel:P bag:B"
  expect ask(state, "TRACE bag:B 13:00 14:00") == "OK 0"
  expect ask(state, "TRACE bag:B 14:00 13:00") fails protocol.Refusal.bad_time
  expect ask(state, "TRACE bag:P") fails protocol.Refusal.never_scanned
}

test "scans at the same moment unpack from the outside in, and pack from the inside out" {
  state = scanned("""
    10:00 LHR LOAD bag:B cage:D
    10:00 LHR LOAD parcel:Q bag:B
    10:00 LHR SEEN bag:B
    10:00 LHR EMPTY bag:B
    10:00 LHR UNLOAD parcel:P bag:B
    10:00 LHR UNLOAD bag:B cage:C
    """)
  expect ask(state, "TRACE bag:B") == """
    OK 6
    10:00 LHR seen UNLOAD bag:B cage:C
    10:00 LHR seen UNLOAD parcel:P bag:B
    10:00 LHR seen EMPTY bag:B
    10:00 LHR seen SEEN bag:B
    10:00 LHR seen LOAD parcel:Q bag:B
    10:00 LHR seen LOAD bag:B cage:D
    """
}

// ## Passing sightings down

// A parcel is packed onto a truck, which sets off.
const packed = """
  10:00 LHR LOAD parcel:P bag:B
  10:10 LHR LOAD bag:B cage:C
  10:20 LHR LOAD cage:C truck:T
  12:00 BHX SEEN truck:T
  """

test "a sighting passes down through every level, from loading until unloading" {
  state = scanned("""
    08:00 BRS SEEN truck:T
    {packed}
    12:30 BHX SEEN truck:T
    14:00 MAN UNLOAD cage:C truck:T
    15:00 LDS SEEN truck:T
    16:00 LPL SEEN cage:C
    16:10 LPL UNLOAD bag:B cage:C
    16:20 LPL UNLOAD parcel:P bag:B
    18:00 GLA SEEN bag:B
    """)
  expect ask(state, "TRACE parcel:P") == """
    OK 5
    10:00 LHR seen LOAD parcel:P bag:B
    12:00 BHX assumed SEEN truck:T
    14:00 MAN assumed UNLOAD cage:C truck:T
    16:00 LPL assumed SEEN cage:C
    16:20 LPL seen UNLOAD parcel:P bag:B
    """
  expect ask(state, "TRACE parcel:P 12:15 13:00") == "OK 1\n12:30 BHX assumed SEEN truck:T"
}

test "a sighting doesn't pass up to a container, or across to a neighbor" {
  state = scanned("{packed}\n10:05 LHR LOAD parcel:Q bag:B\n13:00 MAN SEEN parcel:Q")
  for label in ["parcel:P", "bag:B", "truck:T"] {
    expect not ask(state, "TRACE {label}").contains("MAN")
  }
}

test "a late scan adds movements, and a later one takes them away" {
  var state = scanned("10:00 LHR LOAD parcel:P bag:B\n12:00 BHX SEEN truck:T")
  expect not ask(state, "TRACE parcel:P").contains("BHX")
  record(edit state, "10:10 LHR LOAD bag:B truck:T")
  expect ask(state, "TRACE parcel:P").ends_with("12:00 BHX assumed SEEN truck:T")
  record(edit state, "10:15 LHR UNLOAD bag:B truck:T")
  expect not ask(state, "TRACE parcel:P").contains("BHX")
}
