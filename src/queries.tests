import ./helpers { ask, scanned }

// ## Direct scans

test "a trace is in the order of scanning, and not of arrival" {
  state = scanned("""
    12:00 BHX UNLOAD parcel:P bag:B
    09:00 LHR SEEN parcel:P
    09:30 LHR SEEN parcel:P2
    10:00 LHR LOAD parcel:P bag:B
    """)
  expect ask(state, "TRACE parcel:P") == """
    OK 3
    09:00 LHR seen SEEN parcel:P
    10:00 LHR seen LOAD parcel:P bag:B
    12:00 BHX seen UNLOAD parcel:P bag:B
    """
  expect ask(state, "TRACE bag:B 10:00 11:59") == "OK 1\n10:00 LHR seen LOAD parcel:P bag:B"
  expect ask(state, "TRACE bag:B 13:00 14:00") == "OK 0"
  expect ask(state, "TRACE bag:B 14:00 13:00") fails protocol.Refusal.bad_time
  expect ask(state, "TRACE bag:P") fails protocol.Refusal.never_scanned
}

test "scans at the same moment unpack from the outside in, and pack from the inside out" {
  state = scanned("""
    10:00 LHR LOAD bag:B cage:D
    10:00 LHR LOAD parcel:Q bag:B
    10:00 LHR SEEN bag:B
    10:00 LHR EMPTY bag:B
    10:00 LHR UNLOAD parcel:P bag:B
    10:00 LHR UNLOAD bag:B cage:C
    """)
  expect ask(state, "TRACE bag:B") == """
    OK 6
    10:00 LHR seen UNLOAD bag:B cage:C
    10:00 LHR seen UNLOAD parcel:P bag:B
    10:00 LHR seen EMPTY bag:B
    10:00 LHR seen SEEN bag:B
    10:00 LHR seen LOAD parcel:Q bag:B
    10:00 LHR seen LOAD bag:B cage:D
    """
}
