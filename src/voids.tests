// What the queries answer once a scan has been withdrawn.
import ./helpers { all_day, ask, clock, record, scanned, scanned_in_any_order, send }
import ./history { Tracker }
import ./manifests
import ./protocol { Refusal }
import ./scans { Label, all_time }

const bag_at_bhx = """
  08:00 LHR LOAD parcel:P bag:B
  08:10 LHR LOAD bag:B truck:T
  10:00 BHX SEEN truck:T
  """

test "withdrawing a scan into the wrong bag puts the bag's parcels back on the manifest" {
  var state = scanned_in_any_order("{bag_at_bhx}\n08:12 LHR LOAD parcel:X bag:B")
  expect ask(state, "SHORT LHR {all_day}")
    == "OK 1\nparcel:P 08:10 LHR left bag:B refilled by 08:12 LHR LOAD parcel:X bag:B"

  for receipt in ["voided", "duplicate"] {
    expect send(edit state, "LHR", "VOID LOAD 08:12 parcel:X bag:B").name == receipt
    expect ask(state, "SHORT LHR {all_day}") == "OK 0"
    expect ask(state, "WHERE parcel:X") fails Refusal.never_scanned
    expect ask(state, "CONTENTS truck:T")
      == "OK 2\nbag:B in truck:T since 08:10 LHR\nparcel:P in bag:B since 08:00 LHR"
  }
}

test "a withdrawn EMPTY ends no ride, however its time is written" {
  var state = scanned_in_any_order("{bag_at_bhx}\n10:30 BHX EMPTY truck:T\n12:00 MAN SEEN truck:T")
  expect send(edit state, "BHX", "VOID EMPTY 2027-02-01T11:30:00+01:00 truck:T") == :voided
  expect ask(state, "SHORT BHX {all_day}") == "OK 0"
  expect ask(state, "WHERE parcel:P")
    == "OK 3\n12:00 MAN assumed SEEN truck:T\nin bag:B\nin truck:T"
}

test "what a withdrawn scan retracted is put back" {
  var state = scanned_in_any_order("{bag_at_bhx}\n11:00 LHR SEEN bag:B")
  expect send(edit state, "LHR", "VOID SEEN 11:00 bag:B") == :voided
  expect ask(state, "TRACE parcel:P")
    == "OK 2\n08:00 LHR seen LOAD parcel:P bag:B\n10:00 BHX assumed SEEN truck:T"
}

test "a withdrawn unloading no longer vouches for its ride" {
  var state = scanned_in_any_order("""
    08:20 LHR LOAD cage:C truck:T
    09:00 MAN SEEN cage:C
    10:00 BHX SEEN truck:T
    10:05 BHX UNLOAD cage:C truck:T
    """)
  expect ask(state, "WHERE cage:C 10:00") == "OK 2\n10:00 BHX assumed SEEN truck:T\nin truck:T"
  expect send(edit state, "BHX", "VOID UNLOAD 10:05 cage:C truck:T") == :voided
  expect ask(state, "WHERE cage:C 10:00") == "OK 1\n09:00 MAN seen SEEN cage:C"
  expect ask(state, "MISSING cage:C")
    == "OK 1\ncage:C 08:20 LHR left truck:T found_elsewhere by 09:00 MAN SEEN cage:C"
}

test "a scan that differs only in its time or its depot isn't withdrawn" {
  var state = scanned_in_any_order("{bag_at_bhx}\n10:00 MAN SEEN truck:T\n10:01 BHX SEEN truck:T")
  expect send(edit state, "MAN", "VOID SEEN 10:00 truck:T") == :voided
  expect send(edit state, "BHX", "VOID SEEN 10:01 truck:T") == :voided
  expect ask(state, "SHORT MAN {all_day}") fails Refusal.never_scanned
  expect ask(state, "TRACE truck:T")
    == "OK 2\n08:10 LHR seen LOAD bag:B truck:T\n10:00 BHX seen SEEN truck:T"
}

test "a scan stays withdrawn if it arrives after its VOID, or is sent again" {
  var state = scanned(bag_at_bhx), lines: List<Text> = ["EMPTY 10:30 truck:T"]
  lines.insert(each(0, 1), "VOID EMPTY 10:30 truck:T")
  for line in lines {
    expect send(edit state, "MAN", line)
      == if line.starts_with("VOID") { :voided } else { :recorded }
  }

  for line in lines {
    expect send(edit state, "MAN", line) == :duplicate
    expect ask(state, "WHERE bag:B") == "OK 2\n10:00 BHX assumed SEEN truck:T\nin truck:T"
    expect ask(state, "SHORT MAN {all_day}") fails Refusal.never_scanned
  }
}

test "a scan that's put back a microsecond later comes after those that it tied with" {
  (time, items) =
    each(("08:09:59.999999", "bag:B parcel:P parcel:Q"), ("08:10:00.000001", "bag:B parcel:Q"))
  var state = scanned_in_any_order("""
    08:00 LHR LOAD parcel:P bag:B
    08:10 LHR LOAD parcel:Q bag:B
    08:10 LHR LOAD bag:B truck:T
    """)
  expect send(edit state, "LHR", "VOID LOAD 08:10 parcel:Q bag:B") == :voided
  expect send(edit state, "LHR", "LOAD 2027-02-01T{time}Z parcel:Q bag:B") == :recorded
  expect ask(state, "CONTENTS truck:T").lines()[1..].map(line => line.cut(' ').0).join(" ") == items
}

test "withdrawn scans don't count toward the limit on reading" {
  var state = scanned(bag_at_bhx)
  for minute in 10..60 { record(edit state, "{clock(11, minute)} MAN SEEN truck:T") }
  truck = Label { kind: :truck, name: "T" }
  var before = Tracker(state, limit: 40)
  expect manifests.everything_in(edit before, truck, all_time.to) fails :too_many_scans

  for minute in 10..60 {
    _ = send(edit state, "MAN", "VOID SEEN {clock(11, minute)} truck:T")
  }

  var after = Tracker(state, limit: 40)
  expect manifests.everything_in(edit after, truck, all_time.to).size == 2
}
