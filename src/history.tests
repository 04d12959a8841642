import ./helpers { record, scanned }

const parcel = Label { kind: :parcel, name: "P" }

// Records a scan every minute from 00:00 until 19:59.
fn record_all_day(edit state: State, depot_and_event: Str, except_hour: Int) {
  for minute in 0..1_200 {
    if minute / 60 == except_hour { continue }
    record(edit state, "{(minute / 60).zero_pad(2)}:{(minute % 60).zero_pad(2)} {depot_and_event}")
  }
}

test "a short ride takes a few reads, however busy the truck is before and after it" {
  var state = scanned("10:10 LHR LOAD parcel:P truck:T\n10:50 BHX UNLOAD parcel:P truck:T")
  record_all_day(edit state, "MAN SEEN truck:T", except_hour: 10)
  var reader = Reader(state, limit: 20)
  expect reader.history(parcel, all_time).legs.size == 2
}

test "a query that would read too much is refused" {
  var state = scanned("10:10 LHR LOAD parcel:P truck:T")
  record_all_day(edit state, "MAN SEEN truck:T", except_hour: 10)
  var reader = Reader(state, limit: 20)
  expect reader.history(parcel, all_time) fails :too_many_scans
}

test "a missing parcel takes a few reads, however much its bag is used afterward" {
  var state = scanned("00:10 LHR LOAD parcel:P bag:B\n00:50 BHX EMPTY bag:B")
  record_all_day(edit state, "MAN SEEN bag:B", except_hour: 0)
  var reader = Reader(state, limit: 20)
  expect reader.history(parcel, all_time).legs.size == 1
}

test "the early days of a parcel that never came off its truck can still be read" {
  var state = scanned("00:10 LHR LOAD parcel:P truck:T")
  record_all_day(edit state, "MAN SEEN truck:T", except_hour: 0)
  var reader = Reader(state, limit: 40)
  time = state.last_scan(parcel, before: all_time.to)?.time else panic("it was scanned")
  expect reader.leg_at(parcel, time + 1h)?.assumed_at(time + 1h)?.depot == "MAN"
}
