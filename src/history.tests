import ./helpers { clock, record, scanned }
import ./losses
import ./positions { containers_at, leg_at }

const parcel = Label { kind: :parcel, name: "P" }

// Records a scan every minute from 00:00 until 19:59.
fn record_all_day(edit state: State, depot_and_event: Str, except_hour: Int) {
  for minute in 0..1_200 {
    if minute / 60 == except_hour { continue }
    record(edit state, "{clock(0, minute)} {depot_and_event}")
  }
}

test "a short ride takes a few reads, however busy the truck is before and after it" {
  var state = scanned("10:10 LHR LOAD parcel:P truck:T\n10:50 BHX UNLOAD parcel:P truck:T")
  record_all_day(edit state, "MAN SEEN truck:T", except_hour: 10)
  var tracker = Tracker(state, limit: 20)
  expect tracker.history(parcel, all_time, :full).legs.size == 2
}

test "a query that would read too much is refused" {
  var state = scanned("10:10 LHR LOAD parcel:P truck:T")
  record_all_day(edit state, "MAN SEEN truck:T", except_hour: 10)
  var tracker = Tracker(state, limit: 20)
  expect tracker.history(parcel, all_time, :full) fails :too_many_scans
}

test "a late UNLOAD or EMPTY ends a ride that was too long to read" {
  var state = scanned("00:05 LHR LOAD parcel:P cage:C\n00:10 LHR LOAD cage:C truck:T")
  record_all_day(edit state, "MAN SEEN truck:T", except_hour: 0)
  var before = Tracker(state, limit: 40)
  expect containers_at(edit before, parcel, all_time.to) fails :too_many_scans

  record(edit state, each("00:50 BHX UNLOAD cage:C truck:T", "00:50 BHX EMPTY truck:T"))
  var after = Tracker(state, limit: 40)
  expect containers_at(edit after, parcel, all_time.to).map(each => "{each}") == ["cage:C"]
}

test "a missing parcel takes a few reads, however much its bag is used afterward" {
  var state = scanned("00:10 LHR LOAD parcel:P bag:B\n00:50 BHX EMPTY bag:B")
  record_all_day(edit state, "MAN SEEN bag:B", except_hour: 0)
  var tracker = Tracker(state, limit: 20)
  expect tracker.history(parcel, all_time, :full).legs.size == 1
}

test "the early days of a parcel that never came off its truck can still be read" {
  var state = scanned("00:10 LHR LOAD parcel:P truck:T")
  record_all_day(edit state, "MAN SEEN truck:T", except_hour: 0)
  var tracker = Tracker(state, limit: 40)
  time = state.last_scan(parcel, before: all_time.to)?.time else panic("it was scanned")
  expect leg_at(edit tracker, parcel, time + 1h)?.assumed_at(time + 1h)?.depot == "MAN"
}

test "a parcel's stay in a cage takes a few reads, however long ago that came off a truck unscanned" {
  ending = each("00:20 BHX EMPTY truck:T", "00:20 MAN SEEN truck:T")
  var state = scanned("00:10 LHR LOAD cage:C truck:T\n{ending}")
  record_all_day(edit state, "BHX SEEN cage:C", except_hour: 0)
  record(edit state, "20:10 BHX LOAD parcel:P cage:C\n20:50 BHX UNLOAD parcel:P cage:C")
  var tracker = Tracker(state, limit: 40)
  expect tracker.history(parcel, all_time, :full).legs.size == 2
}

test "the unloading that vouches for a ride takes no reads to find, however far off it is" {
  var state = scanned("00:10 LHR LOAD cage:C truck:T\n00:20 BHX SEEN cage:C")
  record_all_day(edit state, "MAN SEEN cage:C", except_hour: 0)
  record(edit state, "00:50 MAN SEEN truck:T\n20:10 MAN UNLOAD cage:C truck:T")
  var tracker = Tracker(state, limit: 20)
  cage = Label { kind: :cage, name: "C" }
  time = state.scans_from(cage, all_time.from).values()[1].time
  expect containers_at(edit tracker, cage, time).map(each => "{each}") == ["truck:T"]
}

test "finding where a bag went missing takes a few reads, however long its ride before was" {
  var state = scanned("00:10 LHR LOAD bag:B truck:T\n20:10 MAN LOAD bag:B truck:U")
  record_all_day(edit state, "MAN SEEN truck:T", except_hour: 0)
  var tracker = Tracker(state, limit: 20)
  loss = losses.most_likely(edit tracker, Label { kind: :bag, name: "B" })
  expect loss?.container.name == "U"
}

type ScanCount = Int where 0 <= it <= 20

// The parcel goes in at each even minute, and comes out at each odd one.
fn record_visits(edit state: State, container: Str, from_minute: Int, to_minute: Int) {
  for minute in from_minute..to_minute {
    verb = if minute % 2 == 0 { "LOAD" } else { "UNLOAD" }
    record(edit state, "{clock(0, minute)} LHR {verb} parcel:P {container}")
  }
}

test "however a container's ride goes, reads only grow with the scans that matter" (
  scans_on_ride: ScanCount,
) {
  (inner, outer) = each(("bag:B", "cage:C"), ("bag:B", "truck:T"), ("cage:C", "truck:T"))
  ending = each("LHR UNLOAD {inner} {outer}", "LHR EMPTY {outer}", "MAN SEEN {outer}", "")
  var state = scanned("00:00 LHR LOAD {inner} {outer}")
  record_visits(edit state, inner, 2, 2 + scans_on_ride)
  if ending != "" { record(edit state, "00:30 {ending}") }
  record_visits(edit state, inner, 60, 460)
  scan_count = scans_on_ride + 400

  var tracker = Tracker(state, limit: 10 * scan_count)
  legs = tracker.history(parcel, all_time, :full).legs
  expect legs.size == scan_count

  // Once the ride is over, the scans between it and the time that's asked about don't matter.
  tracker = Tracker(state, limit: 20 * (2 + if ending == "" { scan_count } else { scans_on_ride }))
  containers = containers_at(edit tracker, parcel, legs[legs.size - 2].start.time)
  expect containers.map(each => "{each}") == if ending == "" { [inner, outer] } else { [inner] }
}
