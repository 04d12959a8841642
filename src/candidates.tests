import ./helpers { clock, record, scanned }
import ./scans { all_time }
import ./state { State }

const bag = Label { kind: :bag, name: "B" }
const cage = Label { kind: :cage, name: "C" }
const now = Span { from: all_time.to, to: all_time.to }

fn items(state: State, container: Label, limit: Size = 100) -> List<Text> {
  var reader = Reader(state, limit)
  find(edit reader, container, now).map(candidate => "{candidate.item}")
}

test "an item is found once, and not if it has been moved since" {
  state = scanned("""
    08:00 LHR LOAD parcel:Again cage:C
    08:01 LHR LOAD parcel:Unloaded cage:C
    08:02 LHR LOAD parcel:Moved cage:C
    08:03 LHR LOAD parcel:Seen cage:C
    08:04 LHR LOAD parcel:Again cage:C
    08:05 LHR UNLOAD parcel:Unloaded cage:C
    08:06 LHR LOAD parcel:Moved cage:D
    08:07 LHR SEEN parcel:Seen
    08:08 LHR LOAD cage:C truck:T
    """)
  expect items(state, cage) == ["parcel:Seen", "parcel:Again"]
}

test "any scan of a parcel ends its ride in a bag" {
  state =
    scanned("08:00 LHR LOAD parcel:P bag:B\n08:00 LHR LOAD parcel:Q bag:B\n09:00 LHR SEEN parcel:P")
  expect items(state, bag) == ["parcel:Q"]
}

test "a bag's earlier loads aren't read, whichever scan shows that they're over" {
  between = each("LHR EMPTY bag:B", "LHR LOAD bag:B cage:C", "BHX SEEN bag:B")
  var state = State.new()
  for hour in 10..20 {
    record(edit state, "{clock(hour, 0)} {between}")
    for n in 10..15 {
      record(edit state, "{clock(hour, n)} LHR LOAD parcel:{hour}-{n} bag:B")
    }
  }

  expect items(state, bag, limit: 12) == List.filled_by(5, n => "parcel:19-{10 + n}")
  expect items(state, bag, limit: 11) fails :too_many_scans
}

test "a cage keeps its earlier loads until it's emptied" {
  var state = scanned("""
    08:00 LHR LOAD parcel:P cage:C
    09:00 LHR LOAD cage:C truck:T
    10:00 BHX LOAD parcel:Q cage:C
    """)
  expect items(state, cage) == ["parcel:P", "parcel:Q"]
  record(edit state, "10:00 BHX EMPTY cage:C")
  expect items(state, cage) == ["parcel:Q"]
}
