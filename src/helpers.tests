// Lets a test write scans and read replies with short times, such as 10:00, all on one day.
import ./protocol
import ./queries
import ./scans { Name, Scan }
import ./state { State }

const day = "2027-02-01T"

fn with_full_times(line: Str) -> Text {
  is_time = line.words().map(word => word.size == 5 and word[0].is_digit())
  words = line.words().list()
  List
    .filled_by(words.size, i => if is_time[i] { "{day}{words[i]}:00Z" } else { "{words[i]}" })
    .join(" ")
}

// Each line of `log` is a time, a depot and an event, as in "10:00 LHR LOAD parcel:P bag:B".
pub fn record(edit state: State, log: Str) {
  for line in log.lines() {
    words = line.words().list()
    request = with_full_times("{words[2]} {words[0]} {words[3..].join(" ")}")
    :report(time, event) = protocol.parse(request) else panic("not a scan")
    _ = state.record(Scan { time, depot: Name.of(words[1]) else panic("not a depot"), event })
  }
}

pub fn scanned(log: Str) -> State {
  var state = State.new()
  record(edit state, log)
  state
}

pub fn ask(state: State, question: Str) -> Text {
  :ask(query) = protocol.parse(with_full_times(question)) else panic("not a query")
  queries.answer(state, query).replace(day, "").replace(":00.000Z", "")
}
