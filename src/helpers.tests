// Lets a test write scans and read replies with short times, such as 10:00, all on one day.
import random
import ./protocol
import ./queries
import ./scans { Name, Report, Scan }
import ./state { Receipt, State }

const day = "2027-02-01T"

pub const all_day = "00:00 23:00"

// A short time. The minutes may run on into later hours.
pub fn clock(hour: Int, minute: Int) -> Text {
  "{(hour + minute / 60).zero_pad(2)}:{(minute % 60).zero_pad(2)}"
}

fn with_full_times(line: Str) -> Text {
  is_time = line.words().map(word => word.size == 5 and word[0].is_digit())
  words = line.words().list()
  List
    .filled_by(words.size, i => if is_time[i] { "{day}{words[i]}:00Z" } else { "{words[i]}" })
    .join(" ")
}

// Takes a depot's line, as in "VOID SEEN 10:00 truck:T".
pub fn send(edit state: State, depot: Str, line: Str) -> Receipt {
  :report(action, time, event) = protocol.parse(with_full_times(line)) else panic("not a report")
  scan = Scan { time, depot: Name.of(depot) else panic("not a depot"), event }
  state.apply_all([Report { action, scan }])[0]
}

// Each line of `log` is a time, a depot and an event, as in "10:00 LHR LOAD parcel:P bag:B".
pub fn record(edit state: State, log: Str) {
  for line in log.lines() {
    words = line.words().list()
    _ = send(edit state, words[1], "{words[2]} {words[0]} {words[3..].join(" ")}")
  }
}

pub fn scanned(log: Str) -> State {
  var state = State.new()
  record(edit state, log)
  state
}

type Order = as_written | backward | shuffled(u64)

// A state for each of several orders in which the scans could arrive: as written, backward, and
// shuffled with some of them sent twice.
pub fn scanned_in_any_order(log: Str) -> State {
  var lines = log.lines()
  match each<Order>(:as_written, :backward, :shuffled(u64(each(0..4)))) {
    :as_written => {}
    :backward => lines.reverse()
    :shuffled(seed) => {
      var rng = random.new(seed)
      lines += rng.sample(lines, lines.size / 2)
      rng.shuffle(edit lines)
    }
  }

  scanned(lines.join("\n"))
}

// The seven scans that pack a truck at LHR and take it to BHX.
pub const packed_truck = """
  08:00 LHR LOAD parcel:P bag:B
  08:01 LHR LOAD parcel:Q bag:B
  08:10 LHR LOAD bag:B cage:C
  08:15 LHR LOAD parcel:R cage:C
  08:20 LHR LOAD cage:C truck:T
  08:25 LHR LOAD parcel:A truck:T
  10:00 BHX SEEN truck:T
  """

pub fn ask(state: State, question: Str) -> Text {
  :ask(query) = protocol.parse(with_full_times(question)) else panic("not a query")
  queries.answer(state, query).replace(day, "").replace(":00.000Z", "")
}
