// Parses a line into a request. README.md describes the protocol.
import time
import ./scans { Event, Kind, Label, Name }

// Why a request was turned down. The reply is `ERR` and the case's name.
pub type Refusal =
  | unknown_command
  | bad_arguments
  | bad_label
  | bad_time
  | future_time  // The scanner's clock must be wrong.

pub type Request = report(time: Moment, event: Event)

// Returns the token, if the line is a LOGIN.
pub fn parse_login(line: [u8]) -> Text? {
  ["LOGIN", token] = (try line.utf8()).words().list() else return none
  token
}

pub fn parse(line: [u8]) -> Request fails Refusal {
  text = line.utf8() else fail Refusal.unknown_command
  match text.words().list() {
    ["SEEN", at, label] => :report(parse_time(at), :seen(parse_label(label)))
    ["SEEN", ..] => fail Refusal.bad_arguments
    else => fail Refusal.unknown_command
  }
}

fn parse_time(text: Str) -> Moment { time.parse(text) else fail Refusal.bad_time }

fn parse_label(text: Str) -> Label {
  (kind, some(name)) = text.cut(':') else fail Refusal.bad_label
  Label {
    kind: Kind.from_name(kind) else fail Refusal.bad_label,
    name: Name.of(name) else fail Refusal.bad_label,
  }
}
