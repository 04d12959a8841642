// Answers tracers' questions. README.md describes the replies.
import ./history { Reader }
import ./legs { Leg }
import ./protocol { Query, Refusal }
import ./scans { Label, Scan, Span, all_time }
import ./state { State }

// Returns the whole reply, without its last line break.
pub fn answer(state: State, query: Query) -> Text {
  :trace(label, span) = query
  if state.last_scan(label, before: all_time.to) is none { fail Refusal.never_scanned }
  var reader = Reader(state)
  lines = reader.history(label, span).legs.flat_map(leg => trace_lines(leg, span))
  (["OK {lines.size}"] + lines).join("\n")
}

// Every direct scan has a line, but an assumed one only if it shows a movement.
fn trace_lines(leg: Leg, span: Span) -> List<Text> {
  var lines = List<Text>(), shown_depot: Text? = none
  if span.has(leg.start.time) {
    lines.push(movement("seen", leg.start))
    shown_depot = leg.start.depot
  }

  for scan in leg.assumed {
    if not span.has(scan.time) or shown_depot == scan.depot { continue }
    lines.push(movement("assumed", scan))
    shown_depot = scan.depot
  }

  lines
}

fn movement(basis: Str, scan: Scan) -> Text { "{scan.time} {scan.depot} {basis} {scan.event}" }
