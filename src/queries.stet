// Answers tracers' questions. README.md describes the replies.
import ./protocol { Query, Refusal }
import ./scans { Label, Scan, Span }
import ./state { State }

// Returns the whole reply, without its last line break.
pub fn answer(state: State, query: Query) -> Text {
  :trace(label, span) = query
  if not state.knows(label) { fail Refusal.never_scanned }
  lines = trace(state, label, span)
  (["OK {lines.size}"] + lines).join("\n")
}

fn trace(state: State, label: Label, span: Span) -> List<Text> {
  var lines = List<Text>()
  for row in state.scans_from(label, span.from) {
    scan = row.value()
    if scan.time > span.to { break }
    lines.push(movement("seen", scan))
  }

  lines
}

fn movement(basis: Str, scan: Scan) -> Text { "{scan.time} {scan.depot} {basis} {scan.event}" }
