// Answers tracers' questions. README.md describes the replies.
import ./history { Tracker }
import ./legs { Exit, Leg, Sighting }
import ./losses { Loss }
import ./manifests
import ./positions
import ./protocol { Query, Refusal }
import ./reads
import ./scans { Label, Scan, Span, all_time }
import ./shortages
import ./state { State }

// Returns the whole reply, without its last line break.
pub fn answer(state: State, query: Query) -> Text {
  lines = match query {
    :trace(label, span) => trace(state, label, span)
    :position(label, time) => position(state, label, time)
    :missing(label) => missing(state, label)
    :contents(container, time) => contents(state, container, time)
    :short(depot, span) => short(state, depot, span)
  }

  (["OK {lines.size}"] + lines).join("\n")
}

fn check_known(state: State, label: Label) {
  if state.last_scan(label, before: all_time.to) is none { fail Refusal.never_scanned }
}

fn position(state: State, label: Label, time: Moment) -> List<Text> {
  check_known(state, label)
  var tracker = Tracker(state)
  leg = positions.leg_at(edit tracker, label, time) else return []
  place = match leg.assumed_at(time) {
    some(scan) => movement("assumed", scan)
    none => movement("seen", leg.start)
  }

  [place] + positions.containers_at(edit tracker, label, time).map(container => "in {container}")
}

fn missing(state: State, label: Label) -> List<Text> {
  check_known(state, label)
  var tracker = Tracker(state)
  loss = losses.most_likely(edit tracker, label) else return []
  [loss_line(loss)]
}

fn loss_line(loss: Loss) -> Text { "{loss.item} {departure(loss.container, loss.exit)}" }

fn contents(state: State, container: Label, time: Moment) -> List<Text> {
  check_known(state, container)
  var tracker = Tracker(state, limit: reads.max_list_reads)
  manifests.everything_in(edit tracker, container, time).map(
    entry => "{entry.item} in {entry.container} since {entry.loading.time} {entry.loading.depot}"
  )
}

fn short(state: State, depot: Str, span: Span) -> List<Text> {
  if not state.has_heard_from(depot) { fail Refusal.never_scanned }
  var tracker = Tracker(state, limit: reads.max_list_reads)
  shortages.at_depot(edit tracker, depot, span).map(each => {
    line = loss_line(each.loss)
    if each.loss.item.kind is :parcel { line } else { "{line} parcels {each.parcels}" }
  })
}

fn trace(state: State, label: Label, span: Span) -> List<Text> {
  check_known(state, label)
  var tracker = Tracker(state)
  tracker.history(label, span, :full).legs.flat_map(leg => trace_lines(leg, span))
}

// Every direct scan has a line, but an assumed one only if it shows a movement.
fn trace_lines(leg: Leg, span: Span) -> List<Text> {
  var lines = List<(Moment, Text)>(), shown: Sighting? = none
  if span.has(leg.start.time) {
    lines.push((leg.start.time, movement("seen", leg.start)))
    shown = Sighting { scan: leg.start }
  }

  for sighting in leg.assumed {
    if not span.has(sighting.scan.time) or repeats(sighting, shown) { continue }
    lines.push((sighting.scan.time, inference(sighting)))
    shown = sighting
  }

  if leg.container is some(container) and leg.exit is some(exit) {
    // An unloading already has a line, as a direct scan.
    if exit.reason is not :unloaded and span.has(exit.place.time) {
      lines.push((exit.place.time, departure(container, exit)))
    }
  }

  lines.sort_by(line => line.0)
  lines.map(line => line.1)
}

fn repeats(sighting: Sighting, shown: Sighting?) -> Bool {
  shown is some(last)
    and last.scan.depot == sighting.scan.depot
    and last.stands() == sighting.stands()
}

fn movement(basis: Str, scan: Scan) -> Text { "{scan.time} {scan.depot} {basis} {scan.event}" }

fn inference(sighting: Sighting) -> Text {
  evidence = sighting.retracted_by else return movement("assumed", sighting.scan)
  "{movement("retracted", sighting.scan)} {cite(evidence)}"
}

fn departure(container: Label, exit: Exit) -> Text {
  reason = match exit.reason {
    :unloaded => "unloaded"
    :trip_ended(ending) => ending.name
    :found_outside => "found_outside"
    :found_elsewhere => "found_elsewhere"
    :guess => "guess"
  }

  "{exit.place.time} {exit.place.depot} left {container} {reason} {cite(exit.evidence)}"
}

fn cite(scan: Scan) -> Text { "by {scan.time} {scan.depot} {scan.event}" }
