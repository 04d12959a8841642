// Says where a label was at one time, and what it was inside.
import ./history { Tracker }
import ./legs { Leg }
import ./scans { Label, Span }

// Returns none if the label hadn't been scanned by then.
pub fn leg_at(edit tracker: Tracker, label: Label, time: Moment) -> Leg? {
  claim if succeeds and result is some(leg) and leg.container is some(outer) {
    label.kind.size < outer.kind.size
  }

  // It's the leg of the label's last scan until then, so an assumption never hides a direct scan.
  claim if succeeds {
    any Tracker.history(_, asked, span, _) returned whole {
      asked == label
        and span == Span { from: time, to: time }
        and result == whole.legs.last()
        and whole.stops_at(time)
    }
  }

  var found = tracker.history(label, Span { from: time, to: time }, :full)
  found.legs.pop()
}

// Everything that the label is inside, from the innermost outward.
pub fn containers_at(edit tracker: Tracker, label: Label, time: Moment) -> List<Label> {
  // **No loops.** Each container is of a larger kind than everything that's inside it.
  claim if succeeds {
    every outer in result { label.kind.size < outer.kind.size }
  }

  claim if succeeds {
    every i in 1..result.size { result[i - 1].kind.size < result[i].kind.size }
  }

  // **No level is left out.** Each is what the one before it is in, and the last is in nothing.
  claim if succeeds {
    every level, inside in [label] + result {
      any leg_at(_, asked, at) returned leg {
        asked == inside and at == time and is_inside(leg, time, result.get(level))
      }
    }
  }

  var containers = List<Label>(), inner = label
  while leg_at(edit tracker, inner, time)?.container_at(time) is some(outer) {
    invariant inner == (containers.last() else label) and label.kind.size <= inner.kind.size

    // So the label itself is never among its containers.
    invariant every each in containers { label.kind.size < each.kind.size }

    invariant every level, each in containers {
      any leg_at(_, asked, at) returned leg {
        asked == ([label] + containers)[level] and at == time and is_inside(leg, time, each)
      }
    }

    containers.push(outer)
    inner = outer
  }

  containers
}

// ## Terms for the claims

spec fn is_inside(leg: Leg?, time: Moment, container: Label?) -> Bool {
  has_left = (leg?.exit is some(exit) and exit.place.time < time)
    or (leg?.trip_end is some(end) and end <= time)
  container == if has_left { none } else { leg?.container }
}
