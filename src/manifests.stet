// Lists what's inside a container.
import ./candidates
import ./history { Tracker }
import ./logbooks { Logbook, Outcome }
import ./protocol { Refusal }
import ./scan_terms { loads }
import ./scans { Label, Scan, Span }

// An item that's directly in `container`, and the LOAD that put it there.
pub data Entry { item: Label, container: Label, loading: Scan }

// Everything that's inside at any depth. Each item is followed by its own contents.
pub fn everything_in(edit tracker: Tracker, container: Label, time: Moment) -> List<Entry>
    fails Refusal {
  var entries = List<Entry>()
  for entry in directly_in(edit tracker, container, time).sorted_by(each => "{each.item}") {
    entries.push(entry)

    // allow(may-not-terminate): each call is for a smaller kind of label, and there are four kinds.
    if entry.item.kind is not :parcel {
      entries.append(everything_in(edit tracker, entry.item, time))
    }
  }

  entries
}

fn directly_in(edit tracker: Tracker, container: Label, time: Moment) -> List<Entry> {
  // **Nothing twice,** and nothing that wasn't loaded into this very container.
  claim if succeeds {
    every j, entry in result {
      every i in 0..j { result[i].item != entry.item }
    }
  }

  claim if succeeds {
    every entry in result {
      entry.container == container and loads(entry.loading, entry.item) == container
    }
  }

  found = candidates.find(edit tracker.reader, container, Span { from: time, to: time })
  if found.is_empty() { return [] }

  logbook = Logbook(edit tracker, container, found, time)
  var entries = List<Entry>()
  for at, candidate in found {
    invariant every entry in entries {
      every i in at..found.size { found[i].item != entry.item }
    }

    Outcome { is_inside: true, .. } = logbook.outcome(edit tracker.reader, candidate) else continue
    entries.push(Entry { item: candidate.item, container, loading: candidate.scans[0] })
  }

  entries
}
