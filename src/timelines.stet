// Thins out the sightings of a cage or a truck. A list has to know when and where each thing left,
// but not every scan that passed down to it, and a truck may have thousands of those at one stop.
import ./legs { Sighting }
import ./scans { Label, Span }

pub type Timeline {
  pub readonly sightings: List<Sighting>,
  pub readonly emptyings: List<Sighting>,

  // The positions of each EMPTY, and of each stop's first and last sightings. A stop is a run of
  // sightings at one depot, which all stand or are all retracted.
  turns: List<Int>,
}
  claim legs.is_in_order(@sightings) and legs.is_in_order(@emptyings)

pub fn Timeline.new(container: Label, take sightings: List<Sighting>) -> Timeline {
  proved require legs.is_in_order(sightings)

  var turns = List<Int>()
  for at, each in sightings {
    is_midway =
      is_same_stop(each, sightings.get(at - 1)) and is_same_stop(each, sightings.get(at + 1))
    if not is_midway or each.scan.event.empties(container) { turns.push(at) }
  }

  emptyings = sightings.filter(each => each.scan.event.empties(container))
  Timeline { sightings, emptyings, turns }
}

fn is_same_stop(one: Sighting, other: read Sighting?) -> Bool {
  other is some(each) and each.scan.depot == one.scan.depot and each.stands() == one.stands()
}

// When the trip ends for whatever is inside at `time`.
pub fn Timeline.emptied_after(self, time: Moment) -> Moment? {
  @emptyings.get(count_until(@emptyings, time))?.scan.time
}

// The sightings that a ride needs, from after the span's start to the first that stands after its
// end or an EMPTY. Those are the turns, and the ones on either side of each of `marks` and of the
// span's ends. `marks` are in order, and have the time of every scan of the things that are
// followed. So between any two of those scans, each stop still begins and ends just where it did.
pub fn Timeline.outline(self, span: Span, marks: [Moment]) -> List<Sighting> {
  claim legs.is_in_order(result)

  to = min(span.to, @emptied_after(span.from) else span.to)
  (first, past) = (count_until(@sightings, span.from), count_until(@sightings, to))
  end = @sightings[past..].find_where(each => each.stands()).map(at => past + at + 1)
    else @sightings.size
  if first >= end { return [] }

  var kept =
    copy @turns[@turns.partition_point(at => at < first)..@turns.partition_point(at => at < end)]
  kept.push(first)
  during = Span { from: @sightings[first].scan.time, to: @sightings[end - 1].scan.time }
  for mark in within(marks, during) + [to] {
    (before, after) = (count_until(@sightings, mark - 1us), count_until(@sightings, mark))
    kept.extend([before - 1, before, after - 1, after].filter(at => first <= at < end))
  }

  kept.sort()
  kept.dedup()
  kept.map(at => @sightings[at])
}

// `times` are in order.
pub fn within(times: [Moment], span: Span) -> [Moment] {
  later = times[times.partition_point(time => time < span.from)..]
  later[..later.partition_point(time => time <= span.to)]
}

pub fn count_until(sightings: [Sighting], time: Moment) -> Size {
  sightings.partition_point(each => each.scan.time <= time)
}
