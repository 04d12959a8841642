// Keeps what a list has read of each truck, since it needs the same sightings for every bag. A
// truck is in nothing, so its own scans are all its sightings.
import ./legs { Sighting }
import ./reads { Reader }
import ./scans { Label, Span }
import ./timelines { Timeline }

// A truck's scans in one hour of the clock, and the time of its first scan after that.
data Hour { timeline: Timeline, next: Moment? }

// `hours` goes by a truck and an hour's start.
pub type TruckLogs { hours: Map<(Label, Moment), Hour> }

pub fn TruckLogs.new() -> TruckLogs { TruckLogs { hours: Map() } }

// Joins the outlines of the truck's hours, from the span's start until one reaches an EMPTY or goes
// past the span's end. `marks` are as for `Timeline.outline`.
pub fn TruckLogs.outline(
  edit self,
  edit reader: Reader,
  truck: Label,
  span: Span,
  marks: [Moment],
) -> List<Sighting> {
  claim if succeeds { legs.is_in_order(result) }

  var found = List<Sighting>(), next: Moment? = span.from
  while next is some(time) {
    key = (truck, Moment.from_seconds(time.micros().floor_div(1h.micros()) * 1h.seconds()))
    if not @hours.has(key) { @hours[key] = read_hour(edit reader, truck, key.1) }
    hour = @hours.get(key) else panic("it was just read")
    outline = hour.timeline.outline(span, marks)
    is_over = hour.timeline.emptied_after(span.from) is not none
      or (outline.last() is some(last) and last.scan.time > span.to)
    next = if is_over { none } else { hour.next }
    if found.last() is some(last)
        and outline.first() is some(first)
        and last.scan.time > first.scan.time {
      panic("the store is out of order")
    }

    // Looking up an hour takes time, even one that was read before or that adds no sightings.
    reader.count_reads(1)
    reader.count_passes(outline.size)
    found.append(outline)
  }

  found
}

fn read_hour(edit reader: Reader, truck: Label, from: Moment) -> Hour {
  span = Span { from, to: from + 1h - 1us }
  scans = reader.direct_scans(truck, span, enough: none)
  count = scans.partition_point(scan => scan.time <= span.to)
  timeline = Timeline(truck, scans[..count].map(scan => Sighting { scan }))
  Hour { timeline, next: scans.get(count)?.time }
}
