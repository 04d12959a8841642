// What a depot reports: which label it scanned, when, and what it was doing with it.
import server/store

const max_name_size = 64
const name_bytes = ascii_set_where(c => c is 'a'..='z' | 'A'..='Z' | '0'..='9' | '-' | '_' | '.')

// The name of a depot, or the part of a label after its kind.
pub type Name = Text where 1 <= it.size <= max_name_size and it.bytes.all(c => name_bytes.has(c))

pub table Kind | size: Int {
  parcel       | 0
  bag          | 1
  cage         | 2
  truck        | 3
}

pub data Label { kind: Kind, name: Name }

pub Label is Shown {
  fn text(self) -> Text { "{@kind.name}:{@name}" }
}

// A thing only goes into a larger kind of thing. That rules out a loop of containers one scan at a
// time, so it doesn't matter which scans are still on their way.
pub fn Label.fits_in(self, container: Label) -> Bool { @kind.size < container.kind.size }

pub data Pair { item: Label, container: Label } where item.fits_in(container)

pub type Container = Label where it.kind is not :parcel

pub type Event = load(Pair) | unload(Pair) | empty(Container) | seen(Label)

pub Event is Shown {
  fn text(self) -> Text {
    match self {
      :load(pair) => "LOAD {pair.item} {pair.container}"
      :unload(pair) => "UNLOAD {pair.item} {pair.container}"
      :empty(container) => "EMPTY {container}"
      :seen(label) => "SEEN {label}"
    }
  }
}

// The labels that were physically scanned.
pub fn Event.labels(self) -> List<Label> {
  match self {
    :load(pair) | :unload(pair) => [pair.item, pair.container]
    :empty(container) => [container]
    :seen(label) => [label]
  }
}

// Whether this loads the item into something, or unloads it from something.
pub fn Event.loads_or_unloads(self, item: Label) -> Bool {
  self is :load(pair) | :unload(pair) and pair.item == item
}

pub fn Event.unloads(self, item: Label, container: Label) -> Bool {
  self is :unload(pair) and pair.item == item and pair.container == container
}

pub fn Event.empties(self, container: Label) -> Bool {
  self is :empty(emptied) and emptied == container
}

// Whether this loads the item anew or unloads it from the container, either of which takes it out.
// An UNLOAD from another container may not, as moves.stet explains.
pub fn Event.ends_ride(self, item: Label, container: Label) -> Bool {
  @container_for(item) is not none or @unloads(item, container)
}

// What this loads the item into, if anything.
pub fn Event.container_for(self, item: Label) -> Label? {
  if self is :load(pair) and pair.item == item { pair.container } else { none }
}

// The container that this empties, or the bag that it opens or refills if that's sealed.
pub fn Event.could_end_trip_of(self) -> Label? {
  match self {
    :empty(container) => container
    :load(pair) | :unload(pair) if pair.container.kind is :bag => pair.container
    else => none
  }
}

// Orders one label's scans that have the same time, as the work would be done: unpacking from the
// outside in, and then packing from the inside out.
pub fn Event.tie_rank(self) -> Int {
  match self {
    :unload(pair) => -2 - pair.item.kind.size
    :empty(_) => -1
    :seen(_) => 0
    :load(pair) => 1 + pair.item.kind.size
  }
}

// `time` is when the scanner read the label, and not when the server heard of it.
pub data Scan { time: Moment, depot: Name, event: Event }

// What a depot asks for: that one of its scans be recorded, or that it be withdrawn.
pub type Action = record | withdraw
pub data Report { action: Action, scan: Scan }

// A stretch of time, including both ends.
pub data Span { from: Moment, to: Moment }

pub fn Span.has(self, time: Moment) -> Bool { @from <= time <= @to }

// These are just outside the years 0 to 9999, which are all that the protocol can name.
pub const all_time = Span {
  from: Moment.from_seconds(-62_200_000_000),
  to: Moment.from_seconds(253_500_000_000),
}

pub Label is store.Row
pub Event is store.Row
