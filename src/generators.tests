// Makes up scans for agreement.tests. They're arbitrary, and often tie or contradict each other.
import random
import ./scans { Container, Event, Label, Name, Pair, Scan }

pub const minutes = 24
pub const depots: List<Name> = ["A", "B", "C"]

const parcel = Label { kind: :parcel, name: "1" }
const neighbor = Label { kind: :parcel, name: "2" }
const bag = Label { kind: :bag, name: "1" }
const other_bag = Label { kind: :bag, name: "2" }
const cage = Label { kind: :cage, name: "1" }
const truck = Label { kind: :truck, name: "1" }
const other_truck = Label { kind: :truck, name: "2" }
pub const labels: List<Label> = [parcel, neighbor, bag, other_bag, cage, truck, other_truck]

pub fn minute(n: Int) -> Moment { Moment.from_seconds(60 * n) }

// Most scans are where the last one was, or hardly any would agree.
pub fn anything(edit rng: random.Rng) -> List<Scan> {
  route = List.filled_by(minutes / 4, _ => rng.below(depots.size))
  List.filled_by(rng.between(1, 40), _ => {
    at = rng.below(minutes)
    depot = depots[if rng.chance(0.8) { route[at / 4] } else { rng.below(depots.size) }]
    Scan { time: minute(at), depot, event: random_event(edit rng) }
  })
}

fn random_event(edit rng: random.Rng) -> Event {
  item = labels[rng.below(labels.size)]
  container = labels[rng.below(labels.size)]
  if not item.fits_in(container) { return :seen(item) }
  match rng.below(8) {
    0 => :empty(Container(container))
    1 | 2 => :unload(Pair { item, container })
    else => :load(Pair { item, container })
  }
}

// Crowds the scans into three moments, so that the order of ties decides most answers.
pub fn ties(edit rng: random.Rng) -> List<Scan> {
  anything(edit rng).map(scan => Scan { ..scan, time: minute(rng.below(3)) })
}

// Follows one bag, which is mostly scanned at one depot while its containers are seen anywhere.
// Among all the labels, a bag's movement is hardly ever retracted while it's being filled.
pub fn one_bag(edit rng: random.Rng) -> List<Scan> {
  packing: List<Event> = [
    :load(Pair { item: bag, container: if rng.chance(0.5) { cage } else { truck } }),
    :load(Pair { item: cage, container: truck }),
    :seen(truck),
    :load(Pair { item: parcel, container: bag }),
  ]
  List.filled_by(minutes / 2, at => {
    event: Event = packing.get(at) else match rng.below(6) {
      0 => :seen(truck)
      1 => :seen(cage)
      2 => :load(Pair { item: neighbor, container: bag })
      3 => :unload(Pair { item: neighbor, container: bag })
      else => random_event(edit rng)
    }

    strays = rng.chance(if event.labels().last() == bag { 0.1 } else { 0.7 })
    depot = depots[if strays { rng.below(depots.size) } else { 0 }]
    Scan { time: minute(at + rng.below(2)), depot, event }
  })
}

// Sends one bag out again and again from a depot that mostly fills it, while its containers are
// seen and emptied anywhere.
pub fn round_trips(edit rng: random.Rng) -> List<Scan> {
  List.filled_by(minutes, at => {
    container = if rng.chance(0.3) { cage } else { truck }
    event: Event = match if rng.chance(0.15) { 4 } else { at % 4 } {
      0 => :load(Pair { item: [parcel, neighbor][rng.below(2)], container: bag })
      1 => :load(Pair { item: bag, container })
      2 => :seen(container)
      3 => :empty(Container(container))
      else => random_event(edit rng)
    }

    is_away = at % 4 >= 2 or rng.chance(0.15)
    depot = depots[if is_away { rng.below(depots.size) } else { 0 }]
    Scan { time: minute(at + if rng.chance(0.2) { 1 } else { 0 }), depot, event }
  })
}

// Packs one nest, and then scans its levels again and again as it travels. The server reads a ride
// of many legs in pieces, and among all the labels a ride hardly ever has more than two.
pub fn one_ride(edit rng: random.Rng) -> List<Scan> {
  nest = [parcel, bag, cage, truck]
  var depot = depots[0]
  List.filled_by(minutes, at => {
    if at < 3 {
      pair = Pair { item: nest[at], container: nest[at + 1] }
      return Scan { time: minute(rng.below(2)), depot, event: :load(pair) }
    }

    drives = rng.chance(0.25)
    if drives { depot = depots[rng.below(depots.size)] }
    event: Event = match rng.below(12) {
      0 => random_event(edit rng)
      1 => :empty(Container(nest[rng.between(1, 3)]))
      else => :seen(nest[if drives { 3 } else { rng.between(1, 3) }])
    }

    Scan { time: minute(at - rng.below(3)), depot, event }
  })
}

// Unloads each level of such a ride in its second half or afterward, and misses more of the truck's
// scans. Some of the unloadings are from the wrong container, or come after a second loading.
pub fn vouched_ride(edit rng: random.Rng) -> List<Scan> {
  var scans = one_ride(edit rng)
  scans.retain(scan => scan.event != :seen(truck) or rng.chance(0.6))
  for (item, container) in [(parcel, bag), (bag, cage), (cage, truck)] {
    time = minute(rng.between(minutes / 2, minutes + 4))
    depot = depots[rng.below(depots.size)]
    pair = Pair { item, container: if rng.chance(0.1) { other_truck } else { container } }
    scans.push(Scan { time, depot, event: :unload(pair) })
    if rng.chance(0.2) {
      scans.push(Scan { time: time - 1m * rng.below(2), depot, event: :load(pair) })
    }
  }

  scans
}

// Moves a few items from container to container, and often scans one off its last container some
// minutes afterward, once or more.
pub fn transfers(edit rng: random.Rng) -> List<Scan> {
  var scans = List<Scan>(), depot = depots[0]
  for at in 0..minutes {
    if rng.chance(0.1) { depot = depots[rng.below(depots.size)] }
    item = [parcel, bag, cage][rng.below(3)]
    larger = labels.filter(label => item.fits_in(label))
    pair = Pair { item, container: larger[rng.below(larger.size)] }
    if rng.chance(0.5) {
      scans.push(Scan { time: minute(at), depot, event: random_event(edit rng) })
      continue
    }

    last = scans.last_where(scan => scan.event is :load(each) and each.item == item)
    scans.push(Scan { time: minute(at), depot, event: :load(pair) })
    some(:load(left)) = last?.event else continue
    for _ in 0..rng.below(3) {
      time = minute(at + [0, 1, 1, 2, 3, 10, 11][rng.below(7)])
      scans.push(Scan { time, depot, event: :unload(left) })
    }
  }

  scans
}

// Sights two loose parcels along a route that often doubles back, and then empties a container.
pub fn sorting(edit rng: random.Rng) -> List<Scan> {
  packing: List<Event> = [
    :load(Pair { item: parcel, container: cage }),
    :load(Pair { item: neighbor, container: if rng.chance(0.5) { cage } else { truck } }),
    :load(Pair { item: cage, container: truck }),
  ]
  count = rng.between(6, 12)
  var depot = depots[0]
  List.filled_by(count, at => {
    if at < 3 { return Scan { time: minute(0), depot, event: packing[at] } }
    if at == count - 1 {
      emptied = Container(if rng.chance(0.5) { cage } else { truck })
      return Scan { time: minute(at - rng.below(2)), depot: depots[1], event: :empty(emptied) }
    }

    sighted = [parcel, neighbor, cage, truck, truck][rng.below(5)]
    if sighted == truck { depot = depots[rng.between(1, 2)] }
    Scan { time: minute(at - rng.below(2)), depot, event: :seen(sighted) }
  })
}

// Fills, ships and opens three bags again and again, each time with new parcels. A container has
// hardly any items among so few labels as the others use, and the lists follow them together.
pub fn reused_bags(edit rng: random.Rng) -> List<Scan> {
  containers = [bag, other_bag, cage, truck, other_truck, Label { kind: :bag, name: "3" }]
  var scans = List<Scan>(), packed = List<Pair>(), depot = depots[0]
  for at in 0..4 * minutes {
    if rng.chance(0.12) { depot = depots[rng.below(depots.size)] }
    (inner, outer) =
      (containers[rng.below(containers.size)], containers[rng.below(containers.size)])
    earlier = rng.choice(packed.last_items(12))
    event: Event = match (rng.below(12), earlier) {
      (0, _) => :empty(Container(outer))
      (1, _) => :seen(outer)
      (2, some(pair)) => :seen(pair.item)
      (3 | 4, some(pair)) => :unload(pair)
      (5, some(pair)) if pair.item.fits_in(outer) => :load(Pair { ..pair, container: outer })
      _ if inner.fits_in(outer) => :load(Pair { item: inner, container: outer })
      else => :load(Pair { item: Label { kind: :parcel, name: Name("{at}") }, container: inner })
    }

    if event is :load(pair) { packed.push(pair) }
    scans.push(Scan { time: minute(at / 4), depot, event })
  }

  scans
}

// Spreads the scans over some hours on both sides of 1970, and sights the cage and the trucks many
// times at each of their stops. The lists leave most of those out, and read them an hour at a time.
pub fn crowded(edit rng: random.Rng, scans: [Scan]) -> List<Scan> {
  spread = scans.map(scan => Scan { ..scan, time: minute(scan.time.seconds() / 10 - 60) })
  var crowd = List<Scan>()
  for container in [cage, truck, other_truck] {
    if rng.chance(if container.kind is :cage { 0.6 } else { 0.1 }) { continue }
    var depot = depots[0]
    for at in -30..3 * minutes - 30 {
      if rng.chance(0.08) { depot = depots[rng.below(depots.size)] }
      if rng.chance(0.7) {
        crowd.push(Scan { time: minute(2 * at), depot, event: :seen(container) })
      }
    }
  }

  spread + crowd
}
