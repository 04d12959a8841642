#!/usr/bin/env python3
"""Times CONTENTS of a full truck, and SHORT over 50,000 scans, after the same truck, cages and bags
have made earlier trips. slow/lists.sh sets TRIPS to 100, which makes a store of two million scans.
MISSED names the kinds of scan that those trips went without, where `reloadings` means that the cages
stay on the truck. SETS is how many sets of bags and cages take turns. It then times both again, once
20,000 wrong scans of those containers have been sent and withdrawn."""
import os

from harness import Client, Server, is_lost, report, stamp

TRIPS = int(os.environ.get("TRIPS", "5"))
MISSED = os.environ.get("MISSED", "emptyings,unloadings").split(",")
SETS = int(os.environ.get("SETS", "1"))
PARCELS, BAGS, CAGES = 10_000, 300, 20


def at(trip, second):
    return stamp(trip * 86_400 + second)


def packing(trip):
    """What goes into what on that trip, and when. The bags change cages from trip to trip."""
    bag = lambda n: f"bag:{BAGS * (trip % SETS) + n}"
    cage = lambda n: f"cage:{CAGES * (trip % SETS) + n}"
    days_aboard = trip - trip % SETS if "reloadings" in MISSED else 0
    parcels = [(f"parcel:{trip}-{n}", bag(n * BAGS // PARCELS), n) for n in range(PARCELS)]
    bags = [(bag(n), cage((n + trip) % CAGES), 11_000 + n) for n in range(BAGS)]
    cages = [(cage(n), "truck:T", 12_000 + n - days_aboard * 86_400) for n in range(CAGES)]
    return parcels, bags, cages


def outward(trip):
    loads = [load for load in sum(packing(trip), []) if load[2] >= 0]
    return {
        "LHR": [f"LOAD {at(trip, second)} {item} {outer}" for item, outer, second in loads],
        "BHX": [f"SEEN {at(trip, 13_000 + n)} truck:T" for n in range(200)],
    }


def arrival(trip):
    """One parcel in a hundred doesn't come out at MAN, and then the truck drives back."""
    parcels, bags, cages = packing(trip)
    scans = [f"SEEN {at(trip, 20_000)} truck:T"]
    if "unloadings" not in MISSED:
        for second, level in [(21_000, cages), (22_000, bags)]:
            scans += [f"UNLOAD {at(trip, second)} {item} {outer}" for item, outer, _ in level]
    for item, bag, n in parcels:
        if not is_lost(n):
            scans.append(f"UNLOAD {at(trip, 30_000 + n)} {item} {bag}")
    if "emptyings" not in MISSED:
        emptied = ["truck:T"] + [item for item, _, _ in cages + bags]
        scans += [f"EMPTY {at(trip, 50_000)} {container}" for container in emptied]
    return {"MAN": scans, "LHR": [f"SEEN {at(trip, 80_000)} truck:T"]}


def manifest(trip):
    """The other sets' bags and cages are still aboard, if nothing ever scans them off."""
    inside = {}
    are_kept = "unloadings" in MISSED and "emptyings" in MISSED
    for day in range(max(trip - SETS + 1, 0) if are_kept else trip, trip + 1):
        parcels, bags, cages = packing(day)
        for item, outer, second in (parcels if day == trip else []) + bags + cages:
            inside.setdefault(outer, []).append((item, at(day, second)))

    def lines(container):
        for item, time in sorted(inside.get(container, [])):
            yield f"{item} in {container} since {time} LHR"
            yield from lines(item)

    return list(lines("truck:T"))


def shortages(trip):
    """Each lost parcel's line, whose evidence is the first parcel to come out of its bag."""
    parcels, _, _ = packing(trip)
    openings = {}
    for item, bag, n in parcels:
        if not is_lost(n):
            openings.setdefault(bag, (at(trip, 30_000 + n), item))
    for item, bag, n in parcels:
        if is_lost(n):
            time, first = openings[bag]
            yield f"{item} {time} MAN left {bag} opened by {time} MAN UNLOAD {first} {bag}"


def mistakes(trip):
    """Refills every bag, unloads every cage and empties the truck, and sights it 3,000 times."""
    _, bags, cages = packing(trip)
    scans = [f"LOAD {at(trip, 13_500)} parcel:wrong-{n} {bag[0]}" for n, bag in enumerate(bags)]
    scans += [f"UNLOAD {at(trip, 13_600)} {cage} truck:T" for cage, _, _ in cages]
    scans.append(f"EMPTY {at(trip, 13_700)} truck:T")
    return scans + [f"SEEN {at(trip, 14_000 + n)} truck:T" for n in range(3_000)]


def check_lists():
    tracer = Client("tracer", "ann")
    assert tracer.ask_briskly("CONTENTS truck:T") == manifest(TRIPS)
    assert tracer.ask_briskly(f"CONTENTS truck:T {at(TRIPS - 2, 14_000)}") == manifest(TRIPS - 2)

    span = f"{at(TRIPS - 5, 0)} {at(TRIPS, 80_000)}"
    lost = [line for trip in range(TRIPS - 5, TRIPS) for line in shortages(trip)]
    assert len(lost) == 500 and tracer.ask_briskly(f"SHORT MAN {span}") == lost
    assert tracer.ask_briskly(f"SHORT LHR {span}") == []


with Server():
    for trip in range(TRIPS):
        report(outward(trip))
        report(arrival(trip))
    report(outward(TRIPS))
    check_lists()

    wrong = [line for trip in range(TRIPS - 5, TRIPS + 1) for line in mistakes(trip)]
    report({"BHX": wrong})
    report({"BHX": [f"VOID {line}" for line in wrong]}, receipt="voided")
    check_lists()
