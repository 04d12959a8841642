#!/usr/bin/env python3
"""Times both lists on a first day's ordinary loads, where a truck has thousands of scans of its own
while it carries thousands of things. Each load has a day and labels of its own."""
from harness import Client, Server, is_lost, report, stamp

HOUR, DAY = 3_600, 86_400


def step(verb, start, pairs):
    return [f"{verb} {stamp(start + n)} {item} {outer}" for n, (item, outer) in enumerate(pairs)]


def bagged(name, parcels, per_bag):
    return [(f"parcel:{name}-{n}", f"bag:{name}-{n // per_bag}") for n in range(parcels)]


def aboard(name, bags=0, loose=0):
    items = [f"bag:{name}-{n}" for n in range(bags)]
    items += [f"parcel:{name}-loose-{n}" for n in range(loose)]
    return [(item, f"truck:{name}") for item in items]


def check_manifest(query, pairs):
    lines = Client("tracer", "ann").ask_briskly(query)
    assert sorted(tuple(line.split()[0:3:2]) for line in lines) == sorted(pairs), lines[:20]


def check_shortages(day, lost, reason):
    lines = Client("tracer", "ann").ask_briskly(f"SHORT MAN {stamp(day)} {stamp(day + 23 * HOUR)}")
    assert sorted(tuple(line.split()[0:6:5]) for line in lines) == [
        (item, reason) for item in sorted(lost)
    ], lines[:20]


def check_bags_and_loose_parcels(day):
    parcels, bags, loose = bagged("A", 6_000, 20), aboard("A", bags=300), aboard("A", loose=3_000)
    scans = step("LOAD", day, parcels) + step("LOAD", day + 2 * HOUR, bags)
    report({"LHR": scans + step("LOAD", day + 3 * HOUR, loose)})
    check_manifest("CONTENTS truck:A", parcels + bags + loose)


def check_last_in_first_out(day):
    parcels, bags, arrival = bagged("B", 10_000, 10), aboard("B", bags=1_000), day + 10 * HOUR
    report({
        "LHR": step("LOAD", day, parcels) + step("LOAD", day + 3 * HOUR, bags),
        "BHX": [f"SEEN {stamp(arrival)} truck:B"] + step("UNLOAD", arrival + 60, bags[::-1]),
    })
    check_manifest(f"CONTENTS truck:B {stamp(arrival)}", parcels + bags)


def check_three_trucks(day):
    lost = []
    for name in ["C", "D", "E"]:
        parcels, freight = bagged(name, 9_900, 33), aboard(name, bags=300, loose=3_000)
        openings = step("UNLOAD", day + 15 * HOUR, parcels)
        report({
            "LHR": step("LOAD", day, parcels) + step("LOAD", day + 3 * HOUR, freight),
            "MAN": step("UNLOAD", day + 10 * HOUR, freight[::-1])
            + [scan for n, scan in enumerate(openings) if not is_lost(n)],
        })
        lost += [item for n, (item, _) in enumerate(parcels) if is_lost(n)]
    assert len(lost) == 297
    check_shortages(day, lost, "opened")


def check_sorter(day):
    backlogs, lost = {"LHR": [], "MAN": []}, []
    for truck in range(50):
        loose, start = aboard(f"F{truck}", loose=1_000), day + 600 * truck
        backlogs["LHR"] += step("LOAD", start, loose)
        backlogs["MAN"].append(f"SEEN {stamp(start + 36_000)} truck:F{truck}")
        for n, (item, _) in enumerate(loose):
            if is_lost(n):
                lost.append(item)
            else:
                backlogs["MAN"].append(f"SEEN {stamp(start + 36_001 + n)} {item}")
        backlogs["MAN"].append(f"EMPTY {stamp(start + 37_200)} truck:F{truck}")
    report(backlogs)
    assert len(lost) == 500
    check_shortages(day, lost, "emptied")


def check_many_sightings(day):
    """A full truck may be sighted again and again, but not at too many stops."""
    parcels = bagged("G", 10_200, 34)
    bags = [(f"bag:G-{n}", f"cage:G-{n % 20}") for n in range(300)]
    load = parcels + bags + [(f"cage:G-{n}", "truck:G") for n in range(20)]
    sightings = [f"SEEN {stamp(day + 3 * HOUR + 30 * n)} truck:G" for n in range(22_400)]
    report({"LHR": step("LOAD", day, load), "BHX": sightings[:20_000]})
    check_manifest("CONTENTS truck:G", load)

    report({"MAN": sightings[20_000::2], "BHX": sightings[20_001::2]})
    assert Client("tracer", "ann").ask("CONTENTS truck:G") == "too_many_scans"


with Server():
    check_bags_and_loose_parcels(0)
    check_last_in_first_out(DAY)
    check_three_trucks(2 * DAY)
    check_sorter(3 * DAY)
    check_many_sightings(4 * DAY)
