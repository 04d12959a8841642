#!/usr/bin/env python3
"""Asks TRACE, WHERE and MISSING after a backlog from several depots at once and a kill, and then of
crowded nests, a stopped clock, a very long ride and the largest trace that's allowed. It ends with a
clean stop."""
import itertools
import random
import time

from harness import DEPOTS, Client, Server, report, stamp

MAX_READS = 500_000


def linehaul(days):
    """The same bags, cage and truck run LHR to MAN every day, and parcel 0 of each bag is missed."""
    backlogs = {depot: [] for depot in DEPOTS}
    for day in range(days):
        at = lambda second: stamp(day * 86_400 + second)
        for bag in range(10):
            for n in range(20):
                pair = f"parcel:{day}-{bag}-{n} bag:{bag}"
                backlogs["LHR"].append(f"LOAD {at(n)} {pair}")
                if n > 0:
                    backlogs["MAN"].append(f"UNLOAD {at(9_000 + n)} {pair}")
            backlogs["LHR"].append(f"LOAD {at(100)} bag:{bag} cage:C")
            backlogs["MAN"].append(f"UNLOAD {at(8_100)} bag:{bag} cage:C")
        backlogs["LHR"].append(f"LOAD {at(200)} cage:C truck:T")
        backlogs["BHX"].append(f"SEEN {at(4_000)} truck:T")
        backlogs["MAN"].append(f"UNLOAD {at(8_000)} cage:C truck:T")
    for lines in backlogs.values():
        random.Random(1).shuffle(lines)
    return backlogs


def check_linehaul():
    tracer = Client("tracer", "ann")
    opening = f"{stamp(9_001)} MAN left bag:3 opened by {stamp(9_001)} MAN UNLOAD parcel:0-3-1 bag:3"
    assert tracer.ask("TRACE parcel:0-3-0") == [
        f"{stamp(0)} LHR seen LOAD parcel:0-3-0 bag:3",
        f"{stamp(4_000)} BHX assumed SEEN truck:T",
        f"{stamp(8_000)} MAN assumed UNLOAD cage:C truck:T",
        opening,
    ]
    assert tracer.ask("MISSING parcel:0-3-0") == [f"parcel:0-3-0 {opening}"]


def check_stopped_clock():
    """A depot whose clock has stopped fills a cage on a truck, and the truck too."""
    scans = [f"LOAD {stamp(0)} cage:Stopped truck:Stopped"]
    for n in range(50_000):
        scans.append(f"LOAD {stamp(9)} parcel:caged-{n} cage:Stopped")
        scans.append(f"LOAD {stamp(9)} parcel:loose-{n} truck:Stopped")
    report({"LHR": scans})
    assert len(Client("tracer", "ann").ask_briskly("TRACE cage:Stopped")) == 50_001


def check_crowded_nests():
    """Crowds each level of each nest with scans, at one moment or at several, and asks everything."""
    nests = [["bag", "cage"], ["bag", "truck"], ["cage", "truck"], ["bag", "cage", "truck"]]
    tracer = Client("tracer", "ann")
    for case, (kinds, moments) in enumerate(itertools.product(nests, [1, 2])):
        nest = [f"parcel:Nest{case}"] + [f"{kind}:Nest{case}" for kind in kinds]
        scans = [f"LOAD {stamp(9)} {nest[0]} {nest[1]}"]
        scans += [f"LOAD {stamp(0)} {inner} {outer}" for inner, outer in zip(nest[1:], nest[2:])]
        crowd = 24_000 if len(kinds) == 2 else 10_000  # Many more would be over MAX_READS.
        for n, label in itertools.product(range(crowd), nest[1:]):
            verb = "UNLOAD" if n % 3 == 0 else "LOAD"
            scans.append(f"{verb} {stamp(9 + n % moments)} parcel:{case}-{n} {label}")
        report({"LHR": scans})
        for verb, label in itertools.product(["TRACE", "WHERE", "MISSING"], nest):
            assert isinstance(tracer.ask_briskly(f"{verb} {label}"), list), f"{verb} {label}"


def check_long_ride():
    """A cage that's never scanned off its truck is followed until that's too much to read."""
    nest = [f"{kind}:Long" for kind in ["parcel", "bag", "cage", "truck"]]
    scans = [f"LOAD {stamp(0)} {inner} {outer}" for inner, outer in zip(nest, nest[1:])]
    sightings = [f"SEEN {stamp(10 + n)} truck:Long" for n in range(80_000)]
    report({"LHR": scans, "BHX": sightings[:60_000]})
    tracer = Client("tracer", "ann")
    assert tracer.ask("WHERE parcel:Long")[1:] == [f"in {label}" for label in nest[1:]]

    report({"BHX": sightings[60_000:]})
    assert tracer.ask("WHERE parcel:Long") == "too_many_scans"

    report({"BHX": [f"UNLOAD {stamp(20)} cage:Long truck:Long"]})
    assert tracer.ask("WHERE parcel:Long")[1:] == ["in bag:Long", "in cage:Long"]


def check_largest_trace():
    sightings = [f"SEEN {stamp(n)} truck:Old" for n in range(MAX_READS + 1)]
    report({"BHX": sightings[:-1]})
    tracer = Client("tracer", "ann")
    began = time.time()
    assert len(tracer.ask("TRACE truck:Old")) == MAX_READS
    print(f"the largest trace took {time.time() - began:.1f} s")

    report({"BHX": sightings[-1:]})
    assert tracer.ask("TRACE truck:Old") == "too_many_scans"
    assert len(tracer.ask(f"TRACE truck:Old {stamp(10)} {stamp(19)}")) == 10
    assert tracer.ask("WHERE truck:Old") == [f"{stamp(MAX_READS)} BHX seen SEEN truck:Old"]


with Server() as server:
    report(linehaul(days=100))
    check_linehaul()

    server.kill()
    server.start()
    check_linehaul()
    check_crowded_nests()
    check_stopped_clock()
    check_long_ride()
    check_largest_trace()

    server.stop()
