#!/usr/bin/env python3
"""Starts the server on data that was saved before there was an index by depot. The build that
came just before CONTENTS and SHORT wrote data-before-lists.tar.gz, when it was sent SCANS."""
from harness import Client, Server, at

SCANS = {
    "LHR": [
        f"LOAD {at('08:00')} parcel:P bag:B",
        f"LOAD {at('08:01')} parcel:Q bag:B",
        f"LOAD {at('08:10')} bag:B cage:C",
        f"LOAD {at('08:15')} parcel:R cage:C",
        f"LOAD {at('08:20')} cage:C truck:T",
        f"LOAD {at('08:25')} parcel:A truck:T",
    ],
    "BHX": [f"SEEN {at('10:00')} truck:T", f"EMPTY {at('10:30')} truck:T"],
}


def check_lists():
    tracer = Client("tracer", "ann")
    assert tracer.ask("CONTENTS truck:T") == []
    assert tracer.ask("CONTENTS cage:C") == [
        f"bag:B in cage:C since {at('08:10')} LHR",
        f"parcel:P in bag:B since {at('08:00')} LHR",
        f"parcel:Q in bag:B since {at('08:01')} LHR",
        f"parcel:R in cage:C since {at('08:15')} LHR",
    ]

    day = f"{at('00:00')} {at('23:00')}"
    left = f"{at('10:30')} BHX left truck:T emptied by {at('10:30')} BHX EMPTY truck:T"
    assert tracer.ask(f"SHORT BHX {day}") == [f"cage:C {left} parcels 3", f"parcel:A {left}"]
    assert tracer.ask(f"SHORT LHR {day}") == []
    assert tracer.ask(f"SHORT MAN {day}") == "never_scanned"


with Server("data-before-lists.tar.gz") as server:
    check_lists()

    server.stop()
    server.start()
    check_lists()

    for depot, lines in SCANS.items():
        client = Client("depot", depot)
        client.send(lines)
        assert [client.read() for _ in lines] == ["OK duplicate"] * len(lines)
    check_lists()
