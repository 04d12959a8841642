#!/usr/bin/env python3
"""Withdraws a scan that was saved before there was VOID. The build that came just before VOID wrote
data-before-void.tar.gz, when it was sent these:

    08:00 LHR LOAD parcel:P bag:B
    08:10 LHR LOAD bag:B truck:T
    10:00 BHX SEEN truck:T
    10:30 BHX EMPTY truck:T
    12:00 MAN SEEN truck:T
"""
from harness import Client, Server, at

SHORT = f"SHORT BHX {at('00:00')} {at('23:00')}"
VOID = "VOID EMPTY 2026-05-04T11:30:00+01:00 truck:T"


def check_withdrawn(depot):
    assert depot.ask(SHORT) == []
    assert depot.ask("WHERE parcel:P") == [
        f"{at('12:00')} MAN assumed SEEN truck:T",
        "in bag:B",
        "in truck:T",
    ]


with Server("data-before-void.tar.gz") as server:
    depot = Client("depot", "BHX")
    left = f"{at('10:30')} BHX left truck:T emptied by {at('10:30')} BHX EMPTY truck:T"
    assert depot.ask(SHORT) == [f"bag:B {left} parcels 1"]
    depot.send([VOID])
    assert depot.read() == "OK voided"
    check_withdrawn(depot)

    server.kill()
    server.start()
    depot = Client("depot", "BHX")
    depot.send([VOID, f"EMPTY {at('10:30')} truck:T"])
    assert [depot.read(), depot.read()] == ["OK duplicate"] * 2
    check_withdrawn(depot)
