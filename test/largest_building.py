#!/usr/bin/env python3
"""Runs the largest building that the limits allow through the built broker, with real devices, and
kills it partway."""
from broker import Client, broker_in
from samples import (
    MAX_APARTMENTS, MAX_REPAIRS, MAX_VALVES_PER_JOB, largest_plan, name, spare_valves, year
)

DEVICES = 500
FEEDS = [name("feed", n) for n in range(2)]
PLAN = largest_plan(FEEDS)

with broker_in("data") as (_, office):
    assert len(office.timed("load", "LOAD big", *PLAN, "END")) == 2 * MAX_APARTMENTS
    for extra, quota in [
        ("COLD one-more", "points"),
        (f"PIPE {name('p', 2)} {name('p', 3)}", "links"),
        (f"APARTMENT one-more {name('p', 2)}", "apartments"),
    ]:
        refusal = office.try_request("LOAD big", *PLAN, extra, "END")
        assert refusal == f"ERR too-many {quota} line {len(PLAN) + 1}", refusal

    # These repairs hold valves that no apartment depends on. Their times come last, since each
    # repair that has one makes every later change slower.
    for repair in range(1, MAX_REPAIRS):
        valves = spare_valves(repair, MAX_VALVES_PER_JOB)
        for at in range(0, MAX_VALVES_PER_JOB, 50):
            assert office.request(f"CLOSE big r{repair} {' '.join(valves[at:at + 50])}") == []
    for repair in range(1, MAX_REPAIRS):
        assert office.request(f"EXPECT big r{repair} {year(repair)}") == []

    devices = [Client() for _ in range(DEVICES)]
    for n, device in enumerate(devices):
        assert len(device.request(f"SUBSCRIBE big {name('a', n)}")) == 2

    shutoff = f"CLOSE big r0 {' '.join(FEEDS)} until={year(0)}"
    preview = office.timed("preview", f"PREVIEW {shutoff}")
    assert office.timed("close", shutoff) == preview and len(preview) == 2 * MAX_APARTMENTS
    for n, device in enumerate(devices):
        for side in ["cold", "hot"]:
            assert device.line() == f"NOTICE big {name('a', n)} {side} off {year(0)}"

with broker_in("data") as (server, office):
    assert len(office.timed("repairs", "REPAIRS big")) == MAX_REPAIRS
    assert office.timed("load again", "LOAD big", *PLAN, "END") == []
    assert len(office.timed("finish", "FINISH big r0")) == 2 * MAX_APARTMENTS

    server.terminate()
    assert server.wait(10) == 0
