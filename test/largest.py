#!/usr/bin/env python3
"""Runs the largest building that the limits allow through the built broker, with real devices, and
kills it partway."""
from broker import Client, name, sign_in, start

POINTS, APARTMENTS, REPAIRS, VALVES_PER_REPAIR, DEVICES = 20_000, 5_000, 100, 200, 500


def until(repair):
    return f"{3000 + repair}-01-01T00:00:00Z"


def largest_plan():
    """Valve n alone feeds point n, apart from valve 0, which is ahead of all the others.
    Apartment n is on point n + 2, and everyone's hot water is on the last point."""
    hot = name("p", POINTS - 1)
    plan = [f"COLD {name('p', n)}" for n in range(POINTS - 1)]
    plan += [f"HOT {hot}", f"MAIN {name('p', 0)}", f"HEATER boiler {name('p', 1)} {hot}"]
    plan += [f"VALVE {name('v', n)} {name('p', 0)} {name('p', 1)}" for n in range(2)]
    plan += [f"VALVE {name('v', n)} {name('p', 1)} {name('p', n)}" for n in range(2, POINTS - 1)]
    plan += [f"APARTMENT {name('a', n)} {name('p', n + 2)} {hot}" for n in range(APARTMENTS)]
    return plan


server = start()
try:
    office, plan = sign_in(server), largest_plan()
    assert len(office.timed("load", "LOAD big", *plan, "END")) == 2 * APARTMENTS
    for extra, quota in [
        ("COLD one-more", "points"),
        (f"PIPE {name('p', 2)} {name('p', 3)}", "links"),
        (f"APARTMENT one-more {name('p', 2)}", "apartments"),
    ]:
        refusal = office.try_request("LOAD big", *plan, extra, "END")
        assert refusal == f"ERR too-many {quota} line {len(plan) + 1}", refusal

    # These repairs hold valves that no apartment depends on. Their times come last, since each
    # repair that has one makes every later change slower.
    for repair in range(1, REPAIRS):
        first = APARTMENTS + 2 + repair * 140
        valves = [name("v", n) for n in range(first, first + VALVES_PER_REPAIR)]
        for at in range(0, VALVES_PER_REPAIR, 50):
            assert office.request(f"CLOSE big r{repair} {' '.join(valves[at:at + 50])}") == []
    for repair in range(1, REPAIRS):
        assert office.request(f"EXPECT big r{repair} {until(repair)}") == []

    devices = [Client() for _ in range(DEVICES)]
    for n, device in enumerate(devices):
        assert len(device.request(f"SUBSCRIBE big {name('a', n)}")) == 2

    shutoff = f"CLOSE big r0 {name('v', 0)} {name('v', 1)} until={until(0)}"
    preview = office.timed("preview", f"PREVIEW {shutoff}")
    assert office.timed("close", shutoff) == preview and len(preview) == 2 * APARTMENTS
    for n, device in enumerate(devices):
        for side in ["cold", "hot"]:
            assert device.line() == f"NOTICE big {name('a', n)} {side} off {until(0)}"

    server.kill()
    server.wait()
    server = start()
    office = sign_in(server)
    assert len(office.timed("repairs", "REPAIRS big")) == REPAIRS
    assert office.timed("load again", "LOAD big", *plan, "END") == []
    assert len(office.timed("finish", "FINISH big r0")) == 2 * APARTMENTS

    server.terminate()
    assert server.wait(10) == 0
finally:
    server.kill()
