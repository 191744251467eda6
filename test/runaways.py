#!/usr/bin/env python3
"""Has workers open repairs in the built broker until they're refused. Others still have to be able
to publish, and every repair has to be able to end."""
from broker import ELM, broker_in, plan, signed_in

VALVES = [f"v{n}".ljust(18, "_") for n in range(200)]


def load_buildings(office, count, valves):
    office.request("LOAD elm", *ELM, "END")
    for number in range(count):
        office.request(f"LOAD {number}", *plan(1), *[f"VALVE {v} a b" for v in valves], "END")


def run_away(worker, requests):
    for request in requests:
        if (status := worker.try_request(request)) != "OK 0":
            break
    assert status == "ERR not-saved", status


def one_runaway_stops_nobody_else():
    with broker_in("data", megabytes=256) as (_, office):
        load_buildings(office, 400, VALVES)
        ann = signed_in("ann")
        run_away(ann, (f"CLOSE {n // 100} r{n} {' '.join(VALVES)}" for n in range(40_000)))
        assert signed_in("bo").request("CLOSE elm leak top-floor") == ["TELL 2E cold off unknown"]
        assert len(ann.request("FINISH 0 r0")) == 99 * 200
        assert len(office.request("FINISH 0 r1")) == 98 * 200

    with broker_in("data", megabytes=256):
        assert len(signed_in("ann").request("FINISH 0 r2")) == 97 * 200


one_runaway_stops_nobody_else()
