#!/usr/bin/env python3
"""Has workers open repairs in the built broker until they're refused. Others still have to be able
to publish, and every repair has to be able to end."""
from broker import broker_in, new_broker, signed_in
from samples import ELM, long_valve, name, plan, short_valve

VALVES = [short_valve(n) for n in range(200)]
LONG_VALVES = [long_valve(n) for n in range(200)]


def load_buildings(office, count, valves):
    office.request("LOAD elm", *ELM, "END")
    for number in range(count):
        office.request(f"LOAD {number}", *plan(1), *[f"VALVE {v} a b" for v in valves], "END")


def run_away(worker, requests):
    for request in requests:
        if (status := worker.try_request(request)) != "OK 0":
            break
    assert status == "ERR not-saved" and not request.startswith("BOOK"), (status, request[:20])
    return request


def one_runaway_stops_nobody_else():
    with broker_in("data", megabytes=256) as (_, office):
        load_buildings(office, 400, VALVES)
        ann = signed_in("ann")
        run_away(ann, (f"CLOSE {n // 100} r{n} {' '.join(VALVES)}" for n in range(40_000)))
        assert signed_in("bo").request("CLOSE elm leak top-floor") == ["TELL 2E cold off unknown"]
        assert len(ann.request("FINISH 0 r0")) == 99 * 200
        assert len(office.request("FINISH 0 r1")) == 98 * 200

    with broker_in("data", megabytes=256):
        assert len(signed_in("ann").request("FINISH 0 r2")) == 97 * 200


def repairs_keep_to_their_share_across_a_crash():
    """A 64th of 256 MB is enough for 103 repairs of 200 valves."""
    valves = [f"v{n}" for n in range(200)]
    wider_elm = ELM + [f"VALVE {valve} west east" for valve in valves]
    with broker_in("crashed", megabytes=256) as (_, office):
        ann = signed_in("ann")
        for building, count in [("oak", 100), ("fir", 3)]:
            office.request(f"LOAD {building}", *wider_elm, "END")
            for number in range(count):
                assert ann.request(f"CLOSE {building} r{number} {' '.join(valves)}") == []

    with broker_in("crashed", megabytes=256) as (_, office):
        one_more = f"CLOSE fir r3 {' '.join(valves)}"
        assert signed_in("ann").try_request(one_more) == "ERR not-saved"
        assert signed_in("bo").request(one_more) == []
        assert len(office.request("REPAIRS oak")) == 100
        assert len(office.request("REPAIRS fir")) == 4


def small_repair(job):
    return [f"CLOSE {job} {VALVES[0]}"]


def growing_repair(job):
    return [f"CLOSE {job} {' '.join(LONG_VALVES[at:at + 50])}" for at in range(0, 200, 50)]


def started_booking(job):
    times = "from=3000-01-01T00:00:00Z until=3000-01-02T00:00:00Z"
    return [f"BOOK {job} {' '.join(VALVES)} {times}", f"START {job}"]


def many_runaways_stop_nobody_else(way):
    runaways = [f"runaway{n}" for n in range(8)]
    with new_broker(megabytes=64, plumbers=runaways + ["bo"]) as (_, office):
        load_buildings(office, 100, VALVES + LONG_VALVES)
        jobs = (f"{n % 100} {name('r', n)}" for n in range(10_000))
        for runaway in map(signed_in, runaways):
            refused = run_away(runaway, (request for job in jobs for request in way(job)))

        assert signed_in("bo").request("CLOSE elm leak top-floor") == ["TELL 2E cold off unknown"]
        assert runaway.try_request(f"PREVIEW {refused}") == "ERR not-saved"
        for building in range(100):
            for repair in office.request(f"REPAIRS {building}"):
                office.request(f"FINISH {building} {repair.split()[1]}")
        assert runaway.request(refused) == []


def repairs_from_a_larger_broker_stop_nobody_else():
    """With 512 MB one worker can fill a building, which is far past her share of 64 MB."""
    with broker_in("larger", megabytes=512) as (_, office):
        load_buildings(office, 1, LONG_VALVES)
        ann = signed_in("ann")
        for number in range(100):
            for request in growing_repair(f"0 r{number}"):
                assert ann.request(request) == []

    with broker_in("larger", megabytes=64):
        ann = signed_in("ann")
        assert ann.try_request("CLOSE elm leak top-floor") == "ERR not-saved"
        assert signed_in("bo").request("CLOSE elm leak top-floor") == ["TELL 2E cold off unknown"]
        assert ann.request(request) == []  # A CLOSE that's sent again adds nothing.
        assert len(ann.request("FINISH 0 r0")) == 99 * 200


one_runaway_stops_nobody_else()
repairs_keep_to_their_share_across_a_crash()
repairs_from_a_larger_broker_stop_nobody_else()
for way in [growing_repair, started_booking, small_repair]:
    print(way.__name__, flush=True)
    many_runaways_stop_nobody_else(way)
