#!/usr/bin/env python3
"""Runs the most bookings and repairs that the limits allow, all at different times, through the
built broker, in a building of the largest size, and kills it partway."""
from broker import Client, broker_in
from samples import (
    MAX_APARTMENTS, MAX_BOOKINGS, MAX_REPAIRS, MAX_VALVES_PER_JOB, largest_plan, name, short_valve,
    spare_valves, year,
)

FEEDS = [short_valve(f"-feed{n}") for n in range(2)]
PLAN = largest_plan(FEEDS, short_valve)


def valves(job, feeds):
    """The most that a job may have, beginning with these."""
    return " ".join(feeds + spare_valves(job, MAX_VALVES_PER_JOB - len(feeds), short_valve))


def booking(n):
    """Only the first four cut the building off, since a trace is slower if water gets through."""
    feeds = FEEDS if n < 4 else FEEDS[:1]
    return f"BOOK big b{n} {valves(n, feeds)} from={year(2 * n)} until={year(2 * n + 1)}"


def planned(*bookings):
    return "planned " + " ".join(f"{year(2 * n)}/{year(2 * n + 1)}" for n in bookings)


def everyone(*news):
    taps = [f"{name('a', n)} {side}" for n in range(MAX_APARTMENTS) for side in ["cold", "hot"]]
    return [f"TELL {tap} {item}" for tap in taps for item in news]


with broker_in("data") as (_, office):
    office.request("LOAD big", *PLAN, "END")
    for n in range(1, MAX_REPAIRS):
        assert office.request(f"CLOSE big r{n} {valves(n, [])} until={year(100 + n)}") == []
    for n in reversed(range(1, MAX_BOOKINGS)):
        office.request(booking(n))
    assert office.timed("preview", f"PREVIEW {booking(0)}") == everyone(planned(0, 1, 2))
    assert office.timed("book", booking(0)) == everyone(planned(0, 1, 2))

with broker_in("data") as (_, office):
    device = Client()
    assert len(office.timed("bookings", "BOOKINGS big")) == MAX_BOOKINGS
    assert device.request(f"SUBSCRIBE big {name('a', 0)}")[1].endswith(planned(0, 1, 2))
    assert office.timed("load again", "LOAD big", *PLAN, "END") == []
    assert office.timed("start", "START big b0") == everyone(f"off {year(1)}", planned(1, 2, 3))

    # This is the slowest kind of change, as the bookings are also traced alone.
    assert office.timed("no end", "EXPECT big b0 unknown") == everyone("still-off unknown")
    assert office.timed("cancel", "CANCEL big b1") == everyone(planned(2, 3))

    office.request("FINISH big b0")
    shutoff = f"CLOSE big b2 {valves(2, FEEDS)}"
    for request in [f"PREVIEW {shutoff}", shutoff]:
        assert office.timed(request[:7], request) == everyone(f"off {year(5)}", planned(3))
