#!/usr/bin/env python3
"""Runs the most bookings and repairs that the limits allow, all at different times, through the
built broker, in a building of the largest size, and kills it partway."""
from broker import Client, name, sign_in, start

POINTS, APARTMENTS, REPAIRS, BOOKINGS, VALVES_EACH = 20_000, 5_000, 100, 50, 200


def year(n):
    return f"{3000 + n}-01-01T00:00:00Z"


def valve(n):
    """200 of these only just fit in a line."""
    return f"v{n}".ljust(18, "_")


def plan():
    """Valves 0 and 1 together feed everything, and any other valve n feeds only point n."""
    hot = f"p{POINTS - 1}"
    lines = [f"COLD p{n}" for n in range(POINTS - 1)]
    lines += [f"HOT {hot}", "MAIN p0", f"HEATER boiler p1 {hot}"]
    lines += [f"VALVE {valve(n)} p0 p1" for n in range(2)]
    lines += [f"VALVE {valve(n)} p1 p{n}" for n in range(2, POINTS - 1)]
    return lines + [f"APARTMENT {name('a', n)} p{n + 2} {hot}" for n in range(APARTMENTS)]


def spare_valves(job, count):
    """No apartment depends on these."""
    first = APARTMENTS + 2 + job * 140
    return " ".join(valve(n) for n in range(first, first + count))


def booking(n):
    """Only the first four cut the building off, since a trace is slower if water gets through."""
    cut = f"{valve(0)} {valve(1 if n < 4 else 0)}"
    valves = f"{cut} {spare_valves(n, VALVES_EACH - 2)}"
    return f"BOOK big b{n} {valves} from={year(2 * n)} until={year(2 * n + 1)}"


def planned(*bookings):
    return "planned " + " ".join(f"{year(2 * n)}/{year(2 * n + 1)}" for n in bookings)


def everyone(*news):
    taps = [f"{name('a', n)} {side}" for n in range(APARTMENTS) for side in ["cold", "hot"]]
    return [f"TELL {tap} {item}" for tap in taps for item in news]


server = start()
try:
    office = sign_in(server)
    office.request("LOAD big", *plan(), "END")
    for n in range(1, REPAIRS):
        valves = spare_valves(n, VALVES_EACH)
        assert office.request(f"CLOSE big r{n} {valves} until={year(100 + n)}") == []
    for n in reversed(range(1, BOOKINGS)):
        office.request(booking(n))
    assert office.timed("preview", f"PREVIEW {booking(0)}") == everyone(planned(0, 1, 2))
    assert office.timed("book", booking(0)) == everyone(planned(0, 1, 2))

    server.kill()
    server.wait()
    server = start()
    office, device = sign_in(server), Client()
    assert len(office.timed("bookings", "BOOKINGS big")) == BOOKINGS
    assert device.request(f"SUBSCRIBE big {name('a', 0)}")[1].endswith(planned(0, 1, 2))
    assert office.timed("load again", "LOAD big", *plan(), "END") == []
    assert office.timed("start", "START big b0") == everyone(f"off {year(1)}", planned(1, 2, 3))

    # This is the slowest kind of change, as the bookings are also traced alone.
    assert office.timed("no end", "EXPECT big b0 unknown") == everyone("still-off unknown")
    assert office.timed("cancel", "CANCEL big b1") == everyone(planned(2, 3))

    office.request("FINISH big b0")
    shutoff = f"CLOSE big b2 {valve(0)} {valve(1)} {spare_valves(2, VALVES_EACH - 2)}"
    for request in [f"PREVIEW {shutoff}", shutoff]:
        assert office.timed(request[:7], request) == everyone(f"off {year(5)}", planned(3))
finally:
    server.kill()
