"""Buildings and requests for the scripts."""
import pathlib

MAX_POINTS, MAX_APARTMENTS = 20_000, 5_000
MAX_REPAIRS, MAX_BOOKINGS, MAX_VALVES_PER_JOB = 100, 50, 200
ELM = (pathlib.Path(__file__).parent / "../demo/elm.plan").read_text().splitlines()


def name(kind, number):
    """A name that's as long as is allowed."""
    return f"{kind}{number}".ljust(64, "_")


def long_valve(number):
    return name("v", number)


def short_valve(number):
    """200 of these only just fit in a line."""
    return f"v{number}".ljust(18, "_")


def plan(apartments):
    """Valve v feeds every apartment."""
    pipes = ["COLD a b", "HOT c", "MAIN a", "VALVE v a b", "HEATER h b c"]
    return pipes + [f"APARTMENT {name('a', n)} b c" for n in range(apartments)]


def largest_plan(feeds, valve=long_valve):
    """Has the most points and apartments that are allowed, and with two feeds the most links too.
    The valves in `feeds` together feed everything, and valve(n) alone feeds apartment n."""
    street, riser, *spurs, hot = [name("p", n) for n in range(MAX_POINTS)]
    lines = [f"COLD {point}" for point in [street, riser, *spurs]]
    lines += [f"HOT {hot}", f"MAIN {street}", f"HEATER boiler {riser} {hot}"]
    lines += [f"VALVE {feed} {street} {riser}" for feed in feeds]
    lines += [f"VALVE {valve(n)} {riser} {spur}" for n, spur in enumerate(spurs)]
    return lines + [f"APARTMENT {name('a', n)} {spurs[n]} {hot}" for n in range(MAX_APARTMENTS)]


def spare_valves(job, count, valve=long_valve):
    """Valves of the largest plan that no apartment depends on. There are too few for every job to
    have its own, so each shares some with the next."""
    first = MAX_APARTMENTS + job * 140
    return [valve(n) for n in range(first, first + count)]


def year(n):
    return f"{3000 + n}-01-01T00:00:00Z"


def at(hour):
    """A time that's as long as is allowed."""
    return f"3000-01-01T{hour:02}:00:00.000001Z"


def booking(building, hour):
    return f"BOOK {building} b{hour} v from={at(hour)} until={at(hour + 1)}"
