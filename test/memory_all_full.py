#!/usr/bin/env python3
"""Has workers publish at the same time in the largest building, in 512 MB, while plans, bookings,
repairs, devices and callers take all the memory that they may. Each has to be answered."""
import time

from broker import Client, new_broker, signed_in
from crowds import (
    fill_with_slow_readers, send_without_reading, subscribe_to_warnings, subscriptions
)
from samples import at, booking, largest_plan, long_valve, name, plan

TOWER = largest_plan(["v"])

# A plumber is only sure of memory while plans take under half of it. Beside the tower, about 480
# blocks of 1,000 apartments would reach that, so this stops a little short.
BLOCKS = 462


def fill_with_plans_and_bookings(office):
    office.request("LOAD s", *plan(64), "END")
    office.request("LOAD t", *TOWER, "END")
    for number in range(BLOCKS):
        office.request(f"LOAD {number}", *plan(1_000), "END")
    for hour in [1, 3, 5, 7]:
        for building in "st":
            office.request(booking(building, hour))
    for number in range(BLOCKS):
        for hour in [1, 3, 5]:
            if office.try_request(booking(number, hour)) == "ERR not-saved":
                return
    raise AssertionError("bookings never filled their share")


def flood():
    ann, devices = signed_in("ann"), fill_with_slow_readers()
    subscribe_to_warnings(devices, "s")
    for request in ["CLOSE s leak v", "FINISH s leak"] * 3:
        ann.request(request)
    send_without_reading(devices, subscriptions("s") * 20)
    return devices


def wait_until_idle(server):
    """Devices take the most memory once the broker has answered all that it can."""

    def processor_time():
        with open(f"/proc/{server.pid}/stat") as stat:
            return sum(map(int, stat.read().split()[13:15]))

    while True:
        before = processor_time()
        time.sleep(1)
        if processor_time() - before < 5:
            return


def close_at_once(count):
    plumbers = [signed_in("ann") for _ in range(count)]
    for n, ann in enumerate(plumbers):
        ann.send(f"CLOSE t r{n} {long_valve(n)}")
    for n, ann in enumerate(plumbers):
        assert [ann.line(), ann.line()] == ["OK 1", f"TELL {name('a', n)} cold off unknown"]

    repairs = [f"REPAIR r{n} ann unknown {long_valve(n)}" for n in range(count)]
    assert sorted(ann.request("REPAIRS t")) == sorted(repairs)
    for n, ann in enumerate(plumbers):
        assert ann.request(f"FINISH t r{n}") == [f"TELL {name('a', n)} cold back"]


def leave_the_longest_replies_unread():
    plumbers = [signed_in("ann") for _ in range(8)]
    for ann in plumbers:
        ann.send(f"PREVIEW CLOSE t leak v until={at(1)}")
    assert [ann.line() for ann in plumbers] == ["OK 20000"] * 8
    for ann in plumbers:
        assert all(ann.line().startswith("TELL ") for _ in range(20_000))


def fill_with_repairs(office):
    valves = [long_valve(n) for n in range(50)]
    for number in range(20):
        office.request(f"LOAD yard{number}", *plan(1), *[f"VALVE {v} a b" for v in valves], "END")
    requests = (f"CLOSE yard{n // 100} r{n} {' '.join(valves)}" for n in range(2_000))
    for worker in [office, signed_in("bo")]:
        while (status := worker.try_request(next(requests))) == "OK 0":
            pass
        assert status == "ERR not-saved", status


def change_at_once_in_every_way():
    """Each request is about the valve that feeds every apartment."""
    workers = [signed_in("ann") for _ in range(8)]
    for request in [
        f"BOOK t JOB v from={at(2)} until={at(3)}",
        "CANCEL t JOB",
        f"BOOK t JOB v from={at(2)} until={at(3)}",
        "START t JOB",
        f"EXPECT t JOB {at(1)}",
        "OPEN t JOB v",
        "CLOSE t JOB v",
        "FINISH t JOB",
    ]:
        office = signed_in("office")
        office.send("LOAD t", *TOWER)
        for n, worker in enumerate(workers):
            worker.send(request.replace("JOB", f"job{n}"))
        office.send("END")
        for worker in workers:
            assert (status := worker.status()).startswith("OK "), (request, status)
        assert office.status() == "OK 0"


with new_broker(megabytes=512) as (server, office):
    fill_with_plans_and_bookings(office)
    fill_with_repairs(office)
    devices = flood()
    close_at_once(8)
    wait_until_idle(server)
    close_at_once(8)
    leave_the_longest_replies_unread()

    callers = [Client() for _ in range(950)]
    for caller in callers:
        caller.socket.sendall(b"P" * 4_096)
    close_at_once(40)
    change_at_once_in_every_way()
    assert Client().try_request("PING") == "BYE full", "a device has lost its place"
