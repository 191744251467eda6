#!/usr/bin/env python3
"""Has devices take every place in the built broker, and stop reading. There still has to be memory
for a plumber to publish a change."""
from broker import new_broker, peak_megabytes
from crowds import (
    fill_with_slow_readers, send_without_reading, subscribe_to_warnings, subscriptions
)
from samples import at, booking, name, plan

APARTMENTS = 1_000
BUILDING = name("b", 0)


def stalled_devices_leave_memory_for_a_plumber(message, are_warned):
    """The listener gives connections half of memory, so together they have to fit in that. If
    they're warned, each supply has three warnings, which change whenever it does."""
    megabytes = 64
    with new_broker(megabytes=megabytes) as (server, office):
        office.request(f"LOAD {BUILDING}", *plan(APARTMENTS), "END")
        for hour in [1, 3, 5, 7] if are_warned else []:
            office.request(booking(BUILDING, hour))
        before = peak_megabytes(server)
        devices = fill_with_slow_readers()
        if are_warned:
            subscribe_to_warnings(devices, BUILDING)
        send_without_reading(devices, message)

        until, notices_each = (f"until={at(1)}", 4) if are_warned else ("", 2)
        for request in [f"CLOSE {BUILDING} leak v {until}", f"FINISH {BUILDING} leak"] * 5:
            assert len(office.request(request)) == notices_each * APARTMENTS

        growth = peak_megabytes(server) - before
        print(f"{len(devices)} stalled devices, {are_warned=}: {growth:.0f} MB")
        assert growth <= megabytes / 2


# Each has all the subscriptions that it may. It then leaves long replies, short ones, refusals or
# notices unread, the last with the longest line half sent.
for more in [subscriptions(BUILDING) * 20, b"PING\n" * 40_000, b"AUTH\n" * 40_000, b"P" * 4_096]:
    stalled_devices_leave_memory_for_a_plumber(subscriptions(BUILDING) + more, are_warned=False)
    stalled_devices_leave_memory_for_a_plumber(more, are_warned=True)
