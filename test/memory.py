#!/usr/bin/env python3
"""Runs the built broker with little memory, which others try to use up. A plumber still has to be
able to publish a change."""
from broker import new_broker, peak_megabytes, signed_in
from crowds import fill_with_slow_readers, send_without_reading, subscribe_to_warnings, subscriptions
from samples import ELM, at, booking, long_valve, name, plan

APARTMENTS = 1_000
BUILDING = name("b", 0)


def stalled_devices_leave_memory_for_a_plumber(message, are_warned):
    """The listener gives connections half of memory, so together they have to fit in that. If
    they're warned, each supply has three warnings, which change whenever it does."""
    megabytes = 64
    with new_broker(megabytes=megabytes) as (server, office):
        office.request(f"LOAD {BUILDING}", *plan(APARTMENTS), "END")
        for hour in [1, 3, 5, 7] if are_warned else []:
            office.request(booking(BUILDING, hour))
        before = peak_megabytes(server)
        devices = fill_with_slow_readers()
        if are_warned:
            subscribe_to_warnings(devices, BUILDING)
        send_without_reading(devices, message)

        until, notices_each = (f"until={at(1)}", 4) if are_warned else ("", 2)
        for request in [f"CLOSE {BUILDING} leak v {until}", f"FINISH {BUILDING} leak"] * 5:
            assert len(office.request(request)) == notices_each * APARTMENTS

        growth = peak_megabytes(server) - before
        print(f"{len(devices)} stalled devices, {are_warned=}: {growth:.0f} MB")
        assert growth <= megabytes / 2


def fill_with_plans(office):
    """Makes small buildings larger, and then adds smaller ones, until there's no room for any."""
    for number in range(300):
        office.request(f"LOAD 1000-{number}", *plan(1), "END")

    for apartments in [1_000, 100, 10, 1]:
        for number in range(2_000):
            status = office.try_request(f"LOAD {apartments}-{number}", *plan(apartments), "END")
            if status == "ERR not-saved":
                break
        assert status == "ERR not-saved", "memory never filled"


def plans_leave_memory_for_a_plumber():
    with new_broker(megabytes=128) as (_, office):
        buildings = {"tower": 5_000, "block": 100, "cottage": 1}
        for building, apartments in buildings.items():
            office.request(f"LOAD {building}", *plan(apartments), "END")
        fill_with_plans(office)

        for building, apartments in buildings.items():
            for request in [
                f"PREVIEW CLOSE {building} leak v",
                f"CLOSE {building} leak v",
                f"EXPECT {building} leak 3000-01-01T00:00:00Z",
                f"OPEN {building} leak v",
                f"CLOSE {building} leak v",
                f"FINISH {building} leak",
            ]:
                assert len(office.request(request)) == 2 * apartments, request

        # Staff can still correct a plan or shrink it.
        assert office.request("LOAD block", *plan(100), "END") == []
        assert len(office.request("LOAD tower", *plan(1), "END")) == 2 * 4_999


def longer_names_leave_memory_for_a_plumber():
    with new_broker(megabytes=256) as (_, office):
        office.request("LOAD elm", *ELM, "END")
        office.request("LOAD tower", *plan(5_000), "END")
        short_names = plan(0) + [f"APARTMENT a{n} b c" for n in range(APARTMENTS)]
        for count in range(2_000):
            status = office.try_request(f"LOAD {count}", *short_names, "END")
            if status != f"OK {2 * APARTMENTS}":
                break
        assert status == "ERR not-saved", status

        for number in range(count):
            status = office.try_request(f"LOAD {number}", *plan(APARTMENTS), "END")
            assert status == "ERR not-saved", status
        assert office.request("CLOSE elm leak top-floor") == ["TELL 2E cold off unknown"]
        assert office.request("LOAD elm", *ELM, "END") == []


def plans_that_come_at_once_leave_as_much_memory():
    """Together they may not go further than they do one after another."""

    def count_accepted(at_once):
        with new_broker(megabytes=128):
            offices, replies = [signed_in("office") for _ in range(at_once)], []
            while "ERR not-saved" not in replies:
                for n, office in enumerate(offices):
                    office.send(f"LOAD {len(replies) + n}", *plan(APARTMENTS))
                for office in offices:
                    office.send("END")
                replies += [office.status() for office in offices]
            return replies.count(f"OK {2 * APARTMENTS}")

    alone, together = count_accepted(1), count_accepted(50)
    print(f"{alone} plans fit one by one, and {together} at once")
    assert together <= alone + 2  # The memory in use varies by up to a megabyte.


def bookings_leave_memory_for_a_plumber():
    """The plans fit, but not with warnings for all of their apartments."""
    with new_broker(megabytes=256) as (_, office):
        for number in range(46):
            office.request(f"LOAD {number}", *plan(5_000), "END")
        for number in range(46):
            if (status := office.try_request(booking(number, 1))) == "ERR not-saved":
                break
        assert status == "ERR not-saved", "memory never filled"
        print(f"{number} buildings had room for a booking")

        assert len(office.request("CLOSE 45 leak v")) == 2 * 5_000
        assert len(office.request("START 0 b1")) == 4 * 5_000
        assert len(office.request("CANCEL 1 b1")) == 2 * 5_000


def book_at_once(buildings):
    """Returns the buildings whose booking was accepted."""
    workers = [signed_in("office") for _ in buildings]
    for worker, building in zip(workers, buildings):
        worker.send(booking(building, 1))
    replies = [worker.status() for worker in workers]
    assert set(replies) == {f"OK {2 * APARTMENTS}", "ERR not-saved"}, replies
    for worker in workers:
        worker.close()
    return [building for building, reply in zip(buildings, replies) if reply != "ERR not-saved"]


def bookings_keep_to_their_share():
    """Most of memory is free. A 32nd of it is enough for 13 of these buildings."""
    with new_broker(megabytes=256) as (_, office):
        for number in range(31):
            office.request(f"LOAD {number}", *plan(APARTMENTS), "END")
        booked = book_at_once(range(30))
        assert len(booked) == 13, booked
        for mode in ["PREVIEW ", ""]:
            assert office.try_request(mode + booking(30, 1)) == "ERR not-saved"
        assert office.request("BOOKINGS 30") == []

        office.request(f"CLOSE {booked[0]} b1 v")
        assert len(office.request(booking(30, 1))) == 2 * APARTMENTS


def bookings_plans_and_devices_leave_memory_for_a_plumber():
    """Bookings take all that they may, then plans take just under half of memory, and then warned
    devices stall. The tower has nearly all the valves that it may, so its changes need the most."""
    megabytes = 512
    with new_broker(megabytes=megabytes) as (server, office):
        spare_valves = [f"VALVE {long_valve(n)} b d" for n in range(19_998)]
        office.request("LOAD tower", *plan(5_000), "COLD d", *spare_valves, "END")
        office.request(f"LOAD {BUILDING}", *plan(APARTMENTS), "END")
        for hour in [1, 3, 5, 7]:
            for building in ["tower", BUILDING]:
                office.request(booking(building, hour))

        is_booked_out = False
        for number in range(464):  # About 480 of these would take half of memory.
            office.request(f"LOAD {number}", *plan(APARTMENTS), "END")
            for hour in [] if is_booked_out else [1, 3, 5]:
                is_booked_out = office.try_request(booking(number, hour)) == "ERR not-saved"
        assert is_booked_out

        before = peak_megabytes(server)
        devices = fill_with_slow_readers()
        subscribe_to_warnings(devices, BUILDING)
        for building, apartments in [(BUILDING, APARTMENTS), ("tower", 5_000)]:
            for request in [f"CLOSE {building} x v until={at(1)}", f"FINISH {building} x"] * 3:
                assert len(office.request(request)) == 4 * apartments

        assert len(office.request("CLOSE tower b1 v")) == 4 * 5_000

        # A large change may be stopped once three quarters of memory are in use.
        growth = peak_megabytes(server) - before
        print(f"{len(devices)} stalled devices beside plans and bookings: {growth:.0f} MB")
        assert growth <= megabytes * (3 / 4 - 1 / 2 - 1 / 32)


plans_leave_memory_for_a_plumber()
longer_names_leave_memory_for_a_plumber()
plans_that_come_at_once_leave_as_much_memory()
bookings_leave_memory_for_a_plumber()
bookings_keep_to_their_share()
bookings_plans_and_devices_leave_memory_for_a_plumber()

# Each has all the subscriptions that it may. It then leaves long replies, short ones, refusals or
# notices unread, the last with the longest line half sent.
for more in [subscriptions(BUILDING) * 20, b"PING\n" * 40_000, b"AUTH\n" * 40_000, b"P" * 4_096]:
    stalled_devices_leave_memory_for_a_plumber(subscriptions(BUILDING) + more, are_warned=False)
    stalled_devices_leave_memory_for_a_plumber(more, are_warned=True)
