#!/usr/bin/env python3
"""Has workers book shutoffs in the built broker until they're refused. A plumber still has to be
able to publish a change."""
from broker import new_broker, peak_megabytes, signed_in
from crowds import fill_with_slow_readers, subscribe_to_warnings
from samples import at, booking, long_valve, name, plan

APARTMENTS = 1_000
BUILDING = name("b", 0)


def bookings_leave_memory_for_a_plumber():
    """The plans fit, but not with warnings for all of their apartments."""
    with new_broker(megabytes=256) as (_, office):
        for number in range(46):
            office.request(f"LOAD {number}", *plan(5_000), "END")
        for number in range(46):
            if (status := office.try_request(booking(number, 1))) == "ERR not-saved":
                break
        assert status == "ERR not-saved", "memory never filled"
        print(f"{number} buildings had room for a booking")

        assert len(office.request("CLOSE 45 leak v")) == 2 * 5_000
        assert len(office.request("START 0 b1")) == 4 * 5_000
        assert len(office.request("CANCEL 1 b1")) == 2 * 5_000


def book_at_once(buildings):
    """Returns the buildings whose booking was accepted."""
    workers = [signed_in("office") for _ in buildings]
    for worker, building in zip(workers, buildings):
        worker.send(booking(building, 1))
    replies = [worker.status() for worker in workers]
    assert set(replies) == {f"OK {2 * APARTMENTS}", "ERR not-saved"}, replies
    for worker in workers:
        worker.close()
    return [building for building, reply in zip(buildings, replies) if reply != "ERR not-saved"]


def bookings_keep_to_their_share():
    """Most of memory is free. A 32nd of it is enough for 13 of these buildings."""
    with new_broker(megabytes=256) as (_, office):
        for number in range(31):
            office.request(f"LOAD {number}", *plan(APARTMENTS), "END")
        booked = book_at_once(range(30))
        assert len(booked) == 13, booked
        for mode in ["PREVIEW ", ""]:
            assert office.try_request(mode + booking(30, 1)) == "ERR not-saved"
        assert office.request("BOOKINGS 30") == []

        office.request(f"CLOSE {booked[0]} b1 v")
        assert len(office.request(booking(30, 1))) == 2 * APARTMENTS


def bookings_plans_and_devices_leave_memory_for_a_plumber():
    """Bookings take all that they may, then plans take just under half of memory, and then warned
    devices stall. The tower has nearly all the valves that it may, so its changes need the most."""
    megabytes = 512
    with new_broker(megabytes=megabytes) as (server, office):
        spare_valves = [f"VALVE {long_valve(n)} b d" for n in range(19_998)]
        office.request("LOAD tower", *plan(5_000), "COLD d", *spare_valves, "END")
        office.request(f"LOAD {BUILDING}", *plan(APARTMENTS), "END")
        for hour in [1, 3, 5, 7]:
            for building in ["tower", BUILDING]:
                office.request(booking(building, hour))

        is_booked_out = False
        for number in range(464):  # About 480 of these would take half of memory.
            office.request(f"LOAD {number}", *plan(APARTMENTS), "END")
            for hour in [] if is_booked_out else [1, 3, 5]:
                is_booked_out = office.try_request(booking(number, hour)) == "ERR not-saved"
        assert is_booked_out

        before = peak_megabytes(server)
        devices = fill_with_slow_readers()
        subscribe_to_warnings(devices, BUILDING)
        for building, apartments in [(BUILDING, APARTMENTS), ("tower", 5_000)]:
            for request in [f"CLOSE {building} x v until={at(1)}", f"FINISH {building} x"] * 3:
                assert len(office.request(request)) == 4 * apartments

        assert len(office.request("CLOSE tower b1 v")) == 4 * 5_000

        # A large change may be stopped once three quarters of memory are in use.
        growth = peak_megabytes(server) - before
        print(f"{len(devices)} stalled devices beside plans and bookings: {growth:.0f} MB")
        assert growth <= megabytes * (3 / 4 - 1 / 2 - 1 / 32)


bookings_leave_memory_for_a_plumber()
bookings_keep_to_their_share()
bookings_plans_and_devices_leave_memory_for_a_plumber()
