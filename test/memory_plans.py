#!/usr/bin/env python3
"""Has staff load plans in the built broker until they're refused. A plumber still has to be able to
publish a change."""
from broker import new_broker, signed_in
from samples import ELM, plan

APARTMENTS = 1_000


def fill_with_plans(office):
    """Makes small buildings larger, and then adds smaller ones, until there's no room for any."""
    for number in range(300):
        office.request(f"LOAD 1000-{number}", *plan(1), "END")

    for apartments in [1_000, 100, 10, 1]:
        for number in range(2_000):
            status = office.try_request(f"LOAD {apartments}-{number}", *plan(apartments), "END")
            if status == "ERR not-saved":
                break
        assert status == "ERR not-saved", "memory never filled"


def plans_leave_memory_for_a_plumber():
    with new_broker(megabytes=128) as (_, office):
        buildings = {"tower": 5_000, "block": 100, "cottage": 1}
        for building, apartments in buildings.items():
            office.request(f"LOAD {building}", *plan(apartments), "END")
        fill_with_plans(office)

        for building, apartments in buildings.items():
            for request in [
                f"PREVIEW CLOSE {building} leak v",
                f"CLOSE {building} leak v",
                f"EXPECT {building} leak 3000-01-01T00:00:00Z",
                f"OPEN {building} leak v",
                f"CLOSE {building} leak v",
                f"FINISH {building} leak",
            ]:
                assert len(office.request(request)) == 2 * apartments, request

        # Staff can still correct a plan or shrink it.
        assert office.request("LOAD block", *plan(100), "END") == []
        assert len(office.request("LOAD tower", *plan(1), "END")) == 2 * 4_999


def longer_names_leave_memory_for_a_plumber():
    with new_broker(megabytes=256) as (_, office):
        office.request("LOAD elm", *ELM, "END")
        office.request("LOAD tower", *plan(5_000), "END")
        short_names = plan(0) + [f"APARTMENT a{n} b c" for n in range(APARTMENTS)]
        for count in range(2_000):
            status = office.try_request(f"LOAD {count}", *short_names, "END")
            if status != f"OK {2 * APARTMENTS}":
                break
        assert status == "ERR not-saved", status

        for number in range(count):
            status = office.try_request(f"LOAD {number}", *plan(APARTMENTS), "END")
            assert status == "ERR not-saved", status
        assert office.request("CLOSE elm leak top-floor") == ["TELL 2E cold off unknown"]
        assert office.request("LOAD elm", *ELM, "END") == []


def plans_that_come_at_once_leave_as_much_memory():
    """Together they may not go further than they do one after another."""

    def count_accepted(at_once):
        with new_broker(megabytes=128):
            offices, replies = [signed_in("office") for _ in range(at_once)], []
            while "ERR not-saved" not in replies:
                for n, office in enumerate(offices):
                    office.send(f"LOAD {len(replies) + n}", *plan(APARTMENTS))
                for office in offices:
                    office.send("END")
                replies += [office.status() for office in offices]
            return replies.count(f"OK {2 * APARTMENTS}")

    alone, together = count_accepted(1), count_accepted(50)
    print(f"{alone} plans fit one by one, and {together} at once")
    assert together <= alone + 2  # The memory in use varies by up to a megabyte.


plans_leave_memory_for_a_plumber()
longer_names_leave_memory_for_a_plumber()
plans_that_come_at_once_leave_as_much_memory()
