#!/usr/bin/env python3
"""Runs the built broker with little memory, which others try to use up. A plumber still has to be
able to publish a change."""
import contextlib
import time

from broker import Client, name, new_broker

MEGABYTES, APARTMENTS = 64, 1_000
BUILDING = name("b", 0)
SUBSCRIPTIONS = "".join(f"SUBSCRIBE {BUILDING} {name('a', n)}\n" for n in range(64)).encode()


def plan(apartments):
    """Valve v feeds every apartment."""
    pipes = ["COLD a b", "HOT c", "MAIN a", "VALVE v a b", "HEATER h b c"]
    return pipes + [f"APARTMENT {name('a', n)} b c" for n in range(apartments)]


def fill_with_devices():
    devices = []
    while (status := (device := Client(small_buffers=True)).try_request("PING")) == "OK 0":
        devices.append(device)
    assert status == "BYE full", status
    assert len(devices) >= 300, len(devices)
    return devices


def send_without_reading(devices, message):
    for device in devices:
        device.socket.setblocking(False)
        with contextlib.suppress(BlockingIOError, ConnectionError):
            device.socket.send(message)
    time.sleep(3)


def stalled_devices_leave_memory_for_a_plumber(message):
    with new_broker(megabytes=MEGABYTES) as office:
        office.request(f"LOAD {BUILDING}", *plan(APARTMENTS), "END")
        devices = fill_with_devices()
        send_without_reading(devices, message)
        assert len(office.request(f"CLOSE {BUILDING} leak v")) == 2 * APARTMENTS
        assert len(office.request(f"FINISH {BUILDING} leak")) == 2 * APARTMENTS


stalled_devices_leave_memory_for_a_plumber(SUBSCRIPTIONS * 20)
