#!/usr/bin/env python3
"""Fills the built broker with clients that haven't signed in. A plumber still has to get through,
from the same address, as everyone has behind a tunnel."""
import contextlib
import time

from broker import Client, new_broker
from crowds import take_every_place

MAX_FILES = 256  # That leaves the broker room for 160 connections.
PLACES = 120
PLAN = ["LOAD elm", "COLD a b", "MAIN a", "VALVE v a b", "APARTMENT 1 b", "END"]


def publish_shutoff():
    ann = Client()
    ann.request("AUTH token-for-testing-ann")
    assert ann.request("CLOSE elm leak v") == ["TELL 1 cold off unknown"]


def devices_leave_room_for_a_plumber():
    with new_broker(max_files=MAX_FILES) as (_, office):
        office.request(*PLAN)
        devices = take_every_place("SUBSCRIBE elm 1", ["NOTICE elm 1 cold on"])
        assert len(devices) >= PLACES, len(devices)

        publish_shutoff()
        for device in devices:
            assert device.line() == "NOTICE elm 1 cold off unknown"


def strangers_leave_room_for_a_plumber(message):
    """They send the message over and over, for longer than a first request may take."""
    with new_broker(max_files=MAX_FILES) as (_, office):
        office.request(*PLAN)
        strangers = [Client() for _ in range(MAX_FILES)]
        for _ in range(7):
            for stranger in strangers:
                with contextlib.suppress(ConnectionError):  # It may have been turned away.
                    stranger.socket.sendall(message)
            time.sleep(1)
        publish_shutoff()

        # However they leave, devices can then have their places.
        for stranger in strangers:
            stranger.close()
        time.sleep(1)
        devices = [Client() for _ in range(PLACES)]
        for device in devices:
            assert device.request("SUBSCRIBE elm 1") == ["NOTICE elm 1 cold off unknown"]


devices_leave_room_for_a_plumber()

# Silence, a line that never ends, and requests that are answered, refused or malformed.
for message in [b"", b"P", b"PING\n", b"SUBSCRIBE elm 2\n", b"AUTH\n"]:
    print("strangers send", message, flush=True)
    strangers_leave_room_for_a_plumber(message)
