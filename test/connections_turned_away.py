#!/usr/bin/env python3
"""Takes every device's place in the built broker, and has more callers come back again and again.
A plumber still has to get in every time."""
import contextlib
import threading
import time

from broker import Client, new_broker
from crowds import take_every_place
from samples import ELM

DELAY = 0.05  # as through a tunnel


@contextlib.contextmanager
def crowd(size, call):
    """Each caller connects again as soon as its call ends."""
    over = threading.Event()

    def keep_calling():
        while not over.is_set():
            with contextlib.suppress(ConnectionError), contextlib.closing(Client()) as caller:
                call(caller, over)

    callers = [threading.Thread(target=keep_calling) for _ in range(size)]
    for caller in callers:
        caller.start()
    try:
        yield
    finally:
        over.set()
        for caller in callers:
            caller.join()


def goes_on_sending(message):
    def call(caller, over):
        while not over.is_set():
            caller.socket.sendall(message)
            time.sleep(DELAY)

    return call


def hangs_up_on_bye(caller, _over):
    time.sleep(DELAY)
    caller.try_request("SUBSCRIBE elm 2E")


def a_plumber_gets_in(call, delay, megabytes=512, callers=200, pause=0.5):
    with new_broker(megabytes=megabytes) as (_, office):
        office.request("LOAD elm", *ELM, "END")
        devices = take_every_place(
            "SUBSCRIBE elm 2E", ["NOTICE elm 2E cold on", "NOTICE elm 2E hot on"]
        )
        assert len(devices) == 2 * megabytes, len(devices)
        replies = []
        with crowd(callers, call):
            for _ in range(20):
                time.sleep(pause)
                with contextlib.closing(Client()) as ann:
                    time.sleep(delay)
                    ann.send("AUTH token-for-testing-ann", "CLOSE elm leak top-floor")
                    assert (status := ann.status()) == "OK 0", status
                    replies.append(ann.status())

        assert replies == ["OK 1"] + ["OK 0"] * 19, replies
        for device in devices:
            assert device.line() == "NOTICE elm 2E cold off unknown"
            assert device.request("PING") == []


a_plumber_gets_in(goes_on_sending(b"PING\n"), delay=0)
a_plumber_gets_in(hangs_up_on_bye, DELAY)

# Whatever they send, and however the broker ends their calls, README.md allows for this many.
for message in [
    b"",
    b"P",
    b"SUBSCRIBE elm 2E\n" * 64,
    b"HELLO\n",
    b"REPAIRS elm\n",
    b"AUTH guess\n",
    b"x" * 5_000,
    b"GET / HTTP/1.1\r\n",
]:
    print("callers send", message[:20], flush=True)
    a_plumber_gets_in(goes_on_sending(message), DELAY, megabytes=256, callers=450, pause=DELAY)
