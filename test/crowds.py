"""Crowds of devices for the scripts."""
import contextlib
import time

from broker import Client
from samples import name


def take_every_place(request="PING", reply=(), small_buffers=False):
    """Connects devices until one is turned away. Each has to get this reply to this request."""
    devices = []
    while True:
        device = Client(small_buffers)
        device.send(request)
        if (status := device.line()) == "BYE full":
            return devices
        assert device.lines_after(status) == list(reply)
        devices.append(device)


def fill_with_slow_readers():
    devices = take_every_place(small_buffers=True)
    assert len(devices) >= 128, len(devices)  # the places in 64 MB
    return devices


def subscriptions(building):
    """As many requests as one connection may have, for a building from samples.plan."""
    return "".join(f"SUBSCRIBE {building} {name('a', n)}\n" for n in range(64)).encode()


def subscribe_to_warnings(devices, building):
    """Each apartment has to have both supplies, and warnings for both."""
    for device in devices:
        device.socket.sendall(subscriptions(building))
        assert [device.status() for _ in range(64)] == ["OK 4"] * 64


def send_without_reading(devices, message):
    for device in devices:
        device.socket.setblocking(False)
        with contextlib.suppress(BlockingIOError, ConnectionError):
            device.socket.send(message)
    time.sleep(3)
