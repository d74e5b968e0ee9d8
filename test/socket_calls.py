#!/usr/bin/env python3
"""The socket, and the folder that it's in."""
import os
import socket
from concurrent.futures import ThreadPoolExecutor

from harness import run_tests, throttle


def connect():
    caller = socket.socket(socket.AF_UNIX)
    caller.settimeout(30)
    caller.connect("home/socket")
    return caller


def test_a_folder_that_others_can_enter_is_refused(scene):
    os.mkdir("home")
    os.chmod("home", 0o755)
    result = throttle("serve")
    assert result.returncode == 1 and "closed to others" in result.stderr, result


def test_bad_and_silent_callers_hold_nobody_up(scene):
    scene.serve()
    with connect() as silent, connect() as garbled, connect() as endless:
        silent.sendall(b'"sta')
        garbled.sendall(b"\xff{\n")
        assert b"malformed" in garbled.recv(1000)
        endless.sendall(b" " * ((40 << 20) + 1))
        assert b"too long" in endless.recv(1000)

        with ThreadPoolExecutor(20) as pool:
            assert all("No jobs" in text for text in pool.map(lambda _: scene.status(), range(60)))

        silent.sendall(b'tus"\n')
        assert b"No jobs" in silent.recv(1000)


run_tests(globals())
