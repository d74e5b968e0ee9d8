#!/usr/bin/env python3
"""The socket, and the folder that it's in."""
import os
import socket
from concurrent.futures import ThreadPoolExecutor
from unittest import mock

from harness import run_tests, throttle


def connect():
    caller = socket.socket(socket.AF_UNIX)
    caller.settimeout(30)
    caller.connect("home/socket")
    return caller


def test_the_folder_is_under_the_runtime_folder_or_else_the_home_folder(scene):
    os.mkdir(runtime := os.path.abspath("x"))
    os.mkdir(home := os.path.abspath("h"))
    with mock.patch.dict(os.environ, XDG_RUNTIME_DIR=runtime, HOME=home):
        del os.environ["THROTTLE_DIR"]
        scene.serve()
        assert scene.launch("bg", "true").log == f"{runtime}/throttle/logs/1.log"

        del os.environ["XDG_RUNTIME_DIR"]
        scene.serve()
        assert scene.launch("bg", "true").log == f"{home}/.local/state/throttle/logs/1.log"

        del os.environ["HOME"]
        assert throttle("serve").returncode == 1
        result = throttle("bg", "true")
        assert (result.returncode, result.stderr) == (1, "throttle: set THROTTLE_DIR, XDG_RUNTIME_DIR or HOME\n")


def test_a_folder_that_others_can_enter_is_refused(scene):
    os.mkdir("home")
    os.chmod("home", 0o755)
    result = throttle("serve")
    assert result.returncode == 1 and "closed to others" in result.stderr, result


def test_bad_and_silent_callers_hold_nobody_up(scene):
    scene.serve()
    with connect() as silent, connect() as garbled, connect() as endless:
        silent.sendall(b'"sta')
        garbled.sendall(b"\xff{\n")
        assert b"malformed" in garbled.recv(1000)
        endless.sendall(b" " * ((40 << 20) + 1))
        assert b"too long" in endless.recv(1000)

        with ThreadPoolExecutor(20) as pool:
            assert all("No jobs" in text for text in pool.map(lambda _: scene.status(), range(60)))

        silent.sendall(b'tus"\n')
        assert b"No jobs" in silent.recv(1000)


run_tests(globals())
