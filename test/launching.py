#!/usr/bin/env python3
"""How jobs start and end."""
import contextlib
import os
import signal
import subprocess
from concurrent.futures import ThreadPoolExecutor

from harness import Job, eventually, processes, read, run_tests, stat, steadily, throttle, touch


def output_of(*command, **options):
    result = throttle("fg", "--wait", *command, **options)
    assert result.returncode == 0, result
    with open(Job(result.stdout).log, "rb") as log:
        return log.read()


def test_a_job_gets_its_callers_folder_variables_and_arguments(scene):
    os.environ["ONLY_DAEMON"] = "leaked"
    scene.serve()
    del os.environ["ONLY_DAEMON"]
    os.mkdir("bin")
    with open("bin/mine", "w") as script:
        script.write('#!/bin/sh\nprintf "%s|" "$(pwd)" "$ONLY_DAEMON" "$WORD" "$@" >&2')
    os.chmod("bin/mine", 0o755)

    here = os.path.realpath("bin")
    variables = {**os.environ, "WORD": "a\nb\udcff", "PATH": f"{here}:{os.environ['PATH']}"}
    output = output_of("mine", "--wait", "", b"\xfe x", cwd="bin", env=variables)
    assert output == here.encode() + b"||a\nb\xff|--wait||\xfe x|", output
    assert output_of("./mine", cwd="bin") == here.encode() + b"|||"
    assert output_of("grep", "NoNewPrivs", "/proc/self/status").decode() in read("/proc/self/status")


def test_the_largest_command_line(scene):
    scene.serve()
    words = ["\x01" * 100_000] * 15
    assert output_of("sh", "-c", 'printf %s "$@" | wc -c', "sh", *words).strip() == b"1500000"


def test_each_caller_gets_its_own_jobs_exit_code(scene):
    scene.serve()
    with ThreadPoolExecutor(20) as pool:
        results = list(pool.map(lambda n: throttle("fg", "-w", "sh", "-c", f"exit {n}"), range(60)))
    assert [result.returncode for result in results] == list(range(60))
    assert sorted(Job(result.stdout).id for result in results) == list(range(1, 61))
    assert throttle("bg", "-w", "sh", "-c", "kill $$").returncode == 143


def test_a_job_lasts_until_its_last_process_ends(scene):
    scene.serve()
    assert output_of("sh", "-c", "(sleep 0.5; echo late) &") == b"late\n"
    assert "No jobs" in scene.status()


def test_a_process_that_starts_a_session_of_its_own_leaves_its_job(scene):
    scene.serve()
    scene.launch("fg", "sleep", "99")
    caller, _ = scene.launch_waiting("bg", "setsid", "-f", "sleep", "30")
    assert caller.wait(2) == 0 and list(scene.states()) == [1]

    def is_the_sleep(pid):
        with contextlib.suppress(OSError):
            return os.readlink(f"/proc/{pid}/cwd") == os.getcwd() and read(f"/proc/{pid}/cmdline") == "sleep\x0030\x00"

    [pid] = eventually(lambda: [pid for pid, _, _ in processes() if is_the_sleep(pid)], "it has started")
    try:
        steadily(lambda: stat(pid)[0] not in "TZX", "it runs", seconds=2)
    finally:
        os.kill(pid, signal.SIGKILL)


def test_a_job_outlives_a_caller_that_is_interrupted_or_hung_up_on(scene):
    daemon = scene.serve()
    # A script that's run in the background inherits SIGINT as ignored.
    heed_interrupts = lambda: signal.signal(signal.SIGINT, signal.SIG_DFL)
    caller, _ = scene.launch_waiting("bg", "sleep", "30", preexec_fn=heed_interrupts)
    caller.send_signal(signal.SIGINT)
    caller.wait(20)
    assert scene.states() == {1: "running"}

    caller, job = scene.launch_waiting("bg", "sleep", "30", stderr=subprocess.PIPE)
    daemon.terminate()
    assert caller.wait(20) == 1 and caller.stderr.read() == "throttle: the daemon hung up\n"
    steadily(lambda: job.states() and job.is_free(), "the job runs on")


def test_a_missing_program_is_refused(scene):
    scene.serve()
    result = throttle("bg", "no-such-program")
    assert result.returncode == 1 and "can't run no-such-program" in result.stderr, result


def test_jobs_outlive_the_daemon_and_keep_their_logs(scene):
    daemon = scene.serve()
    job = scene.launch("bg", "sh", "-c", "until [ -e go ]; do sleep 0.05; done; echo done")
    assert "background" in scene.status()
    daemon.terminate()
    assert daemon.wait() == 0

    scene.serve()
    assert scene.launch("bg", "echo", "other").id == job.id + 1
    touch("go")
    eventually(lambda: read(job.log) == "done\n", "the job finishes")


run_tests(globals())
