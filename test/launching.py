#!/usr/bin/env python3
"""How jobs start and end."""
import os
from concurrent.futures import ThreadPoolExecutor

from harness import Job, eventually, read, run_tests, throttle, touch


def output_of(*command, **options):
    result = throttle("fg", "--wait", *command, **options)
    assert result.returncode == 0, result
    with open(Job(result.stdout).log, "rb") as log:
        return log.read()


def test_a_job_gets_its_callers_folder_variables_and_arguments(scene):
    os.environ["ONLY_DAEMON"] = "leaked"
    scene.serve()
    del os.environ["ONLY_DAEMON"]
    os.mkdir("bin")
    with open("bin/mine", "w") as script:
        script.write('#!/bin/sh\nprintf "%s|" "$(pwd)" "$ONLY_DAEMON" "$WORD" "$@" >&2')
    os.chmod("bin/mine", 0o755)

    here = os.path.realpath("bin")
    variables = {**os.environ, "WORD": "a\nb\udcff", "PATH": f"{here}:{os.environ['PATH']}"}
    output = output_of("mine", "--wait", "", b"\xfe x", cwd="bin", env=variables)
    assert output == here.encode() + b"||a\nb\xff|--wait||\xfe x|", output
    assert output_of("./mine", cwd="bin") == here.encode() + b"|||"
    assert output_of("grep", "NoNewPrivs", "/proc/self/status").decode() in read("/proc/self/status")


def test_the_largest_command_line(scene):
    scene.serve()
    words = ["\x01" * 100_000] * 15
    assert output_of("sh", "-c", 'printf %s "$@" | wc -c', "sh", *words).strip() == b"1500000"


def test_each_caller_gets_its_own_jobs_exit_code(scene):
    scene.serve()
    with ThreadPoolExecutor(20) as pool:
        results = list(pool.map(lambda n: throttle("fg", "-w", "sh", "-c", f"exit {n}"), range(60)))
    assert [result.returncode for result in results] == list(range(60))
    assert sorted(Job(result.stdout).id for result in results) == list(range(1, 61))
    assert throttle("bg", "-w", "sh", "-c", "kill $$").returncode == 143


def test_a_job_lasts_until_its_last_process_ends(scene):
    scene.serve()
    assert output_of("sh", "-c", "(sleep 0.5; echo late) &") == b"late\n"
    assert "No jobs" in scene.status()


def test_a_missing_program_is_refused(scene):
    scene.serve()
    result = throttle("bg", "no-such-program")
    assert result.returncode == 1 and "can't run no-such-program" in result.stderr, result


def test_jobs_outlive_the_daemon_and_keep_their_logs(scene):
    daemon = scene.serve()
    job = scene.launch("bg", "sh", "-c", "until [ -e go ]; do sleep 0.05; done; echo done")
    assert "background" in scene.status()
    daemon.terminate()
    assert daemon.wait() == 0

    scene.serve()
    assert scene.launch("bg", "echo", "other").id == job.id + 1
    touch("go")
    eventually(lambda: read(job.log) == "done\n", "the job finishes")


run_tests(globals())
