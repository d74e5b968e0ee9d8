#!/usr/bin/env python3
"""A job starts with its caller's umask and limits.

None of these limits the address space, since the program reserves that by the machine's size.
"""
import os
import re
import subprocess

from harness import PROGRAM, Job, read, run_tests


def after(setup):
    """The start of a command that runs the rest after this line of shell."""
    return ["sh", "-c", f'{setup} && exec "$@"', "sh"]


def run(*command):
    return subprocess.run(command, capture_output=True, text=True, timeout=60)


def finish(setup, priority, *command):
    result = run(*after(setup), PROGRAM, priority, "--wait", *command)
    assert result.returncode == 0, result
    return Job(result.stdout)


def modes(*paths):
    return [f"{os.stat(path).st_mode & 0o777:03o}" for path in paths]


def umask_and_limits(pid):
    return re.search("Umask:.*", read(f"/proc/{pid}/status"))[0], read(f"/proc/{pid}/limits")


def test_a_jobs_files_follow_its_callers_umask(scene):
    scene.serve(through=after("umask 022"))
    finish("umask 077", "bg", "touch", "a")
    finish("umask 002", "fg", "touch", "b")
    finish("umask 027", "bg", "mkdir", "c")
    assert modes("a", "b", "c") == ["600", "664", "750"], modes("a", "b", "c")


def test_the_daemons_files_dont(scene):
    scene.serve(through=after("umask 077"))
    job = finish("umask 000", "bg", "touch", "d")
    assert modes("d", job.log, "home", "home/logs") == ["666", "600", "700", "700"]


def test_a_job_gets_its_own_callers_limits(scene):
    scene.serve()
    show = ["sh", "-c", "ulimit -S -t; ulimit -H -t; ulimit -v"]
    capped = finish("ulimit -S -t 100 && ulimit -H -t 200", "bg", *show)
    assert read(capped.log).split() == ["100", "200", "unlimited"], read(capped.log)
    assert read(finish("true", "bg", *show).log).split() == ["unlimited"] * 3


def test_a_refused_launch_leaves_nothing_behind(scene):
    daemon = scene.serve(through=after("umask 027"))
    at_start = umask_and_limits(daemon.pid)
    result = run(*after("umask 000 && ulimit -t 100"), PROGRAM, "bg", "no-such-program")
    assert result.returncode == 1 and "can't run no-such-program" in result.stderr, result
    assert umask_and_limits(daemon.pid) == at_start and not os.listdir("home/logs")
    finish("umask 022", "bg", "touch", "e")
    assert modes("e") == ["644"]


run_tests(globals())
