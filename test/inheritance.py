#!/usr/bin/env python3
"""A job starts with its caller's umask and limits.

None of these limits the address space, since the program reserves that by the machine's size.
"""
import os
import random
import re
import resource
import subprocess
from concurrent.futures import ThreadPoolExecutor

from harness import PROGRAM, Job, read, run_tests


def after(setup):
    """The start of a command that runs the rest after this line of shell."""
    return ["sh", "-c", f'{setup} && exec "$@"', "sh"]


def run(*command):
    return subprocess.run(command, capture_output=True, text=True, timeout=60)


def finish(setup, priority, *command):
    result = run(*after(setup), PROGRAM, priority, "--wait", *command)
    assert result.returncode == 0, result
    return Job(result.stdout)


def modes(*paths):
    return [f"{os.stat(path).st_mode & 0o777:03o}" for path in paths]


def umask_and_limits(pid):
    return re.search("Umask:.*", read(f"/proc/{pid}/status"))[0], read(f"/proc/{pid}/limits")


def test_a_jobs_files_follow_its_callers_umask(scene):
    scene.serve(through=after("umask 022"))
    finish("umask 077", "bg", "touch", "a")
    finish("umask 002", "fg", "touch", "b")
    finish("umask 027", "bg", "mkdir", "c")
    assert modes("a", "b", "c") == ["600", "664", "750"], modes("a", "b", "c")


def test_the_daemons_files_dont(scene):
    scene.serve(through=after("umask 077"))
    job = finish("umask 000", "bg", "touch", "d")
    assert modes("d", job.log, "home", "home/logs") == ["666", "600", "700", "700"]


def test_a_job_gets_its_own_callers_limits(scene):
    scene.serve()
    show = ["sh", "-c", "ulimit -S -t; ulimit -H -t; ulimit -v"]
    capped = finish("ulimit -S -t 100 && ulimit -H -t 200", "bg", *show)
    assert read(capped.log).split() == ["100", "200", "unlimited"], read(capped.log)
    assert read(finish("true", "bg", *show).log).split() == ["unlimited"] * 3


def test_a_refused_launch_leaves_nothing_behind(scene):
    daemon = scene.serve(through=after("umask 027"))
    at_start = umask_and_limits(daemon.pid)
    result = run(*after("umask 000 && ulimit -t 100"), PROGRAM, "bg", "no-such-program")
    assert result.returncode == 1 and "can't run no-such-program" in result.stderr, result
    assert umask_and_limits(daemon.pid) == at_start and not os.listdir("home/logs")
    finish("umask 022", "bg", "touch", "e")
    assert modes("e") == ["644"]


# The least that's drawn for each limit, which leaves room for the program itself to run.
FLOORS = dict(cpu=100, data=1 << 46, stack=1 << 20, fsize=1 << 20, core=0, memlock=0, nproc=1 << 14, nofile=64)

# Prints the umask and the limits of a child, as Linux shows them.
SHOW = ["grep", "-h", "-e", "^Umask", "-e", "^Max", "/proc/self/status", "/proc/self/limits"]


def draw_limits(draw):
    limits = {}
    for name, floor in FLOORS.items():
        most = resource.getrlimit(getattr(resource, f"RLIMIT_{name.upper()}"))[1] % (1 << 64)
        low, high = min(floor, most), min(most, floor * 100 + 1000)
        limits[name] = sorted(draw.choice([most, low, draw.randint(low, high)]) for _ in range(2))
    return limits


def under(umask, limits):
    return [*after(f"umask {umask:o}"), "prlimit", *(f"--{name}={soft}:{hard}" for name, (soft, hard) in limits.items())]


def test_drawn_callers_at_once_each_get_what_they_would_have_without_the_daemon(scene):
    with open("broken", "w") as script:
        script.write("#!/no/such/interpreter\n")
    os.chmod("broken", 0o755)

    def call(seed):
        draw = random.Random(seed)
        umask, limits = draw.randrange(0o1000), draw_limits(draw)
        command = draw.choice([SHOW, SHOW, SHOW, ["no-such-program"], ["./broken"]])
        result = run(*under(umask, limits), PROGRAM, draw.choice(["fg", "bg"]), "--wait", *command)
        assert result.returncode == (0 if command == SHOW else 1), (seed, result)
        if command == SHOW:
            most = {name: [min(limit, ceilings[name]) for limit in pair] for name, pair in limits.items()}
            expected, log = run(*under(umask, most), *SHOW).stdout, Job(result.stdout).log
            assert read(log) == expected and modes(log) == ["600"], (seed, read(log), expected, modes(log))

    for round in range(4):
        draw = random.Random(f"daemon {round}")
        own = draw_limits(draw)
        start = under(draw.randrange(0o100), own)
        may_raise = run("prlimit", "--core=0", "prlimit", "--core=1", "true").returncode == 0
        ceilings = {name: 1 << 64 if may_raise else hard for name, (_, hard) in own.items()}
        daemon = scene.serve(through=start)
        at_start = umask_and_limits(daemon.pid)
        with ThreadPoolExecutor(8) as pool:
            list(pool.map(call, range(30 * round, 30 * round + 30)))
        assert umask_and_limits(daemon.pid) == at_start
        daemon.terminate()
        assert daemon.wait(20) == 0


run_tests(globals())
