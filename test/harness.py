"""Helpers for the scripts that run the built program, $PROGRAM, on the real kernel."""
import contextlib
import fcntl
import os
import re
import signal
import subprocess
import sys
import tempfile
import time
from collections import namedtuple

PROGRAM = os.environ["PROGRAM"]


def eventually(condition, what, seconds=20):
    deadline = time.monotonic() + seconds
    while not (result := condition()):
        assert time.monotonic() < deadline, f"never happened: {what}"
        time.sleep(0.01)
    return result


def promptly(condition, what):
    start = time.monotonic()
    eventually(condition, what)
    assert (took := time.monotonic() - start) < 0.5, f"it took {took:.2f} s until {what}"


def steadily(condition, what, seconds=0.4):
    deadline = time.monotonic() + seconds
    while time.monotonic() < deadline:
        assert condition(), f"didn't last: {what}"
        time.sleep(0.01)


def read(path):
    with open(path, errors="replace") as file:
        return file.read()


def touch(path):
    open(path, "w").close()


def locker(*steps):
    """A command that takes these steps, which locker.py describes."""
    return [sys.executable, "-S", os.path.join(os.path.dirname(__file__), "locker.py"), *steps]


def throttle(*arguments, **options):
    return subprocess.run([PROGRAM, *arguments], capture_output=True, text=True, timeout=60, **options)


def stat(id):
    return read(f"/proc/{id}/stat").rpartition(")")[2].split()


def processes():
    """The pid, state and session of each live process."""
    for name in filter(str.isdigit, os.listdir("/proc")):
        with contextlib.suppress(FileNotFoundError, ProcessLookupError, IndexError):
            fields = stat(name)
            if fields[0] == "Z":
                # Another thread may have outlived the first.
                fields = stat(os.listdir(f"/proc/{name}/task")[-1])
            if fields[0] not in "ZX":
                yield int(name), fields[0], int(fields[3])


def cpu_over(seconds, *measured, after=0.5):
    """The CPU time that each of these processes, or jobs' commands, uses once things have settled."""
    def ticks():
        return [sum(map(int, stat(each.pid)[11:13])) for each in measured]

    time.sleep(after)
    before = ticks()
    time.sleep(seconds)
    return [(end - start) / os.sysconf("SC_CLK_TCK") for start, end in zip(before, ticks())]


Row = namedtuple("Row", "id pid priority state")


class Job:
    def __init__(self, announcement):
        words = announcement.replace(",", "").split()
        self.id, self.pid, self.log = int(words[1]), int(words[4]), words[-1]

    def states(self):
        return [state for _, state, session in processes() if session == self.pid]

    def is_frozen(self):
        return set(self.states()) == {"T"}

    def is_free(self):
        return "T" not in self.states()


class Scene:
    """A fresh working folder. Whatever is started in it is killed at the end.

    Scripts run side by side, and every daemon sees all of their locks and processes. So a scene that
    measures time is `alone`, and waits until no other is going on.
    """

    def __init__(self, alone=False):
        self.alone = alone

    def __enter__(self):
        self.turn = open(__file__)
        fcntl.flock(self.turn, fcntl.LOCK_EX if self.alone else fcntl.LOCK_SH)
        self.folder = tempfile.TemporaryDirectory()
        self.children = []
        self.jobs = []
        os.chdir(self.folder.name)
        os.environ["THROTTLE_DIR"] = os.path.abspath("home")
        return self

    def __exit__(self, failure, *_):
        if failure and os.path.exists("daemon.log"):
            print(read("daemon.log"))
        sessions = {each.pid for each in self.jobs + self.children}
        while left := [pid for pid, _, session in processes() if session in sessions]:
            for pid in left:
                with contextlib.suppress(ProcessLookupError):
                    os.kill(pid, signal.SIGKILL)
        for child in self.children:
            child.wait()
        os.chdir("/")
        self.folder.cleanup()
        self.turn.close()

    def spawn(self, *command, **options):
        self.children.append(subprocess.Popen(command, start_new_session=True, **options))
        return self.children[-1]

    def serve(self, *options, stderr=None, through=()):
        with open("daemon.log", "a") as log:
            daemon = self.spawn(*through, PROGRAM, "serve", *options, stderr=stderr or log)
        eventually(lambda: throttle("status").returncode == 0, "the daemon answers")
        return daemon

    def launch(self, priority, *command):
        result = throttle(priority, *command)
        assert result.returncode == 0, result
        self.jobs.append(Job(result.stdout))
        return self.jobs[-1]

    def launch_waiting(self, priority, *command, **options):
        """Returns a caller of `--wait`, which goes on running, and its job."""
        caller = self.spawn(PROGRAM, priority, "--wait", *command, stdout=subprocess.PIPE, text=True, **options)
        self.jobs.append(Job(caller.stdout.readline()))
        return caller, self.jobs[-1]

    def holder(self, kind, file, *steps):
        """Launches a background job, and returns once it has this lock."""
        ready = f"ready{len(self.jobs)}"
        job = self.launch("bg", *locker(f"{kind} {file}", f"touch {ready}", *steps))
        eventually(lambda: os.path.exists(ready), f"{file} is locked")
        return job

    def lease_holder(self, file, *then_locks):
        """Launches a job that gives its lease up when it's asked, once it has taken these flocks."""
        job = self.launch("bg", sys.executable, "-c", """
import fcntl, os, signal, sys, time
def give_up(*_):
    for name in sys.argv[2:]:
        fcntl.flock(open(name), fcntl.LOCK_EX)
    os.close(file)
file = os.open(sys.argv[1], os.O_RDONLY)
signal.signal(signal.SIGIO, give_up)
fcntl.fcntl(file, fcntl.F_SETLEASE, fcntl.F_WRLCK)
print("leased", flush=True)
time.sleep(600)
""", file, *then_locks)
        eventually(lambda: read(job.log), "the job has its lease")
        return job

    def status(self):
        result = throttle("status")
        assert result.returncode == 0, result
        return result.stdout

    def rows(self):
        """The status's table of jobs."""
        lines = self.status().partition("\n\n")[0].splitlines()[1:]
        return [Row(*re.split("  +", line)[:4]) for line in lines]

    def states(self):
        """What the status says of each job, by its number."""
        return {int(row.id): row.state for row in self.rows()}


def run_tests(names, alone=False):
    for name, test in list(names.items()):
        if name.startswith("test_"):
            print(name, flush=True)
            with Scene(alone) as scene:
                test(scene)
