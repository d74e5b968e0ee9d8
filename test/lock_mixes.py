#!/usr/bin/env python3
"""Compares the daemon with the kernel, on drawn mixes of locks and requests.

Nothing here knows which locks clash. For each holder and each request, the kernel is asked by
trying just those two on a spare file. For a longer search, pass the first and last seeds.
"""
import os
import random
import re
import sys
import tempfile
import time
from dataclasses import dataclass, field

import locker as steps
from harness import Scene, eventually, locker, touch


@dataclass
class Party:
    role: str
    holds: list = field(default_factory=list)
    request: str = None


def in_child(work):
    """Whether `work` returns true in a new process, whose locks end with it."""
    pid = os.fork()
    if not pid:
        try:
            os._exit(int(work()))
        finally:
            os._exit(2)
    code = os.waitstatus_to_exitcode(os.waitpid(pid, 0)[1])
    assert code in (0, 1), "the trial failed"
    return code == 1


def would_wait(holder, party, step):
    """Asks the kernel whether `party` would wait at this step, if only `holder` had any locks."""
    def is_refused():
        if party is not holder:
            steps.files.clear()
        try:
            steps.take(step, waits=False)
        except BlockingIOError:
            return True
        return False

    def trial():
        os.chdir(spare)
        for each in holder.holds:
            steps.take(each, waits=False)
        return is_refused() if party is holder else in_child(is_refused)

    with tempfile.TemporaryDirectory() as spare:
        return in_child(trial)


def draw_step(draw, kinds, is_request):
    kind, file, is_shared = draw.choice(kinds), draw.choice("aaab"), draw.random() < 0.5
    if kind == "lease":
        action = "open" if is_request else "lease"
        return f"{action}{'-read' * is_shared} leased-{file}" + "'" * is_request
    if kind == "flock":
        # Through the same descriptor, Linux would first take away the flock that the party has.
        return f"{'shared' if is_shared else 'flock'} {file}" + "'" * is_request
    action = kind + "-read" * is_shared
    file += "'" * (is_request and draw.random() < 0.3)
    return f"{action} {file} {draw.randrange(8)} {draw.choice([1, 1, 2, 3, 0])}"


def reachable(start, waits):
    """Those at the end of a chain of one or more waits."""
    found = set()
    while more := {holder for waiter, holder in waits if waiter in found | {start}} - found:
        found |= more
    return found


def draw_mix(seed):
    """Returns the parties, and the pairs of positions at which one will wait for the other."""
    draw = random.Random(seed)
    kinds = draw.choice(MIXES)
    roles = ["fg", "bg", "bg", "bg"] + draw.choices(["fg", "bg", "bg", "outside"], k=4)
    parties = [Party(role) for role in draw.sample(roles, len(roles))]
    for party in parties:
        for _ in range(2):
            step = draw_step(draw, kinds, is_request=False)
            if not any(would_wait(holder, party, step) for holder in parties if holder.holds):
                party.holds.append(step)

    waits = set()
    for at, party in enumerate(parties):
        for _ in range(3 if party.role == "fg" or draw.random() < 0.6 else 0):
            step = draw_step(draw, kinds, is_request=True)
            more = {(at, n) for n, holder in enumerate(parties) if would_wait(holder, party, step)}

            # Linux refuses a POSIX request that would close a circle of them.
            posix = {(a, b) for a, b in waits | more if a != b and "posix" in (parties[a].request or step)}
            if more and at not in reachable(at, posix):
                party.request = step
                waits |= more
                break
    return parties, waits


def expected_status(parties, waits):
    jobs = [at for at, party in enumerate(parties) if party.role != "outside"]
    behind = {at: reachable(at, waits) for at in range(len(parties))}
    involved = set(jobs).union(*(behind[at] for at in jobs))
    circles = {frozenset(n for n in behind[at] if at in behind[n]) for at in involved}
    return {
        "waits": {(a, b) for a, b in waits if a in involved},
        "outside": {(a, b) for a, b in waits if a in involved and b not in jobs},
        "favored": {
            (at, urgent) for urgent in jobs for at in behind[urgent]
            if parties[urgent].role == "fg" and parties[at].role == "bg"
        },
        "deadlocks": {circle for circle in circles if len(circle) > 1}
        | {frozenset([a]) for a, b in waits if a == b and a in involved},
    }


def parse_status(text, by_pid, by_id):
    found = {"waits": set(), "outside": set(), "favored": set(), "deadlocks": set()}
    for line in text.splitlines():
        jobs = [by_id[int(id)] for id in re.findall(r"job (\d+)", line)]
        if line.startswith("deadlock:"):
            outsiders = [by_pid[int(pid)] for pid in re.findall(r"process (\d+)", line)]
            found["deadlocks"].add(frozenset(jobs + outsiders))
        elif " waits for " in line:
            pair = tuple(by_pid[int(pid)] for pid in re.findall(r"pid (\d+)", line))
            found["waits"].add(pair)
            if line.startswith("outside holder:"):
                found["outside"].add(pair)
        elif "favored for" in line:
            found["favored"] |= {(by_id[int(line.split()[0])], urgent) for urgent in jobs}
    return found


def check_mix(scene, seed):
    parties, waits = draw_mix(seed)
    expected = expected_status(parties, waits)
    scene.serve("--pause", "80ms", "--run", "80ms")
    jobs, by_pid = {}, {}
    for at, party in enumerate(parties):
        request = [party.request, "touch granted"] if party.request else []
        command = locker(*party.holds, f"touch ready{at}", "await go", *request)
        if party.role == "outside":
            by_pid[scene.spawn(*command).pid] = at
        else:
            jobs[at] = scene.launch(party.role, *command)
            by_pid[jobs[at].pid] = at
        eventually(lambda: os.path.exists(f"ready{at}"), "the party has its locks")
    touch("go")

    by_id = {job.id: at for at, job in jobs.items()}
    favored = {at for at, _ in expected["favored"]}
    throttled = {at for at in jobs if parties[at].role == "bg"} - favored
    seen = {}

    def agrees_for_two_turns():
        stopped, end = set(), time.monotonic() + 0.2
        while time.monotonic() < end:
            seen.update(parse_status(scene.status(), by_pid, by_id))
            if seen != expected:
                return False
            stopped |= {at for at, job in jobs.items() if not job.is_free()}
        return stopped == throttled

    try:
        eventually(agrees_for_two_turns, "the daemon agrees with the kernel")
        assert not os.path.exists("granted"), "a request didn't have to wait"
    except AssertionError:
        print(f"seed {seed}", *enumerate(parties), f"expected {expected}", f"saw {seen}", sep="\n")
        raise
    return expected


MIXES = [["flock"], ["posix"], ["lease"], ["flock", "posix", "lease"]]

first, last = map(int, sys.argv[1:] or [1, 30])
results = []
for seed in range(first, last + 1):
    with Scene() as scene:
        results.append(check_mix(scene, seed))

# The draws are no use unless they have some of everything.
counts = {topic: sum(bool(result[topic]) for result in results) for topic in results[0]}
print(counts)
assert sys.argv[1:] or min(counts.values()) >= 5
