#!/usr/bin/env python3
"""Compares the daemon with the kernel, on drawn mixes of locks, requests and needs.

Nothing here knows which locks clash. For each holder and each request, the kernel is asked by
trying just those two on a spare file. For a longer search, pass the first and last seeds.
"""
import os
import random
import re
import sys
import tempfile
import time
from dataclasses import dataclass, field

import locker as steps
from harness import Scene, eventually, locker, touch

MIXES = [["flock"], ["posix"], ["lease"], ["ofd"], ["posix", "ofd"], ["flock", "posix", "lease", "ofd"]]


@dataclass
class Party:
    role: str
    holds: list = field(default_factory=list)
    request: str = None
    options: list = field(default_factory=list)


def in_child(work):
    """Whether `work` returns true in a new process, whose locks end with it."""
    pid = os.fork()
    if not pid:
        try:
            os._exit(int(work()))
        finally:
            os._exit(2)
    code = os.waitstatus_to_exitcode(os.waitpid(pid, 0)[1])
    assert code in (0, 1), "the trial failed"
    return code == 1


def would_wait(holder, party, step):
    """Asks the kernel whether `party` would wait at this step, if only `holder` had any locks."""
    def is_refused():
        if party is not holder:
            steps.files.clear()
        try:
            steps.take(step, waits=False)
        except BlockingIOError:
            return True
        return False

    def trial():
        os.chdir(spare)
        for each in holder.holds:
            steps.take(each, waits=False)
        return is_refused() if party is holder else in_child(is_refused)

    with tempfile.TemporaryDirectory() as spare:
        return bool(holder.holds) and in_child(trial)


def draw_step(draw, kinds, is_request):
    kind, file, is_shared = draw.choice(kinds), draw.choice("aaab"), draw.random() < 0.5
    if kind == "lease":
        action = "open" if is_request else "lease"
        return f"{action}{'-read' * is_shared} leased-{file}" + "'" * is_request
    if kind == "flock":
        # Through the same descriptor, Linux would first take away the flock that the party has.
        return f"{'shared' if is_shared else 'flock'} {file}" + "'" * is_request
    action = kind + "-read" * is_shared
    file += "'" * (is_request and draw.random() < 0.3)
    return f"{action} {file} {draw.randint(1, 8)} {draw.choice([1, 1, 2, 3, 0])}"


def reachable(start, waits):
    """Those at the end of a chain of one or more waits."""
    found = set()
    while more := {holder for waiter, holder in waits if waiter in found | {start}} - found:
        found |= more
    return found


def draw_mix(seed):
    """Returns the parties, and the pairs of positions at which one will wait for the other."""
    draw = random.Random(seed)
    kinds = MIXES[seed % len(MIXES)]
    roles = ["fg", "bg", "bg", "bg"] + draw.choices(["fg", "bg", "bg", "outside"], k=4)
    parties = [Party(role) for role in draw.sample(roles, len(roles))]
    for party in parties:
        for _ in range(2):
            step = draw_step(draw, kinds, is_request=False)
            # NOTES.md says why an outsider's OFD lock has no known holder, and reports.py tests that.
            if party.role == "outside":
                step = step.replace("ofd", "posix")
            if not any(would_wait(holder, party, step) for holder in parties):
                party.holds.append(step)

    waits = set()
    for at, party in enumerate(parties):
        for _ in range(3 if party.role == "fg" or draw.random() < 0.6 else 0):
            step = draw_step(draw, kinds, is_request=True)
            more = {(at, n) for n, holder in enumerate(parties) if would_wait(holder, party, step)}

            # Linux refuses a POSIX request that would close a circle of them.
            posix = {(a, b) for a, b in waits | more if a != b and "posix" in (parties[a].request or step)}
            if more and at not in reachable(at, posix):
                party.request = step
                waits |= more
                break
    return parties, waits


def draw_needs(seed, parties):
    """Gives the jobs needs. Returns a position, a file, a holder's position and a kind for each line."""
    draw = random.Random(f"needs {seed}")
    files = sorted({step.split()[1] for party in parties for step in party.holds})
    probes = {"--needs": ["flock", "posix", "open"], "--needs-shared": ["shared", "posix-read", "open-read"]}
    lines = set()
    for at, party in enumerate(parties):
        for _ in range(draw.choice([0, 1, 2]) if party.role != "outside" else 0):
            option, file = draw.choice(list(probes)), draw.choice(files)
            party.options += [option, file]
            for kind, action in zip(["flock", "record", "lease"], probes[option]):
                if (kind == "lease") == file.startswith("leased"):
                    lines |= {
                        (at, file, n, kind) for n, holder in enumerate(parties)
                        if n != at and would_wait(holder, party, f"{action} {file}")
                    }
    return lines


def links(needs):
    return {(job, holder) for job, _, holder, _ in needs}


def rivals(parties, at):
    """Those whose OFD requests are on the same file as this party's, if that's an OFD request."""
    files = [re.findall(r"^ofd\S* (\w)", party.request or "") for party in parties]
    return [party for n, party in enumerate(parties) if n != at and files[at] and files[n] == files[at]]


def possible_waits(parties, waits):
    """Linux doesn't say which of a file's OFD requests is whose, so each may be any rival's."""
    found = set(waits)
    for at, party in enumerate(parties):
        for rival in rivals(parties, at):
            action, _, *extent = rival.request.split()
            step = " ".join([action, party.request.split()[1], *extent])
            found |= {(at, n) for n, holder in enumerate(parties) if would_wait(holder, party, step)}
    return found


def holding_jobs_up(parties, waits, needs):
    jobs = {at for at, party in enumerate(parties) if party.role != "outside"}
    involved = jobs.union(*(reachable(at, waits | links(needs)) for at in jobs))
    return {(waiter, holder) for waiter, holder in waits if waiter in involved}


def favors(parties, waits):
    return {
        (at, urgent) for urgent, party in enumerate(parties) for at in reachable(urgent, waits)
        if party.role == "fg" and parties[at].role == "bg"
    }


def throttled(parties, waits):
    favored = {at for at, _ in favors(parties, waits)}
    return {at for at, party in enumerate(parties) if party.role == "bg"} - favored


def circles(waits):
    groups = {frozenset(n for n in reachable(at, waits) if at in reachable(n, waits)) for at, _ in waits}
    return {group for group in groups if len(group) > 1} | {frozenset([a]) for a, b in waits if a == b}


def parse_status(text, by_pid, by_id):
    topics = ["waits", "guessed waits", "outside", "favors", "deadlocks", "guessed deadlocks", "needs"]
    found = {topic: set() for topic in topics}
    for line in text.splitlines():
        jobs = [by_id[int(id)] for id in re.findall(r"job (\d+)", line)]
        guessed = "guessed " * ("may be" in line)
        if line.startswith("deadlock:"):
            outsiders = [by_pid[int(pid)] for pid in re.findall(r"process (\d+)", line)]
            found[guessed + "deadlocks"].add(frozenset(jobs + outsiders))
        elif " on inode " in line:
            pair = tuple(by_pid[int(pid)] for pid in re.findall(r"pid (\d+)", line))
            found[guessed + "waits"].add(pair)
            if line.startswith("outside holder:"):
                found["outside"].add(pair)
        elif need := re.search(r" needs .*/(.*), held by .*pid (\d+).*: (\w+)", line):
            kind = need[3] if need[3] in ("flock", "lease") else "record"
            found["needs"].add((jobs[0], need[1], by_pid[int(need[2])], kind))
        elif "favored for" in line:
            found["favors"] |= {(by_id[int(line.split()[0])], urgent) for urgent in jobs}
    return found


def is_covered(groups, others):
    return all(any(group <= other for other in others) for group in groups)


def is_right(seen, parties, waits, possible, needs):
    """Without two OFD requests on a file, `waits` and `possible` are the same, and this is exact."""
    shown = seen["waits"] | seen["guessed waits"]
    reported = seen["deadlocks"] | seen["guessed deadlocks"]
    return (
        holding_jobs_up(parties, waits, needs) <= shown <= holding_jobs_up(parties, possible, needs)
        and seen["needs"] == needs
        and seen["waits"] <= waits
        and all(rivals(parties, waiter) for waiter, _ in seen["guessed waits"])
        and seen["outside"] == {(a, b) for a, b in shown if parties[b].role == "outside"}
        and seen["favors"] == favors(parties, shown | links(needs))
        and seen["deadlocks"] == circles(seen["waits"])
        # A wrong guess may come and go too quickly to count toward a deadlock, but a real wait can't.
        and is_covered(seen["guessed deadlocks"], circles(shown) - seen["deadlocks"])
        and is_covered(circles(holding_jobs_up(parties, waits, needs)), reported)
    )


def check_mix(scene, seed, has_needs):
    parties, waits = draw_mix(seed)
    possible = possible_waits(parties, waits)
    needs = draw_needs(seed, parties) if has_needs else set()
    scene.serve("--pause", "80ms", "--run", "80ms")
    jobs, by_pid = {}, {}
    draw = random.Random(f"threads {seed}")
    for at, party in enumerate(parties):
        request = [party.request, "touch granted"] if party.request else []
        # It mustn't matter whether a process's first thread is still there.
        thread = ["thread"] * (draw.random() < 0.25)
        # Nor whether it has more files open than the daemon reads at each look.
        hoard = f"hoard {random.Random(f'files {seed} {at}').choice([0, 0, 300])}"
        command = locker(hoard, *party.holds, *thread, f"touch ready{at}", "await go", *request)
        if party.role == "outside":
            by_pid[scene.spawn(*command).pid] = at
        else:
            jobs[at] = scene.launch(party.role, *party.options, *command)
            by_pid[jobs[at].pid] = at
        eventually(lambda: os.path.exists(f"ready{at}"), "the party has its locks")
    if has_needs:
        # Linux hides a lone lease's kind once a writer is breaking it, so the daemon gets a look first.
        scene.status()
    touch("go")

    by_id = {job.id: at for at, job in jobs.items()}
    seen = {}

    def agrees_for_two_turns():
        stopped, end = set(), time.monotonic() + 0.2
        while time.monotonic() < end:
            seen.update(parse_status(scene.status(), by_pid, by_id))
            if not is_right(seen, parties, waits, possible, needs):
                return False
            stopped |= {at for at, job in jobs.items() if not job.is_free()}
        return throttled(parties, possible | links(needs)) <= stopped <= throttled(parties, waits | links(needs))

    try:
        eventually(agrees_for_two_turns, "the daemon agrees with the kernel")
        assert not os.path.exists("granted"), "a request didn't have to wait"
    except AssertionError:
        print(f"seed {seed}", *enumerate(parties), f"waits {waits}", f"needs {needs}", f"saw {seen}", sep="\n")
        raise
    return seen


def check_mixes(count, has_needs):
    first, last = map(int, sys.argv[1:] or [1, count])
    results = []
    for seed in range(first, last + 1):
        with Scene() as scene:
            results.append(check_mix(scene, seed, has_needs))

    # The draws are no use unless they have some of everything.
    topics = [topic for topic in results[0] if has_needs or topic != "needs"]
    counts = {topic: sum(bool(result[topic]) for result in results) for topic in topics}
    print(counts)
    assert sys.argv[1:] or all(counts[topic] >= 5 for topic in counts if "guessed" not in topic)


if __name__ == "__main__":
    check_mixes(30, has_needs=False)
