#!/usr/bin/env python3
"""Jobs that have 15,000 files open, for which the daemon has to be both cheap and prompt."""
import os
import resource
import signal
import sys
import time

from harness import Scene, cpu_over, eventually, locker, promptly, run_tests, steadily, touch

HOARD = "hoard 15000"


def expect_cheap(daemon, seconds):
    [used] = cpu_over(seconds, daemon, after=1)
    assert (share := used / seconds) < 1 / 3, f"the daemon used {share:.0%} of a core"


def test_a_contested_flock_costs_little_and_is_still_followed(scene):
    daemon = scene.serve()
    steps = [HOARD, "flock L", "touch ready", "await fork", "fork", "touch forked", "await close", "release L"]
    holder = scene.launch("bg", *locker(*steps))
    eventually(lambda: os.path.exists("ready"), "it has the lock")
    waiter = scene.launch("bg", "flock", "L", "true")
    scene.launch("fg", "sleep", "600")
    expect_cheap(daemon, seconds=5)
    assert scene.states()[holder.id] == "throttled" and scene.states()[waiter.id] == "throttled"

    urgent = scene.launch("fg", "flock", "L", "true")
    is_favored = lambda: scene.states()[holder.id] == f"favored for job {urgent.id}"
    promptly(is_favored, "it's favored")
    touch("fork")
    steadily(lambda: is_favored() and holder.is_free(), "it stays favored", seconds=1)
    assert os.path.exists("forked")

    touch("close")
    eventually(lambda: not urgent.states(), "the foreground finishes")
    promptly(lambda: scene.states()[holder.id] == "throttled", "it's throttled again")


def test_relief_follows_a_lock_that_is_sent_to_another_job(scene):
    scene.serve()
    for kind in "flock", "ofd":
        sender = scene.holder(kind, kind, f"await send-{kind}", f"send {kind}", f"await close-{kind}", f"release {kind}")
        receiver = scene.launch("bg", *locker(HOARD, f"receive {kind}", f"touch has-{kind}"))
        eventually(lambda: os.path.exists(f"{kind}.socket"), "the receiver is ready")
        urgent = scene.launch("fg", *locker(f"{kind} {kind}"))
        eventually(lambda: scene.states()[sender.id] == f"favored for job {urgent.id}", "the sender is favored")
        assert scene.states()[receiver.id] == "throttled"

        touch(f"send-{kind}")
        eventually(lambda: os.path.exists(f"has-{kind}"), "they share the lock")
        promptly(lambda: scene.states()[receiver.id] == f"favored for job {urgent.id}", "the receiver is favored")
        touch(f"close-{kind}")
        promptly(lambda: scene.states()[sender.id] == "throttled", "the sender is throttled")
        assert scene.states()[receiver.id] == f"favored for job {urgent.id}"
        for job in urgent, receiver:
            os.kill(job.pid, signal.SIGKILL)


def test_a_hundred_needs_cost_little_and_are_still_followed(scene):
    daemon = scene.serve()
    steps = [HOARD, "flock L", "touch ready", "await close", "release L"]
    holder = scene.launch("bg", *locker(*steps))
    eventually(lambda: os.path.exists("ready"), "it has the lock")
    scene.launch("fg", "--needs", "L", *[f"--needs=hoard{n}" for n in range(99)], "sleep", "600")
    promptly(lambda: scene.states()[holder.id] == "favored for job 2", "it's favored")
    expect_cheap(daemon, seconds=5)

    touch("close")
    promptly(lambda: scene.states()[holder.id] == "throttled", "it's throttled again")


def test_a_hundred_needs_that_all_have_a_lock_in_their_way_cost_little(scene):
    daemon = scene.serve()
    steps = [f"{['flock', 'posix', 'ofd', 'lease'][n % 4]} L{n}" for n in range(99)]
    holder = scene.launch("bg", *locker(HOARD, *steps, "touch ready", "await go", "ofd L99"))
    eventually(lambda: os.path.exists("ready"), "it has the locks")
    scene.launch("fg", *[f"--needs=L{n}" for n in range(100)], "sleep", "600")
    expect_cheap(daemon, seconds=1.5)

    touch("go")
    promptly(lambda: scene.status().count(f"held by job {holder.id}") == 100, "the last lock's holder is found")


def check_lock_under_a_high_number(scene, delay):
    scene.serve("--pause", "100ms", "--run", "1h")
    scene.spawn(*locker("flock a", "touch locked", "await go", "send a"))
    eventually(lambda: os.path.exists("locked"), "the outsider has the lock")
    job = scene.launch("bg", *locker(HOARD, "receive a", "move a 15500", "close 7000", "touch moved", "release moved"))
    eventually(lambda: os.path.exists("a.socket"), "the job is ready")
    scene.launch("fg", "flock", "a", "true")
    time.sleep(delay)
    touch("go")
    eventually(lambda: os.path.exists("moved"), "the job has the lock")
    promptly(lambda: scene.states()[job.id] == "favored for job 2", "it's favored")


def in_the_holder(scene, kind):
    scene.holder(kind, "L", HOARD, "touch hoarded")


def in_fifteen_jobs(scene, kind):
    scene.holder(kind, "L")
    for _ in range(15):
        scene.holder("hoard", "1000")
    touch("hoarded")


def on_the_locked_file_in_a_busy_job(scene, kind):
    scene.holder(kind, "L")
    scene.launch("fg", sys.executable, "-c", """
import os
files = [os.open("L", os.O_RDONLY) for _ in range(15000)]
while True:
    open("hoarded", "w").close()
""")


def check_cost(scene, held, wanted, priority, hoard):
    daemon = scene.serve()
    hoard(scene, held)
    eventually(lambda: os.path.exists("hoarded"), "the files are open")
    scene.launch(priority, *locker(f"{wanted} L"))
    eventually(lambda: "waits for" in scene.status(), "the wait is seen")
    scene.launch("fg", "sleep", "600")
    expect_cheap(daemon, seconds=1.5)


most = resource.getrlimit(resource.RLIMIT_NOFILE)[1]
if most < 16_000:
    with open(os.environ["SKIP_FILE"], "w") as skip:
        skip.write(f"a process may only open {most} files here")
    sys.exit()
resource.setrlimit(resource.RLIMIT_NOFILE, (most, most))
run_tests(globals(), alone=True)
for delay in 2, 2.08, 2.16, 2.24:
    with Scene(alone=True) as scene:
        check_lock_under_a_high_number(scene, delay)
for case in [
    ("flock", "flock", "fg", in_the_holder),
    ("lease", "open", "fg", in_the_holder),
    ("ofd", "ofd", "bg", in_the_holder),
    ("ofd", "posix", "fg", in_fifteen_jobs),
    ("posix", "ofd", "bg", in_fifteen_jobs),
    ("flock", "flock", "bg", on_the_locked_file_in_a_busy_job),
    ("ofd", "ofd", "fg", on_the_locked_file_in_a_busy_job),
]:
    print(*case[:3], case[3].__name__, flush=True)
    with Scene(alone=True) as scene:
        check_cost(scene, *case)
