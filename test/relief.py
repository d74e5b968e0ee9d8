#!/usr/bin/env python3
"""Relief, with real locks. With a pause of an hour, a background job only runs if it's favored."""
import os

from harness import eventually, locker, run_tests, stat, steadily, touch


def freeze_all(scene):
    background = list(scene.jobs)
    scene.launch("fg", "sleep", "600")
    eventually(lambda: all(job.is_frozen() for job in background), "the jobs are stopped")


def expect_states(free, frozen):
    def holds():
        return all(job.is_free() for job in free) and all(job.is_frozen() for job in frozen)

    eventually(holds, "the right jobs run")
    steadily(holds, "the right jobs run")


def test_a_holder_runs_until_it_lets_go_of_any_kind_of_lock(scene):
    scene.serve("--pause", "1h")
    pairs = [("flock", "flock"), ("posix", "posix"), ("ofd", "ofd"), ("posix", "ofd"), ("ofd", "posix"), ("lease", "open")]
    holders = [scene.holder(held, n, f"await go{n}", f"release {n}") for n, (held, _) in enumerate(pairs)]
    freeze_all(scene)
    for n, (_, wanted) in enumerate(pairs):
        urgent = scene.launch("fg", *locker(f"{wanted} {n}", f"touch done{n}"))
        expect_states([holders[n]], holders[:n] + holders[n + 1 :])
        assert f"favored for job {urgent.id}" in scene.status()
        touch(f"go{n}")
        eventually(lambda: os.path.exists(f"done{n}"), "the foreground gets the lock")
        eventually(holders[n].is_frozen, "the job is throttled again")


def test_relief_follows_a_chain_of_stopped_jobs(scene):
    scene.serve("--pause", "1h")
    last = scene.holder("posix", "c", "await go", "release c")
    middle = scene.holder("ofd", "b", "posix c", "release b")
    # This one only asks for its second lock once it has been favored.
    first = scene.holder("flock", "a", "await next", "ofd b", "release a")
    unrelated = [scene.holder("flock", "x"), scene.holder("flock", "y", "flock x")]
    freeze_all(scene)

    urgent = scene.launch("fg", *locker("flock a", "touch done"))
    expect_states([first], [middle, last] + unrelated)
    touch("next")
    expect_states([first, middle, last], unrelated)
    assert scene.status().count(f"favored for job {urgent.id}") == 3

    touch("go")
    eventually(lambda: os.path.exists("done"), "the foreground gets the lock")
    expect_states([], [first, middle, last] + unrelated)


def test_every_reader_is_favored_but_not_other_ranges_or_open_files(scene):
    scene.serve("--pause", "1h")
    readers = [scene.holder("shared", "a") for _ in range(3)]
    near, far = scene.holder("ofd", "b 0 10"), scene.holder("ofd", "b 10 10")
    bystanders = [far, scene.holder("open", "a"), scene.holder("posix", "a"), scene.holder("open", "b", "ofd b 10 1")]
    freeze_all(scene)
    scene.launch("fg", *locker("flock a"))
    scene.launch("fg", *locker("posix b 5 5"))
    expect_states(readers + [near], bystanders)


def test_a_shells_flock_is_traced_though_the_process_that_took_it_has_gone(scene):
    scene.serve("--pause", "1h")
    job = scene.launch("bg", "sh", "-c", "exec 9> a; flock 9; : > ready; timeout 600 sleep 600")
    eventually(lambda: os.path.exists("ready"), "the shell has the lock")
    freeze_all(scene)
    scene.launch("fg", "sh", "-c", "timeout 600 flock a true")
    expect_states([job], [])


def test_a_chain_goes_on_through_an_outsider(scene):
    scene.serve("--pause", "1h")
    job = scene.holder("flock", "b")
    freeze_all(scene)
    scene.spawn("flock", "a", "sh", "-c", ": > ready; flock b true")
    eventually(lambda: os.path.exists("ready"), "the outsider has the lock")
    expect_states([], [job])
    scene.launch("fg", "flock", "a", "true")
    expect_states([job], [])


def test_relief_ends_if_the_foreground_gives_up(scene):
    scene.serve("--pause", "1h")
    job = scene.holder("flock", "a")
    freeze_all(scene)
    scene.launch("fg", "sh", "-c", "flock -w 2 a true; sleep 600")
    eventually(job.is_free, "it's favored")
    eventually(job.is_frozen, "it's throttled again")


def test_a_holder_whose_first_thread_has_ended_is_favored(scene):
    scene.serve("--pause", "1h")
    job = scene.holder("ofd", "a", "thread")
    eventually(lambda: stat(job.pid)[0] == "Z", "the first thread ends")
    freeze_all(scene)
    scene.launch("fg", *locker("ofd a"))
    expect_states([job], [])


run_tests(globals())
