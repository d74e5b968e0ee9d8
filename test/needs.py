#!/usr/bin/env python3
"""Declared needs, with real locks. Each step has half a second to show."""
import os
import re
import signal
import sqlite3
import sys
import time

from harness import Job, eventually, promptly, read, run_tests, steadily, throttle, touch
from holding import hold


def expect_states(scene, *expected):
    states = lambda: [row.state for row in scene.rows() if row.priority == "background"]
    promptly(lambda: states() == list(expected), f"the background jobs are {expected}")


def notes(scene):
    """The lines below the table, with the working folder as /w, and without pids and names."""
    below = scene.status().partition("\n\n")[2].replace(os.getcwd(), "/w")
    return sorted(re.sub(r" \(pid \d+, [^)]+\)", "", below).splitlines())


def is_locked(name):
    return os.path.exists(name) and f":{os.stat(name).st_ino} " in read("/proc/locks")


def launch_holding(scene, name, command):
    job = scene.launch(*command.split())
    eventually(lambda: is_locked(name), f"{name} is locked")
    return job


def test_an_insert_gets_past_a_background_transaction(scene):
    scene.serve()
    sqlite3.connect("d").executescript("create table t(x)").connection.close()
    scene.launch("bg", sys.executable, "-c", """
import sqlite3, time
database = sqlite3.connect("d")
database.execute("insert into t values (1)")
open("begun", "w")
end = time.process_time() + 2
while time.process_time() < end: pass
database.commit()
time.sleep(600)
""")
    scene.launch("bg", "sleep", "30")
    eventually(lambda: os.path.exists("begun"), "the transaction begins")
    start = time.monotonic()
    insert = "import sqlite3; sqlite3.connect('d', timeout=5).executescript('insert into t values (2)')"
    client, _ = scene.launch_waiting("fg", "--needs", "d", sys.executable, "-c", insert)
    expect_states(scene, "favored for job 3", "throttled")
    assert notes(scene) == ["job 3 needs /w/d, held by job 1: POSIX lock"]
    assert client.wait(20) == 0 and time.monotonic() - start < 4


def test_in_wal_mode_a_writer_is_favored_and_an_idle_connection_is_not(scene):
    scene.serve()
    sqlite3.connect("d").executescript("pragma journal_mode=wal; create table t(x)").connection.close()
    code = """
import sqlite3, sys, time
database = sqlite3.connect("d")
print(database.execute(sys.argv[1]).fetchall(), flush=True)
time.sleep(600)
"""
    for statement in "select * from t", "insert into t values (1)":
        job = scene.launch("bg", sys.executable, "-c", code, statement)
        eventually(lambda: read(job.log), "the statement has run")
    scene.launch("fg", "--needs-shared", "d-shm", "sleep", "30")
    expect_states(scene, "throttled", "favored for job 3")


def test_in_wal_mode_a_lock_on_the_database_itself_takes_a_need_of_its_own(scene):
    scene.serve()
    sqlite3.connect("wal.db").executescript("pragma journal_mode=wal; create table t(x)").connection.close()
    job = scene.launch("bg", sys.executable, "-c", """
import sqlite3, time
database = sqlite3.connect("wal.db")
database.executescript("pragma locking_mode=exclusive; insert into t values (1)")
print("inserted", flush=True)
time.sleep(600)
""")
    eventually(lambda: read(job.log), "the insert has run")
    hold(job)
    scene.launch(*"fg --needs-shared wal.db-shm sleep 99".split())
    steadily(lambda: scene.states()[1] == "held", "that need isn't enough", seconds=0.5)
    scene.launch(*"fg --needs-shared wal.db-shm --needs-shared wal.db sleep 99".split())
    expect_states(scene, "favored for job 3")
    assert notes(scene) == ["job 3 needs /w/wal.db, held by job 1: POSIX lock"]


def test_a_shared_need_only_minds_exclusive_locks(scene):
    scene.serve()
    scene.holder("shared", "a")
    scene.holder("ofd", "a 10 10", "await go", "unlock-ofd a")
    scene.holder("open", "a")
    scene.launch(*"fg --needs-shared a sleep 30".split())
    expect_states(scene, "throttled", "favored for job 4", "throttled")

    both = scene.launch(*"fg --needs-shared a --needs a sleep 30".split())
    expect_states(scene, "favored for job 5", "favored for job 4, job 5", "throttled")
    assert notes(scene) == [
        "job 4 needs /w/a, held by job 2: OFD lock",
        "job 5 needs /w/a, held by job 1: flock",
        "job 5 needs /w/a, held by job 2: OFD lock",
    ]

    os.kill(both.pid, signal.SIGKILL)
    expect_states(scene, "throttled", "favored for job 4", "throttled")
    touch("go")
    expect_states(scene, "throttled", "throttled", "throttled")


def test_needs_and_waits_mix_in_a_chain(scene):
    scene.serve()
    launch_holding(scene, "c", "bg flock c sleep 30")
    launch_holding(scene, "b", "bg --needs c flock b sleep 30")
    launch_holding(scene, "a", "bg flock a flock b true")
    eventually(lambda: "waits for" in scene.status(), "job 3 waits")
    scene.launch("fg", "sleep", "30")
    expect_states(scene, *["throttled"] * 3)

    scene.launch(*"fg --needs a sleep 30".split())
    expect_states(scene, *["favored for job 5"] * 3)
    steadily(lambda: all(job.is_free() for job in scene.jobs), "they all run", seconds=1)


def test_a_need_follows_its_path(scene):
    scene.serve()
    for name in "xy":
        launch_holding(scene, name, f"bg flock {name} sleep 30")
    scene.launch(*"fg --needs n sleep 30".split())
    expect_states(scene, "throttled", "throttled")
    assert not os.path.lexists("n")

    os.link("x", "n")
    expect_states(scene, "favored for job 3", "throttled")
    assert notes(scene) == ["job 3 needs /w/n, held by job 1: flock"]
    os.system("ln -sf y n")
    expect_states(scene, "throttled", "favored for job 3")
    os.system("rm n; ln -s n n")
    expect_states(scene, "throttled", "throttled")


def test_jobs_that_need_each_others_locks_arent_in_a_deadlock(scene):
    scene.serve()
    launch_holding(scene, "a", "bg --needs a flock -s a sleep 30")
    scene.launch(*"fg --needs a flock -s a sleep 30".split())
    expect_states(scene, "favored for job 2")
    time.sleep(2)
    assert notes(scene) == ["job 1 needs /w/a, held by job 2: flock", "job 2 needs /w/a, held by job 1: flock"]
    assert "deadlock" not in read("daemon.log")


def test_a_need_disturbs_no_outsider_lease_or_pipe(scene):
    scene.serve()
    # Signals are blocked, so that any that's sent stays pending. A SIGCONT would follow a SIGSTOP.
    code = """
import fcntl, os, signal, sys, time
signal.pthread_sigmask(signal.SIG_BLOCK, signal.valid_signals())
file = os.open(sys.argv[1], os.O_RDWR | os.O_CREAT)
exec(sys.argv[2])
time.sleep(600)
"""
    outsider = scene.spawn(sys.executable, "-c", code, "a", "fcntl.flock(file, fcntl.LOCK_EX)")
    leaser = scene.launch("bg", sys.executable, "-c", code, "b", "fcntl.fcntl(file, fcntl.F_SETLEASE, fcntl.F_WRLCK)")
    eventually(lambda: is_locked("a") and is_locked("b"), "both have their locks")
    os.mkfifo("p")
    before = [os.stat(name).st_ctime_ns for name in "abp"]
    scene.launch("bg", "sleep", "30")
    promptly(lambda: scene.launch(*"fg --needs a --needs b --needs p sleep 30".split()), "it starts")
    expect_states(scene, "favored for job 3", "throttled")

    report = f"outside holder: job 3 needs {os.getcwd()}/a, held by an outside process (pid {outsider.pid}, "
    promptly(lambda: report in read("daemon.log"), "the outsider is logged")
    time.sleep(1)
    assert scene.status().count(report) == 1 and read("daemon.log").count(report) == 1
    assert re.search(rf"LEASE +ACTIVE +WRITE {leaser.pid} ", read("/proc/locks"))
    for process in outsider, leaser:
        status = read(f"/proc/{process.pid}/status")
        assert "ShdPnd:\t0000000000000000" in status and "State:\tS" in status, status
    assert [os.stat(name).st_ctime_ns for name in "abp"] == before


def test_the_options_need_a_path_and_come_before_the_program(scene):
    scene.serve()
    assert throttle("fg", "--needs", "", "true").returncode == 2
    assert throttle("fg", "--needs").returncode == 2
    assert "No jobs" in scene.status() and not os.listdir("home/logs")
    job = Job(throttle("fg", "--wait", "echo", "--needs", "a").stdout)
    assert job.id == 1 and read(job.log) == "--needs a\n"


def test_a_path_may_be_anywhere_and_have_any_bytes_and_a_folder_means_itself(scene):
    scene.serve()
    os.makedirs("sub\udcfe/deep")
    os.symlink("sub\udcfe/deep", "link")
    odd = "sub\udcfe/a\n\udcff"
    for name in odd, "sub\udcfe/deep", "sub\udcfe/deep/inside", "/dev/zero":
        scene.launch("bg", "flock", "-s", name, "sleep", "30")
        eventually(lambda: is_locked(name), "it's locked")
    paths = ["a\n\udcff", "../link/../deep", "/dev/zero"]
    result = throttle("fg", *[f"--needs={path}" for path in paths], "sleep", "30", cwd="sub\udcfe")
    scene.jobs.append(Job(result.stdout))
    expect_states(scene, "favored for job 5", "favored for job 5", "throttled", "favored for job 5")
    assert "job 5 needs /w/sub\ufffd/a\ufffd\ufffd, held by job 1: flock" in notes(scene)


run_tests(globals(), alone=True)
