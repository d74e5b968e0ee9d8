#!/usr/bin/env python3
"""Stopping and continuing real processes. With a pause of an hour, a throttled job stays stopped."""
import os
import shutil
import signal
import subprocess
import sys
import time

from harness import eventually, processes, read, run_tests, steadily, throttle, touch


def frozen_job(scene):
    """Starts foreground work, and returns a job of four processes in two groups once it's stopped."""
    job = scene.launch("bg", "sh", "-c", "sleep 600 & timeout 600 sleep 600 & wait")
    eventually(lambda: len(job.states()) == 4, "the job starts its children")
    scene.launch("fg", "sleep", "600")
    eventually(job.is_frozen, "the job is stopped")
    return job


def test_jobs_are_only_stopped_while_foreground_work_runs(scene):
    scene.serve("--pause", "1h")
    job = scene.launch("bg", "sleep", "600")
    steadily(job.is_free, "it runs with no foreground work")

    urgent = [scene.launch("fg", "sleep", "600") for _ in range(2)]
    eventually(job.is_frozen, "it's stopped")
    assert "throttled" in scene.status()
    os.kill(urgent[0].pid, signal.SIGKILL)
    steadily(lambda: job.is_frozen() and urgent[1].is_free(), "one foreground job is enough")
    os.kill(urgent[1].pid, signal.SIGKILL)
    eventually(job.is_free, "it's continued")


def test_a_throttled_job_runs_for_about_a_fifth_of_the_time(scene):
    scene.serve()
    job = scene.launch("bg", "sleep", "600")
    scene.launch("fg", "sleep", "600")
    samples = []
    for _ in range(500):
        samples.append(") T " not in read(f"/proc/{job.pid}/stat"))
        time.sleep(0.01)
    assert 0.1 < sum(samples) / len(samples) < 0.35, sum(samples)


def test_threads_that_outlive_the_first_are_throttled(scene):
    scene.serve("--pause", "1h")
    code = "import ctypes, threading, time; threading.Thread(target=time.sleep, args=[600]).start(); "
    job = scene.launch("bg", sys.executable, "-c", code + "ctypes.CDLL(None).pthread_exit(0)")
    eventually(lambda: ") Z " in read(f"/proc/{job.pid}/stat"), "the first thread ends")
    [thread] = set(os.listdir(f"/proc/{job.pid}/task")) - {str(job.pid)}
    is_stopped = lambda: ") T " in read(f"/proc/{job.pid}/task/{thread}/stat")
    try:
        urgent = scene.launch("fg", "sleep", "600")
        eventually(is_stopped, "the other thread is stopped")
        os.kill(urgent.pid, signal.SIGKILL)
        eventually(lambda: not is_stopped(), "it's continued")
    finally:
        os.kill(job.pid, signal.SIGKILL)


def test_no_way_of_exiting_leaves_a_job_frozen(scene):
    for name in ["TERM", "INT", "HUP", "QUIT", "USR1", "ALRM", "XCPU"]:
        daemon = scene.serve("--pause", "1h")
        job = frozen_job(scene)
        daemon.send_signal(getattr(signal, f"SIG{name}"))
        assert daemon.wait(20) == 0
        assert job.is_free() and len(job.states()) == 4, name


def test_an_exit_thaws_even_if_the_folder_was_removed(scene):
    daemon = scene.serve("--pause", "1h")
    job = frozen_job(scene)
    shutil.rmtree("home")
    daemon.terminate()
    daemon.wait(20)
    assert job.is_free()


def test_a_restart_thaws_what_a_killed_daemon_had_stopped_and_nothing_else(scene):
    daemon = scene.serve("--pause", "1h")
    by_hand = scene.launch("bg", "sleep", "600")
    os.kill(by_hand.pid, signal.SIGSTOP)
    eventually(by_hand.is_frozen, "the operator stops a job")
    headless = scene.launch("bg", "sh", "-c", "sleep 600 & wait")
    eventually(lambda: len(headless.states()) == 2, "the job starts its child")
    job = frozen_job(scene)
    daemon.kill()
    daemon.wait()
    steadily(lambda: job.is_frozen() and headless.is_frozen(), "they stay stopped")

    # This job has one group. Linux would hang up on a second, stopped one that lost its parent.
    os.kill(headless.pid, signal.SIGKILL)
    scene.serve()
    assert job.is_free() and len(job.states()) == 4 and by_hand.is_frozen()
    eventually(lambda: headless.states() == ["S"], "a job that has lost its command is thawed too")


def test_a_kill_at_any_moment_is_recovered_from(scene):
    for round in range(20):
        daemon = scene.serve("--pause", "10ms", "--run", "10ms")
        assert all(job.is_free() for job in scene.jobs)
        scene.launch("bg", "sh", "-c", "for n in $(seq 50); do sleep 0.01 & sleep 0.003; done; sleep 600")
        scene.launch("fg", "sleep", "600")
        time.sleep(0.003 * round)
        daemon.kill()
        daemon.wait()
    scene.serve()
    assert all(job.is_free() for job in scene.jobs)


def test_ctrl_z_and_an_unread_log_dont_hold_the_daemon_up(scene):
    daemon = scene.serve("--pause", "1h", stderr=subprocess.PIPE)
    daemon.send_signal(signal.SIGTSTP)
    with open(f"/proc/{daemon.pid}/fd/2", "wb", buffering=0) as log:
        os.set_blocking(log.fileno(), False)
        while log.write(b"x"):
            pass
    job = frozen_job(scene)
    daemon.terminate()
    eventually(job.is_free, "the job is thawed")


def test_a_closed_log_doesnt_end_the_daemon(scene):
    daemon = scene.serve("--pause", "1h", stderr=subprocess.PIPE)
    job = frozen_job(scene)
    daemon.stderr.close()
    scene.launch("bg", "true")
    steadily(lambda: "throttled" in scene.status(), "the daemon carries on")
    daemon.terminate()
    daemon.wait(20)
    assert job.is_free()


def test_a_daemon_that_cant_go_on_recording_thaws_its_jobs(scene):
    scene.serve("--pause", "1h")
    job = frozen_job(scene)
    os.remove("home/stopped.json")
    # The daemon would clear an empty folder away along with its record.
    os.makedirs("home/stopped.json/in-the-way")
    scene.launch("bg", "sleep", "600")
    eventually(job.is_free, "it's thawed")
    steadily(job.is_free, "it isn't stopped again")


def test_nothing_is_stopped_while_the_record_cant_be_kept(scene):
    scene.serve("--pause", "1h")
    os.mkdir("home/stopped.json")
    job = scene.launch("bg", "sleep", "600")
    scene.launch("fg", "sleep", "600")
    steadily(job.is_free, "it isn't stopped")
    assert "throttling is suspended" in throttle("status").stderr
    os.rmdir("home/stopped.json")
    eventually(job.is_frozen, "throttling resumes")


def test_a_script_with_job_control_doesnt_abandon_its_steps(scene):
    scene.serve("--pause", "20ms", "--run", "20ms")
    scene.launch("fg", "sleep", "600")
    assert throttle("bg", "--wait", "bash", "-c", "set -m; sleep 1; exit $?").returncode == 0


def test_a_wrapper_that_stops_along_with_its_child_isnt_left_frozen(scene):
    """This is what su and sudo do, so that Ctrl-Z works through them."""
    daemon = scene.serve("--pause", "20ms", "--run", "20ms")
    job = scene.launch("bg", sys.executable, "-c", """
import os, signal
child = os.fork()
while not child:
    pass
while os.WIFSTOPPED(os.waitpid(child, os.WUNTRACED)[1]):
    os.kill(os.getpid(), signal.SIGSTOP)
    os.kill(child, signal.SIGCONT)
""")
    assert throttle("fg", "--wait", "sleep", "1.5").returncode == 0
    daemon.terminate()
    daemon.wait(20)
    steadily(job.is_free, "it's thawed")


def test_a_worker_survives_an_exit_that_a_pause_begins_in(scene):
    """Linux hangs up on a group with a stopped process, when its last tie to the session exits."""
    scene.serve("--pause", "10ms", "--run", "10ms")
    scene.launch("fg", "sleep", "600")
    code = """
import mmap, os, subprocess, sys
work = "until [ -e go ]; do sleep 0.05; done; echo done"
if sys.argv[1] == "its child":
    subprocess.Popen(["timeout", "600", "sh", "-c", work])
else:
    os.setpgid(0, 0)
    os.system(f"({work}) &")
# Freeing this makes the exit slow.
memory = mmap.mmap(-1, 100 << 20, mmap.MAP_SHARED | mmap.MAP_POPULATE)
os._exit(0)
"""
    jobs = []
    for worker in ["its child", "an orphan in its group"] * 4:
        jobs.append(scene.launch("bg", "sh", "-c", '"$@"; :', "sh", sys.executable, "-c", code, worker))
        eventually(lambda: jobs[-1].pid not in [pid for pid, _, _ in processes()], "the command ends")
    touch("go")
    eventually(lambda: not any(job.states() for job in jobs), "the workers end")
    assert [read(job.log) for job in jobs] == ["done\n"] * len(jobs), [read(job.log) for job in jobs]


run_tests(globals())
