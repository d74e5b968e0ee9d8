#!/usr/bin/env python3
"""Starting a program waits for any lease on it, so a launch may have to thaw jobs first."""
import os
import re
import shutil
import signal
import subprocess
import time

from harness import PROGRAM, eventually, promptly, read, run_tests, touch
from holding import busy, hold


def launch_past_a_lease(scene, leased, priority, program):
    """A stopped job has a lease, which it gives up when it's asked. Linux would wait 45 s for that."""
    holder = scene.lease_holder(leased)
    urgent = scene.launch("fg", "sleep", "600")
    eventually(holder.is_frozen, "it's stopped")
    client = scene.spawn(PROGRAM, priority, program)
    eventually(lambda: client.poll() == 0, f"{program} is launched", seconds=10)
    eventually(holder.is_frozen, "the job is throttled again")
    os.kill(urgent.pid, signal.SIGKILL)


def test_a_stopped_jobs_lease_on_a_program_doesnt_hold_up_its_launch(scene):
    scene.serve("--pause", "1h")
    shutil.copy("/bin/true", "program")
    launch_past_a_lease(scene, "program", "fg", "./program")


def test_a_stopped_jobs_lease_on_a_script_or_its_interpreter_doesnt_hold_up_a_launch(scene):
    scene.serve("--pause", "1h")
    shutil.copy("/bin/true", "interpreter")
    with open("script", "w") as script:
        script.write(f"#!{os.path.abspath('interpreter')}\n")
    os.chmod("script", 0o755)
    os.symlink("script", "link")
    for priority in "fg", "bg":
        for leased in "script", "interpreter":
            # A lease can't be taken on a file that an earlier job still has open.
            shutil.copy(leased, "copy")
            os.replace("copy", leased)
            launch_past_a_lease(scene, leased, priority, "./link")


def switches(job):
    """These counts change if a stopped process is continued, however briefly."""
    return re.findall(r"ctxt_switches:\s+(\d+)", read(f"/proc/{job.pid}/status"))


def lease_a_program(scene, *then_locks):
    shutil.copy("/bin/true", "program")
    return scene.lease_holder("program", *then_locks)


def hold_until_frozen(scene, *jobs):
    scene.launch("fg", "sleep", "600")
    for job in jobs:
        hold(job)
        promptly(job.is_frozen, "it's stopped")
    time.sleep(0.2)


def launch_the_program(scene):
    client = scene.spawn(PROGRAM, "fg", "./program", stdout=subprocess.DEVNULL)
    eventually(lambda: client.poll() == 0, "it's launched before Linux takes the lease away", seconds=10)


def test_a_lease_on_data_gets_no_held_job_thawed_for_a_launch(scene):
    scene.serve()
    jobs = [scene.holder("lease", "a"), scene.holder("flock", "b"), busy(scene)]
    os.chmod("a", 0o644)
    hold_until_frozen(scene, *jobs)
    before = list(map(switches, jobs))
    for priority in "fg", "bg":
        scene.launch(priority, "true")
    assert list(map(switches, jobs)) == before


def test_a_held_jobs_lease_on_a_program_doesnt_hold_up_its_launch(scene):
    scene.serve()
    holder, bystander = lease_a_program(scene), busy(scene)
    hold_until_frozen(scene, holder, bystander)
    before = switches(bystander)
    launch_the_program(scene)
    promptly(holder.is_frozen, "it's held again")
    assert switches(bystander) == before


def test_a_held_jobs_lock_that_a_leases_running_holder_waits_for_doesnt_hold_up_a_launch(scene):
    scene.serve("--pause", "10ms", "--run", "1h")
    job = scene.holder("flock", "a", "await go", "release a")
    holder = lease_a_program(scene, "a")
    hold_until_frozen(scene, job)
    assert holder.is_free()
    touch("go")
    launch_the_program(scene)
    promptly(job.is_frozen, "it's held again")


run_tests(globals(), alone=True)
