#!/usr/bin/env python3
"""A throttled job has to finish all the work that it does unthrottled."""
import os

from harness import read, run_tests


def test_detached_workers_outlive_the_pipeline_that_started_them(scene):
    with open("start", "w") as script:
        script.write("for i in $(seq 20); do (sh -c 'sleep 2; echo >> done' &); done\nsleep 0.7\n")
    scene.serve()
    scene.launch("fg", "sleep", "99")
    for _ in range(5):
        scene.launch("bg", "--wait", "bash", "-c", "set -m; echo go | sh start; sleep 3")
        assert (count := len(read("done"))) == 20, f"{count} workers finished"
        os.remove("done")


run_tests(globals())
