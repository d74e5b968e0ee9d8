#!/usr/bin/env python3
"""Jobs that are up to 100 processes deep, at the default rhythm."""
import os
import sys
import time

from harness import eventually, read, run_tests

# It counts the hundredths of a second in which it ran, which doesn't depend on the machine's speed.
COUNTER = """
import os, time
file, last = os.open("count", os.O_WRONLY | os.O_CREAT | os.O_APPEND), 0
while True:
    if (now := int(time.monotonic() * 100)) != last:
        last = now
        os.write(file, b".")
"""


def count_for(seconds):
    before, start = os.path.getsize("count"), time.monotonic()
    time.sleep(seconds)
    return (os.path.getsize("count") - before) / (time.monotonic() - start)


def test_a_script_that_calls_itself_100_deep_is_throttled(scene):
    with open("descend", "w") as script:
        script.write('n=$1; shift; if [ $n = 1 ]; then exec "$@"; fi; sh descend $((n - 1)) "$@"; echo $?\n')
    daemon = scene.serve()
    job = scene.launch("bg", "sh", "descend", "100", sys.executable, "-c", COUNTER)
    eventually(lambda: os.path.exists("count"), "it's counting")
    assert len(job.states()) == 100
    free = count_for(1)

    scene.launch("fg", "sleep", "600")
    share = count_for(3) / free
    assert 0.1 < share < 0.5, f"it ran at {share:.0%} of its free speed"
    daemon.terminate()
    assert daemon.wait(20) == 0 and job.is_free() and not read(job.log)


run_tests(globals(), alone=True)
