# Reviews

## 2027-01-06, at 278e9ad
I read the code, and ran the built program on real processes and locks, at the default rhythm unless noted.

These worked: odd arguments, variables, folders and PATHs; a status of 2.8 MB; odd job numbers; a chain of three held jobs and three kinds of lock behind a need that's reached through a link and then replaced; jobs under `strace` and `timeout`; relief just after 32 launches; a second daemon; a restart after `kill -9`; and every other signal to the daemon, but for the three that suspend it. I didn't try another user, Btrfs or a dead mount.

### Bugs, worst first
**1. The README's recipe for SQLite in WAL mode fails behind a held job.**

    sqlite3 wal.db 'pragma journal_mode=wal; create table t(x)'
    throttle bg sh -c "while :; do sqlite3 -cmd '.timeout 5000' wal.db 'insert into t values (2)'; done"
    throttle hold 1
    throttle fg sleep 99
    throttle fg --wait --needs-shared wal.db-shm sqlite3 -cmd '.timeout 5000' wal.db 'insert into t values (1)'

It depends on where job 1 is stopped, so kill the `sleep` and repeat the last two lines.
- Right: job 1 is favored and the row is inserted. The job declared just what README.md says to, and job 1's lock is delaying it (rule 3).
- Seen, in 2 tries of 20: the insert failed after 5 s with `database is locked` and exit code 5. Job 1 read `held` and had a POSIX write lock on wal.db itself, and the status showed no wait. With `--needs-shared wal.db` as well, or with no hold, 20 of 20 succeeded.

**2. A job is taken to have ended while it's still working, and then runs unthrottled.** Save this as the executable `again`, and run `throttle fg sleep 99`, then `throttle bg --wait ./again 3000`:

    #!/bin/sh
    echo >> count
    if [ $1 -gt 1 ]; then ./again $(($1 - 1)) & fi

- Right: it's throttled, and `--wait` returns once `count` has 3,000 lines. Its session is never empty, and "a job lasts until the last process in its session has ended" (NOTES.md).
- Seen, in 3 tries of 3: `--wait` exited with 0 within a quarter of a second, at 75 to 156 lines. `hold` said that there was no such job, and the other steps ran at full speed beside the foreground. `--wait` also returned early, 3 times of 3, with no foreground job. With `sleep 0.02` in each step, one run of 200 steps was right.

**3. Throttling ends a job that runs under gdb.** Run `throttle fg sleep 99`, then `throttle bg --wait gdb -batch -ex run --args sh -c 'sleep 2; echo done > out'`.
- Right: `out` is written, as it is with no foreground job. Rule 6 says that no process of a job sees the daemon stop its child, and makes no exception for a debugger.
- Seen, in 3 tries of 3: the log says `Program received signal SIGSTOP`, gdb quits with the program unfinished, `out` isn't written, and the exit code is 0.

**4. A job that watches many files, as an indexer does, makes the daemon use up to a whole core, and relief late.** One background job holds a flock that a foreground job is waiting for. Another has no lock and four descriptors, adds inotify watches on N files, and sleeps.
- Right: under a fifth of a core while nothing changes, and relief within half a second (NOTES.md, "Locks").
- Seen: 54% of a core with 15,000 watches, and 98% with 150,000. With 150,000, five new foreground waits took 0.51 to 0.96 s to get their held holders continued. With no watches, and `--pause 1h`, the daemon used 3%.

**5. The bound on the daemon's cost fails when the 15,000 files are spread over many processes.** The flock and its waiter are as in 4. Another background job has sleeping processes that have 15,000 descriptors between them.
- Right: under a fifth of a core, since NOTES.md puts no limit on the processes.
- Seen: 29% with 300 processes, and 52% with 1,000. It was 11% with 15, and 14% with 100.

**6. A job whose orphan joins its own child's process group is never stopped.** This one is contrived. The command forks and exits. Its child forks `c`, and calls `setpgid(c, c)` and `setpgid(0, c)`, and both spin. Then run `throttle hold 1` and `throttle fg sleep 99`.
- Right: both are stopped (rule 12).
- Seen: both were running three seconds later. The job read `held`, with no warning.

### Gaps for the owner to decide
NOTES.md names each of these. I tried them, and they could hurt a user.
- **One launch can hang the daemon for 45 s.** An outsider had a write lease on `./prog`, and didn't give it up. During `throttle bg ./prog`, a foreground job waited 44.5 s for a stopped job to be favored over an unrelated flock. The launch then failed.
- **A held job can hang the foreground through an outsider.** Held job 1 has B, an outsider runs `flock -o A flock B true`, and the foreground waits for A. Job 1 stays stopped. The status names only the outsider, so nothing says which job to release.
- **A job that someone else stopped reads `favored`,** while it stays stopped and the foreground waits.
- **A restart leaves a held job frozen if the daemon's folder was removed before the hard kill.** NOTES.md says "during a pause", but for a held job it was still so when the kill came two seconds after the removal.
- **Ending a held job works differently.** SIGTERM does nothing until it's continued. Killing just the shell of `sh -c 'timeout 99 sleep 99; :'` ends its other two processes too.
