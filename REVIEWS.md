# Reviews

## 2027-01-06, at 278e9ad
I read the code, and ran the built program on real processes and locks, at the default rhythm unless noted.

These worked: odd arguments, variables, folders and PATHs; a status of 2.8 MB; odd job numbers; a chain of three held jobs and three kinds of lock behind a need that's reached through a link and then replaced; jobs under `strace` and `timeout`; relief just after 32 launches; a second daemon; a restart after `kill -9`; and every other signal to the daemon, but for the three that suspend it. I didn't try another user, Btrfs or a dead mount.

### Bugs, worst first
**1. The README's recipe for SQLite in WAL mode fails behind a held job.**

    sqlite3 wal.db 'pragma journal_mode=wal; create table t(x)'
    throttle bg sh -c "while :; do sqlite3 -cmd '.timeout 5000' wal.db 'insert into t values (2)'; done"
    throttle hold 1
    throttle fg sleep 99
    throttle fg --wait --needs-shared wal.db-shm sqlite3 -cmd '.timeout 5000' wal.db 'insert into t values (1)'

It depends on where job 1 is stopped, so kill the `sleep` and repeat the last two lines.
- Right: job 1 is favored and the row is inserted. The job declared just what README.md says to, and job 1's lock is delaying it (rule 3).
- Seen, in 2 tries of 20: the insert failed after 5 s with `database is locked` and exit code 5. Job 1 read `held` and had a POSIX write lock on wal.db itself, and the status showed no wait. With `--needs-shared wal.db` as well, or with no hold, 20 of 20 succeeded.

**2. A job is taken to have ended while it's still working, and then runs unthrottled.** Save this as the executable `again`, and run `throttle fg sleep 99`, then `throttle bg --wait ./again 3000`:

    #!/bin/sh
    echo >> count
    if [ $1 -gt 1 ]; then ./again $(($1 - 1)) & fi

- Right: it's throttled, and `--wait` returns once `count` has 3,000 lines. Its session is never empty, and "a job lasts until the last process in its session has ended" (NOTES.md).
- Seen, in 3 tries of 3: `--wait` exited with 0 within a quarter of a second, at 75 to 156 lines. `hold` said that there was no such job, and the other steps ran at full speed beside the foreground. `--wait` also returned early, 3 times of 3, with no foreground job. With `sleep 0.02` in each step, one run of 200 steps was right.

**3. Throttling ends a job that runs under gdb.** Run `throttle fg sleep 99`, then `throttle bg --wait gdb -batch -ex run --args sh -c 'sleep 2; echo done > out'`.
- Right: `out` is written, as it is with no foreground job. Rule 6 says that no process of a job sees the daemon stop its child, and makes no exception for a debugger.
- Seen, in 3 tries of 3: the log says `Program received signal SIGSTOP`, gdb quits with the program unfinished, `out` isn't written, and the exit code is 0.

**4. A job that watches many files, as an indexer does, makes the daemon use up to a whole core, and relief late.** One background job holds a flock that a foreground job is waiting for. Another has no lock and four descriptors, adds inotify watches on N files, and sleeps.
- Right: under a fifth of a core while nothing changes, and relief within half a second (NOTES.md, "Locks").
- Seen: 54% of a core with 15,000 watches, and 98% with 150,000. With 150,000, five new foreground waits took 0.51 to 0.96 s to get their held holders continued. With no watches, and `--pause 1h`, the daemon used 3%.

**5. The bound on the daemon's cost fails when the 15,000 files are spread over many processes.** The flock and its waiter are as in 4. Another background job has sleeping processes that have 15,000 descriptors between them.
- Right: under a fifth of a core, since NOTES.md puts no limit on the processes.
- Seen: 29% with 300 processes, and 52% with 1,000. It was 11% with 15, and 14% with 100.

**6. A job whose orphan joins its own child's process group is never stopped.** This one is contrived. The command forks and exits. Its child forks `c`, and calls `setpgid(c, c)` and `setpgid(0, c)`, and both spin. Then run `throttle hold 1` and `throttle fg sleep 99`.
- Right: both are stopped (rule 12).
- Seen: both were running three seconds later. The job read `held`, with no warning.

### Gaps for the owner to decide
NOTES.md names each of these. I tried them, and they could hurt a user.
- **One launch can hang the daemon for 45 s.** An outsider had a write lease on `./prog`, and didn't give it up. During `throttle bg ./prog`, a foreground job waited 44.5 s for a stopped job to be favored over an unrelated flock. The launch then failed.
- **A held job can hang the foreground through an outsider.** Held job 1 has B, an outsider runs `flock -o A flock B true`, and the foreground waits for A. Job 1 stays stopped. The status names only the outsider, so nothing says which job to release.
- **A job that someone else stopped reads `favored`,** while it stays stopped and the foreground waits.
- **A restart leaves a held job frozen if the daemon's folder was removed before the hard kill.** NOTES.md says "during a pause", but for a held job it was still so when the kill came two seconds after the removal.
- **Ending a held job works differently.** SIGTERM does nothing until it's continued. Killing just the shell of `sh -c 'timeout 99 sleep 99; :'` ends its other two processes too.

## 2027-01-07, at 9f367b5
I read the code, and ran the built program where the last review hadn't, at the default rhythm unless noted. The code is unchanged since then, so its bugs stand, and I didn't try them again.

These worked: a daemon started under `nohup`, with SIGCHLD ignored, signals blocked, its standard descriptors closed, or a relative or long folder; SIGINT while eight callers hammer it; 30 hard kills and restarts at `--pause 10ms --run 10ms`; relief during 64 launches, 64 busy processes or heavy disk writes; a hold beside jobs that keep starting threads and calling `exec`; and Java, Node, Cargo and AddressSanitizer as throttled jobs. I didn't try another user, Btrfs or a dead mount, and didn't check what README.md calls proved.

### Bugs, worst first
**1. Throttling kills some of a job's workers with SIGHUP, and the job still exits with 0.** Save this as `start`:

    for i in $(seq 20); do (sh -c 'sleep 2; echo >> done' &); done
    sleep 0.7

Run `throttle fg sleep 99`, then `throttle bg --wait bash -c 'set -m; echo go | sh start; sleep 3'`.
- Right: `done` has 20 lines, as it does with no foreground job. NOTES.md only warns of SIGHUP if you kill a job's command, and nobody killed anything.
- Seen, in 6 tries of 6: 10 to 17 lines, exit code 0 and an empty log. With a `trap` in each worker, one try of two lost five, and each of those had got SIGHUP. None was lost without `set -m`, without the pipe, or with one or four workers.

**2. A parent that handles SIGCHLD sees the daemon stop its child, and goes on before the child has finished.** Run `throttle fg sleep 99`, then either of these, where `sh` is dash:

    throttle bg --wait sh -c 'trap : CHLD; (sleep 2; echo data > out) & wait $!; cat out'
    throttle bg --wait perl -e '$SIG{CHLD} = sub { $over = 1 }; fork or exec "sleep 2; echo data > out"; sleep 1 until $over; exec "cat out"'

- Right: `data` is logged and the exit code is 0, as with no foreground job. Rule 6 says that no process of a job sees the daemon stop its child.
- Seen, in 3 tries of 3 for each: `cat: out: No such file or directory`, and exit code 1. Dash's `wait` returned 145. A parent that calls `sigwaitinfo` is told `CLD_STOPPED`, by signal 19.

**3. A restart leaves a job frozen if an older daemon has outlived its folder.** Logging out removes `$XDG_RUNTIME_DIR`, and `status` then tells you to run `throttle serve`. Start a daemon with `bg sleep 99` and `fg sleep 99`, and remove its folder. Start a second daemon with the same two jobs, and `hold 1`. Two seconds later, `kill -9` the second daemon and start it again.
- Right: the held job is thawed (rule 5), or else the second daemon is refused, since the first goes on using the folder. This isn't the gap that NOTES.md names: nothing was removed while the killed daemon ran.
- Seen, in 4 tries of 4: the held job stayed stopped. It was still so once every daemon had exited with 0. In the try whose log I read, the restart said `thawed the processes that had been left stopped: 1`.

**4. A foreground process that has made itself undumpable gets no relief for an OFD lock, and nothing is reported.** Programs that keep secrets do that. The daemon has to lack CAP_SYS_PTRACE, as an ordinary user's does, so as root I ran `setpriv --bounding-set=-sys_ptrace throttle serve`. A held job has an OFD write lock on L. The foreground job calls `prctl(PR_SET_DUMPABLE, 0)`, opens L, and asks for that lock by `F_OFD_SETLKW`.
- Right: the holder is favored (rule 3). NOTES.md says that if what a process is doing is hidden, it's taken to be waiting.
- Seen: two seconds later the holder was still stopped and read `held`, and the status showed no wait. It was continued without the `prctl`, and with a flock.

**5. Many locks make the daemon use over half a core, and slow the foreground down.** One held job has a shared flock on each of 15,000 files, and sleeps. Nobody waits for any lock. Run `throttle fg sleep 99`.
- Right: under a fifth of a core, since the locks and the processes stay as they are, with 15,000 files open (NOTES.md, "Locks").
- Seen: 51% to 59%. A foreground job that locks and unlocks a file of its own ran at 37% to 46% of the speed that it had when run directly, and at 95% or more without those locks.
- An outsider's locks do it too: 8% with 3,000, 49% with 15,000, and 91% with 45,000, where relief took up to 0.69 s.
- So does a queue for one file. With 100 jobs of `flock -F -s L sleep 99`, and then 100 of `flock -F L sleep 99`, the daemon used 62% to 65%. It used 28% with 50 of each, and 11% for 200 jobs with no locks.

**6. A caller with a low limit on data can't launch anything.** This one is minor. Run `ulimit -d 50000; throttle bg --wait true`.
- Right: `true` runs under that limit, as it does directly. README.md says that a job starts with your limit on data.
- Seen: `stopped: Memory`, and exit code 102. It works with 65000.

### Gaps for the owner to decide
NOTES.md names each of these. I tried them, and they could hurt a user.
- **A command that's run through `script` is outside its job,** since it gets a session of its own. `throttle fg script -qec 'flock L true' /dev/null` waited behind a held job that had L, and the status showed no wait. In the background, a busy loop under `script` used a whole core while its job read `held`.
- **A process that a foreground job leaves behind keeps held jobs frozen.** After `throttle fg sh -c 'nohup sleep 99 & echo built'`, the job still reads `running` under a pid that has exited, and nothing names the process that keeps it so.
- **Ctrl-C can't end a daemon that's stuck in a launch.** In the last review's first gap, four SIGINTs did nothing, and a held job stayed frozen for the rest of the 45 s. `kill -9` and a restart did thaw it.
- **Enough `--wait` callers suspend all throttling.** Under `ulimit -n 256`, 300 at once used up the daemon's descriptors. A held job ran, and `status` printed no table. 58 launches were refused, and the rest ended normally.
- **A restart loses every hold.** The old job then used a whole core beside new foreground work, and `hold 1` said that there's no job 1.
- **A `kill -STOP` to a held job is undone** when the foreground work ends.
