# Notes

## Rules that must always hold
1. A process that the daemon didn't launch is never signaled.
2. Foreground work is never stopped, and nothing is stopped while there's no foreground work.
3. A job whose lock delays foreground work runs freely, however long the chain of needs and waits is, and however many files it has open.
4. Every other background job stays throttled while foreground work runs, except where rule 5, 6 or 14 needs it to run. It gets its turns unless it's held. A held job gets them only if anyone is waiting for its lock while the foreground is waiting for an outside or unknown holder, directly or through a chain.
5. No job is left frozen when the daemon exits. After a hard kill, a restart thaws whatever was stopped, whichever daemons used that folder before.
6. No process of a job sees the daemon stop its child, since it could take that for Ctrl-Z, and nor does a debugger. The limit is that a parent that handles SIGCHLD is told of the stop once it's continued.
7. Nobody but the daemon's own user can launch, hold or release a job, or see the status, not even root.
8. One caller's umask and limits reach that caller's job alone, and never the daemon or another job, even when a launch fails. The daemon may borrow the umask for the one call that starts the command.
9. Declaring a need never creates, changes or locks the file, or breaks a lease on it.
10. A need is never a link in a reported deadlock.
11. A pause is lengthened by no more than twice the time that stopping took.
12. A job isn't reported as ended while any process is left in its session.
13. A refused hold or release changes nothing.
14. If nobody else signals a job, throttling never gets any of its processes killed. So a tangled job, which can't be stopped safely in any order, runs unthrottled even if it's held. One gap remains, which stopping by signals can't close. If a job becomes tangled in the few milliseconds in which it's being stopped or continued, and one of those processes exits at once, it can still get a SIGHUP.

## Other rules
### Jobs
- A job is a session, with every process group in it, and its exit code is its command's. Interrupting `--wait` leaves the job running.
- A job's end is only reported once the daemon has caught up with all the processes being started on the machine, so tens of thousands a second may delay it. A process that /proc hides, as with `hidepid`, isn't counted.
- Job numbers go on from the highest log in the folder. A job's log is never removed, and a refused launch leaves none. A log's mode is 600, less the daemon's umask, whatever the caller's is.
- A job gets its caller's soft and hard limits on CPU time, address space, data, stack, file size, core size, locked memory, processes and open files. Its other limits are the daemon's. Where the daemon may not grant a limit that high, the job gets the most that it may, and one of 2^62 or more is passed on as unlimited. The caller's soft limit on open files is learned by starting `/bin/sh`, and failing that, its hard limit stands in.

### Throttling
- Throttling begins with a pause. The daemon looks every 50 ms while there's foreground work, every second otherwise, and whenever it's called. It looks again at once, for up to 10 ms more, after it has stopped a process, and while a job that should be stopped keeps showing new ones.
- The only signals are SIGSTOP and SIGCONT. Each goes to one process, named by its pid and start time, since a group's number may come to mean someone else's group.
- A process is only stopped once its parent has stopped, and is continued before it. An orphan or a job's command waits for each member of its group whose parent is in another of the job's groups, or for that parent if the member has exited. So it runs on while one of those is traced, or is stuck in a call that can't be interrupted.
- Stopping takes a moment for each generation, and a job's deepest processes run on meanwhile. The longer pause of rule 11 makes up for that, for all jobs, so at the default rhythm one that's up to 100 processes deep gets less than half of its free speed. A look waits up to 30 ms for one generation and spends up to 200 ms on them all, and leaves the rest to the next.
- A job is tangled while a process has left a group that its child and an ancestor are still in, and for 20 looks from the last that saw this. That's about a second during foreground work, less if the daemon is busy with callers or new processes, and up to 20 seconds with no foreground work.
- A line of short-lived processes is caught if each lasts a few milliseconds. They need to last longer on a slow machine, or while locks are being followed among thousands of open files.
- A debugger is stopped like any other process, which may hold up what it traces. One that attaches to a process that's already stopped, or is just being stopped, does see the daemon's signals.
- A process that the daemon may not signal, such as one under sudo, runs on along with its children, and its job is reported.
- A process that someone else stopped while it was running isn't continued, even if the status says that it's favored. But a `kill -STOP` to one that the daemon has stopped is undone by the daemon's next SIGCONT.
- Linux keeps most signals, such as SIGTERM, from a stopped process until it's continued. So to end a held job during foreground work, release it too, or use SIGKILL. If you kill just a stopped job's command, Linux sends SIGHUP to any other process groups that it had made.

### Holds
- `hold` prints `job 2 is held`, and `release` prints `job 2 is released`. Each takes effect within half a second, even in the middle of a turn, and doesn't restart the rhythm. Repeating one changes nothing, and a hold lasts until it's released or the job ends.
- Both refuse a foreground job, and one that the status wouldn't list, with exit code 1. JOB is written in digits alone, however many. Anything else, such as `-1`, `+1` or nothing, is a usage error, with exit code 2.
- A favored job can be held, and is stopped once its relief ends. Meanwhile it reads `favored for job 3`, with no sign of its hold.
- A held job's turns under rule 4 start and end within half a second. A need counts as waiting there, at either end, and so does one of the held job's own processes. An unknown holder counts once it would be reported.

### Locks
- Under the load for which README.md bounds the daemon's cost, even with 100 needs declared, relief begins within half a second of the wait and ends within half a second of the release. It follows a lock that passes to another process. Where cost and relief clash, relief wins.
- The daemon only reads all the descriptors of a new process, and everyone's when a job's wait begins or a lock leaves its holder. A process may also come by a lock with no such sign, as when it's sent a descriptor that the sender keeps, or that was on its way for a while. With 15,000 files open, that's noticed within half a second, or about four seconds if the descriptor takes over the number of one that has just been closed. Both times grow with the number of files, and the second is up to twice as long while many needed locks are held.
- A job is favored as a whole, and so is whatever any of its processes waits for. Merely having a locked file open is no wait.
- A chain goes on through an outside process that's waiting for a job. It ends at an outsider that holds an OFD lock, or whose child does the waiting, as with `flock -o`. That outsider is reported, and the job behind it stays throttled.
- A wait counts for 200 ms after it was last seen, unless the lock is released first. A deadlock or an unknown holder is only reported once its waits have lasted for 200 ms. Time for which the waiter is stopped counts toward neither.
- A deadlock is a circle of waits among jobs and outside processes, or among one job's processes. It's worded "may be waiting" unless the holders themselves are waiting, and have one thread each. It's never broken, and a timeout may yet end it. Its jobs are only favored if the foreground is in it or waits for it.
- A process that waits for its own parent's lock, as in `flock -o a flock a true`, is shown as waiting, and not as a deadlock.
- A warning, such as a line that begins with `deadlock:` or `outside holder:`, is logged on standard error when two looks have shown it, and not again until it has been gone for 10 seconds.

### Needs
- Locks of every kind and range are in a need's way, but never its job's own. Another job that shares the descriptor of one is a holder like any other.
- The status has a line for each holder that's in a need's way and each kind of lock, such as `job 3 needs /data/index.db, held by job 1 (pid 4101, sqlite3): POSIX lock`. An unknown holder is only reported once the lock has had no known holder for 200 ms.
- A need counts even while its job is stopped. A background job's needs favor nobody unless it's favored itself, but they have their lines all the same.
- PATH means whichever file is there now, following symbolic links, and it needn't exist yet. A folder means itself, and not its contents.
- Relief follows within half a second when the lock is taken or released, the file is created, replaced or removed, or the needing job ends. With more than a few thousand paths it takes longer, since each is looked up again after 150 ms and a look takes up to 2,000.
- A relative path is put after the name that the caller's working folder had at the launch, and the daemon looks that up. So it doesn't follow the folder if that's renamed, and /proc/self is the daemon.
- A path that can't be looked up matches nothing for that time, and disturbs nothing else. That includes one that takes over 100 ms, as on a dead network mount. It's tried again at ever longer intervals, so once the mount is back, the need may take as long again as the outage to follow.
- An omitted or empty path is a usage error, with exit code 2. One that begins with a dash is written `--needs=-x`.
- Both options can be given any number of times. A path that's given twice is one need. Two names for one file are two needs, each with its lines, except that `--needs` under any name overrides `--needs-shared`.
- On Btrfs, /proc/locks doesn't say which subvolume a file is in. So a lock on another subvolume's file that has the same inode number is in the need's way too.
- A read lease is a shared lock. While a writer is breaking a lease, Linux doesn't say which kind it is, so it counts as exclusive unless the daemon last saw it as a read lease, or its file has another.

### Locks whose owner is unclear
- A flock, an OFD lock or a lease is held by every process that has its descriptor. The daemon looks in its jobs' processes, and in those that /proc/locks names. If it finds none, it takes the pid in /proc/locks, if that's alive.
- Failing that, the lock is reported as an unknown outside holder's, and nobody is favored for it. If it's really a job's, that job still gets its usual turns, unless it's held. An OFD lock that jobs pass around thousands of times a second can now and then be reported in this way.
- Linux doesn't say who waits for an OFD lock, so the daemon asks what each process with the file open is doing. If it can see a process's open files but not what it's doing, that process is taken to be waiting.
- Nor does Linux say which of a file's OFD requests is whose. Rule 3 then wins over rule 4: a process is taken to wait for whatever blocks any that it could have made, which may favor a job needlessly. Among jobs, that's usually settled once the other waiters have been stopped, and it lasts for as long as an outsider is among them. Files on two devices that have the same inode number count as one for this. A wait or a deadlock that rests on a guess is worded "may be waiting".
- OFD read locks on the same bytes look alike. So an outsider's isn't reported while a job has one too, and a process that asks to write through one of its own isn't seen to wait for another of its own.
- In a PID namespace, Linux leaves a flock out of /proc/locks once the process that took it has exited. It earns no relief there.

### The daemon
- It ignores Ctrl-Z, since that would leave jobs frozen. Other signals that would end it make it thaw them and exit with 0, apart from SIGKILL, SIGABRT, the faults and the C library's signals 32 and 33, which are hard kills. It can't catch SIGTTIN or SIGTTOU, which suspend it as SIGSTOP does. Callers of `--wait` are told that it hung up, and exit with 1.
- If a job can't be continued as the daemon exits, that's tried once more. After that it's left in the record for a restart, and the exit code is 1.
- If it can't read /proc or save its record, as when callers of `--wait` have used up its descriptors, it suspends throttling. It thaws everything, even held jobs, says so in the log and to `status`, and keeps trying. Holds are kept, and can be given and released meanwhile.
- It does nothing else while it starts a program, not even answer Ctrl-C, and that may have to wait for a lease. So for the length of a launch, it thaws every job that isn't held if a stopped job has any lease. It thaws a held job if that has a lock, and some job has a lease on an executable file.
- It refuses a folder that other users can enter, or that another daemon is using.
- It has lost its folder once `lock` there isn't the file that it locked, and then says why and exits with 1. It notices at its next look, so one with no jobs just sleeps on. Rule 5 can't be kept if a hard kill comes before that look, which may be a second away, or longer while the daemon is suspended or stuck in a launch. If only its record is removed, it suspends throttling for one look, and then makes a new one.
- It never touches the record in a folder that has replaced its own. If the folder was just emptied, a save that was already under way may still finish.
- Log lines that nobody reads in time are dropped.
