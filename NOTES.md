# Notes

## Open questions about the spec
- **Who may call?** The spec only says that the socket checks. Only the daemon's own user is served, not even root, since jobs run with the daemon's rights.
- **Should a restarted daemon take its old jobs back?** The spec only asks it to thaw them. It does that, and from then on they're outside processes that run at full speed.
- **Is a job one process group?** Programs such as `timeout` and shells make more groups, so a job is a session, with every group in it. Its processes are signaled one by one, because a group's number may come to mean someone else's group, and a process's number with its start time can't.

## Rules that must always hold
1. A process that the daemon didn't launch is never signaled.
2. Foreground work is never stopped, and nothing is stopped while there's no foreground work.
3. A job whose lock delays foreground work runs freely, however long the chain of waits is.
4. Every other background job stays throttled while foreground work runs, and still gets its turns.
5. No job is left frozen when the daemon exits. After a hard kill, a restart thaws whatever it had stopped.
6. Nobody but the daemon's own user can launch a job or see the status.
