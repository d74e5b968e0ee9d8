// throttle: holds background jobs back, unless their file locks are delaying foreground work.
import cli
import conns
import io
import net
import unix
import ./callers
import ./client { JobNumber }
import ./daemon
import ./freezer
import ./home
import ./inheritance
import ./jobs { Priority }
import ./launcher
import ./needs { FileName, Need }
import ./protocol
import ./rhythm { Rhythm, TurnLength }
import ./status
import ./throttler

claim never uses ProcessControl except [freezer.send, ProcessControl.umask]

// Each of these puts back the umask that it found.
claim never uses ProcessControl.umask except [inheritance.Inheritance.own, launcher.try_start]

// Each of these claims that it leaves nothing stopped.
claim never uses freezer.send except [daemon.run, daemon.thaw_recorded]
claim never uses freezer.save_record except [freezer.Freezer.stop, freezer.Freezer.thaw_except]

// The daemon only talks on connections that `admit` has checked, and only launches from its loop.
claim never uses conns.Conns.add except [callers.Callers.admit]

claim never uses network except [
  client.call,
  net.listen_at,
  protocol.is_own_user,
  conns.Conns.add,
  conns.Conns.close,
  conns.Conns.send,
  conns.Conns.wait_and_accept,
]

claim never uses programs except [
  freezer.send,
  ProcessControl.umask,
  inheritance.first_soft_limit_on_files,
  launcher.Launcher.start,
  launcher.Launcher.reap,
]

claim never uses launcher.Launcher.start except [daemon.Daemon.do_round]
claim never uses status.text except [daemon.Daemon.do_round]

// A job only leaves the list when a look finds that it has ended.
claim never uses throttler.Throttler.remove except [daemon.Daemon.drop_ended_jobs]
claim never uses daemon.Daemon.drop_ended_jobs except [daemon.Daemon.look]

// A hold only changes by way of a request.
claim never uses daemon.Daemon.set_hold except [daemon.Daemon.do_round]
claim never uses throttler.Throttler.set_hold except [daemon.Daemon.set_hold]
claim never uses jobs.Job.set_hold except [throttler.Throttler.set_hold]

// Holds background jobs back, unless their file locks are delaying foreground work.
type Command =
  | serve(Serve)             // run the daemon
  | fg(Launch)               // launch a foreground job
  | bg(Launch)               // launch a background job
  | hold(job: JobNumber)     // take a background job's turns away
  | release(job: JobNumber)  // give a held job its turns back
  | status                   // explain who is being favored, and on whose behalf

data Serve {
  pause: TurnLength = 400ms,  // how long throttled jobs are stopped at a time
  run: TurnLength = 100ms,    // how long they run in between
}

data Launch {
  wait: Bool,                    // wait for the job to end, and exit with its code
  needs: List<FileName>,         // count every lock on this file as in the job's way
  needs_shared: List<FileName>,  // the same, for exclusive locks only
  program: cli.Setting,
  arguments: cli.Rest,
}

Command is cli.Cli
Serve is cli.Cli

Launch is cli.Cli {
  wait as "-w --wait",
  needs as "--needs PATH",
  needs_shared as "--needs-shared PATH",
  program as "PROGRAM",
  arguments as "ARGUMENT"
}

fn Launch.command(self) -> List<Text> { [Text(@program.text())] + @arguments.texts() }

fn Launch.all_needs(self) -> List<Need> {
  @needs.map(path => Need { path, is_shared: false })
    + @needs_shared.map(path => Need { path, is_shared: true })
}

fn Launch.send(self, folder: Path, priority: Priority) -> u8 {
  client.launch(folder, priority, @command(), @all_needs(), @wait)
}

fn run(command: Command) -> u8 {
  folder = home.find()
  match command {
    :serve(options) => {
      daemon.serve(folder, Rhythm { pause: options.pause, run: options.run })
      0
    }
    :fg(launch) => launch.send(folder, :foreground)
    :bg(launch) => launch.send(folder, :background)
    :hold(job) => client.set_hold(folder, job, is_held: true)
    :release(job) => client.set_hold(folder, job, is_held: false)
    :status => client.call(folder, :status)
  }
}

fn main() -> u8 {
  command = cli.read<Command>("throttle") catch e { return cli.report(e) }
  run(command) catch e { io.report(1, "throttle: {e}") }
}
