// Starts the jobs' commands, and reaps them. The daemon runs no other program.
import error
import exec
import file_details
import io
import system
import unix
import ./inheritance { Limit }
import ./jobs { Job, JobId }
import ./protocol { Launch }

pub type Launcher { logs: Path, last_id: Int, commands: Map<JobId, exec.ChildId> = Map() }

// Numbers go on from an earlier daemon's, whose jobs may still be writing to their logs.
pub fn Launcher.new(logs: Path) -> Launcher {
  io.make_private_folders(logs, durable: false)
  used =
    io.list_names(logs).filter_map(name => u32.of(try (try name.strip_suffix(".log")).to_int()))
  Launcher { logs, last_id: used.max() else 0 }
}

pub fn Launcher.log_of(self, id: JobId) -> Path { "{@logs}/{Int(id)}.log" }

pub fn Launcher.start(edit self, launch: Launch) -> Job {
  claim never uses programs except [try_start, Exec.pid]
  claim before try_start(started, _, _) { started == launch }

  id = JobId(@last_id + 1)
  log = @log_of(id)

  // The log is made first, so that the caller's umask has no say in its mode.
  io.make_private_folders(@logs, durable: false)
  file_details.append(log, [], mode: 0o600)
  child = start_command(launch, log) catch e {
    io.remove(log, durable: false)
    fail e
  }

  @last_id += 1
  @commands[id] = child
  needs = launch.needs.map(need => need.in_folder(launch.folder))
  Job.new(id, launch.priority, launch.command, session: Exec.pid(child), needs: needs)
}

fn start_command(launch: Launch, log: Path) -> exec.ChildId {
  limits = launch.inheritance.limits
  var outcome = try_start(launch, log, limits)

  // Whether the daemon may raise a hard limit is only known by trying.
  if outcome is :failed(:denied) {
    outcome = try_start(launch, log, limits.map(limit => limit.within_own()))
  }

  program = launch.command[0]
  match outcome {
    :started(child) => child
    :not_runnable => fail error.other("can't run {program}: it isn't a program")
    :failed(cause) => fail error.other("can't run {program} in {launch.folder}: {cause}")
  }
}

// The command is detached, so that it outlives the daemon. It gets the caller's folder, variables
// and rights, which is safe because the caller is the daemon's own user.
fn try_start(launch: Launch, log: Path, limits: [Limit]) -> exec.DetachedResult {
  // A child can only get its umask from this process, which has the caller's for just that call.
  claim before exec.start_detached(_, _) {
    last ProcessControl.umask(lent) returned _ and lent == launch.inheritance.umask
  }

  claim ProcessControl.umask.calls.size == 2
  claim ProcessControl.umask.calls[1].args.mask == ProcessControl.umask.calls[0].result

  var settings: List<exec.EnvVar> = [exec.unset("*")]
  for name, value in launch.variables {
    settings.push(exec.any_env(system.any_setting(name), value))
  }

  options = exec.Start {
    output: :file(log, :append),
    error: :same_as_output,
    folder: system.any_path(launch.folder),
    group: :new_session,
    limits: limits.map(limit => {
      exec.ResourceLimit { resource: limit.resource, soft: limit.soft, hard: limit.hard }
    }),
    settings,
    overrides: exec.any_environment(),
    privileges: exec.any_privileges(),
  }

  command = exec.any_program(launch.command[0], launch.command[1..])
  own_umask = ProcessControl.umask(launch.inheritance.umask)
  outcome = exec.start_detached(command, options)
  _ = ProcessControl.umask(own_umask)
  outcome
}

// Returns the command's exit code as a shell gives it, or none if it's still running. Once this has
// returned one, the job's session number may be anyone's.
pub fn Launcher.reap(edit self, id: JobId) -> u8? {
  child = @commands.get(id) else panic("a job is only reaped once")
  if not Exec.has_ended(child) { return none }

  code = match exec.wait_for_end(child) {
    :exited(number) => number
    :killed(signal) => 128 + signal
    :timed_out => return none
    :gone => panic("nothing else waits for a job's command")
  }

  _ = @commands.swap_remove(id)
  u8(code)
}
