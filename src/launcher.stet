// Starts the jobs' commands, and reaps them. This is the only module that runs a program.
import error
import exec
import io
import system
import ./jobs { Job, JobId }
import ./protocol { Launch }

pub type Launcher { logs: Path, last_id: Int, commands: Map<JobId, exec.ChildId> = Map() }

// Numbers go on from an earlier daemon's, whose jobs may still be writing to their logs.
pub fn Launcher.new(logs: Path) -> Launcher {
  io.make_private_folders(logs, durable: false)
  used =
    io.list_names(logs).filter_map(name => u32.of(try (try name.strip_suffix(".log")).to_int()))
  Launcher { logs, last_id: used.max() else 0 }
}

pub fn Launcher.log_of(self, id: JobId) -> Path { "{@logs}/{Int(id)}.log" }

// The command is detached, so that it outlives the daemon. It gets the caller's folder, variables
// and rights, which is safe because the caller is the daemon's own user.
pub fn Launcher.start(edit self, launch: Launch) -> Job {
  io.make_private_folders(@logs, durable: false)
  var settings: List<exec.EnvVar> = [exec.unset("*")]
  for name, value in launch.variables {
    settings.push(exec.any_env(system.any_setting(name), value))
  }

  id = JobId(@last_id + 1)
  options = exec.Start {
    output: :file(@log_of(id), :append),
    error: :same_as_output,
    folder: system.any_path(launch.folder),
    group: :new_session,
    settings,
    overrides: exec.any_environment(),
    privileges: exec.any_privileges(),
  }

  program = launch.command[0]
  child = match exec.start_detached(exec.any_program(program, launch.command[1..]), options) {
    :started(started) => started
    :not_runnable => fail error.other("can't run {program}: it isn't a program")
    :failed(cause) => fail error.other("can't run {program} in {launch.folder}: {cause}")
  }

  @last_id += 1
  @commands[id] = child
  Job.new(id, launch.priority, launch.command, session: Exec.pid(child))
}

// Returns the command's exit code as a shell gives it, or none if it's still running. Once this has
// returned one, the job's session number may be anyone's.
pub fn Launcher.reap(edit self, id: JobId) -> u8? {
  child = @commands.get(id) else panic("a job is only reaped once")
  if not Exec.has_ended(child) { return none }

  code = match exec.wait_for_end(child) {
    :exited(number) => number
    :killed(signal) => 128 + signal
    :timed_out => return none
    :gone => panic("nothing else waits for a job's command")
  }

  _ = @commands.swap_remove(id)
  u8(code)
}
