// throttle: holds background jobs back, unless their file locks are delaying foreground work.
import cli
import io
import ./client
import ./daemon
import ./home

// Holds background jobs back, unless their file locks are delaying foreground work.
type Command =
  | serve   // run the daemon
  | status  // explain who is being favored, and on whose behalf

Command is cli.Cli

fn run(command: Command) -> u8 {
  folder = home.find()
  match command {
    :serve => {
      daemon.serve(folder)
      0
    }
    :status => client.call(folder, :status)
  }
}

fn main() -> u8 {
  command = cli.read<Command>("throttle") catch e { return cli.report(e) }
  run(command) catch e { io.report(1, "throttle: {e}") }
}
