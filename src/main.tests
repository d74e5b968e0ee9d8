// These tests run the real main on a simulated machine. The scripts in test/ use the real kernel.
import server/scenarios { CommandResult, HostProcess, becomes_true, run_command, start_command }

fn with_machine(scene: fn()) {
  scenarios.run(
    main,
    autostart: false,
    settings: ["THROTTLE_DIR=/run/throttle"],
    files: [("/proc/locks", ""), ("/proc/sys/kernel/random/boot_id", "boot\n")],
    scene,
  )
}

fn start_daemon() -> HostProcess {
  server = start_command("serve")
  expect becomes_true(5s, () => server.stderr().contains("listening"))
  server
}

test "the daemon answers until it's told to stop" with scenarios {
  with_machine(() => {
    server = start_daemon()
    expect run_command("status") == CommandResult { stdout: "No jobs are running.\n" }
    server.signal(each(:term, :int, :hup, :usr1))
    expect server.wait_for_exit(5s) == 0

    late = run_command("status")
    expect late.exit_code == 1 and late.stderr.contains("can't reach the daemon")
  })
}

test "a second daemon refuses to start, but one can follow a hard kill" with scenarios {
  with_machine(() => {
    first = start_daemon()
    second = run_command("serve")
    expect second.exit_code == 1 and second.stderr.contains("another daemon")

    first.signal(:kill)
    _ = first.wait_for_exit(5s)
    _ = start_daemon()
    expect run_command("status").exit_code == 0
  })
}
