// These tests run the real main on a simulated machine. The scripts in test/ use the real kernel.
import exec { Script }
import sim
import sockets { Credentials }
import unix
import server/scenarios { CommandResult, HostProcess, becomes_true, run_command, start_command }
import ./samples { stat_line }

with scenarios

fn with_machine(scene: fn()) {
  scenarios.run(
    main,
    autostart: false,
    settings: ["THROTTLE_DIR=/run/throttle"],
    files: [
      ("/proc/locks", ""),
      ("/proc/loadavg", "0.00 0.00 0.00 1/9 9\n"),
      ("/proc/sys/kernel/random/boot_id", "boot\n"),
    ],
    () => {
      Exec.register("work", Script { steps: [:sleep(1h)] })
      Exec.register("/bin/sh", Script {})
      scene()
    },
  )
}

fn start_daemon(options: Str = "") -> HostProcess {
  server = start_command("serve {options}")
  expect becomes_true(5s, () => server.stderr().contains("listening"))
  server
}

test "the daemon answers until it's told to stop" {
  with_machine(() => {
    server = start_daemon()
    expect run_command("status") == CommandResult { stdout: "No jobs are running.\n" }
    server.signal(each(:term, :int, :hup, :usr1))
    expect server.wait_for_exit(5s) == 0

    late = run_command("status")
    expect late.exit_code == 1 and late.stderr.contains("can't reach the daemon")
  })
}

test "a second daemon refuses to start, but one can follow a hard kill" {
  with_machine(() => {
    first = start_daemon()
    second = run_command("serve")
    expect second.exit_code == 1 and second.stderr.contains("another daemon")

    first.signal(:kill)
    _ = first.wait_for_exit(5s)
    _ = start_daemon()
    expect run_command("status").exit_code == 0
  })
}

// Launches a job, puts it in /proc, and returns its pid.
fn launch(class: Str) -> Int {
  words = run_command("{class} work").stdout.replace(",", "")
  pid = (words.words().get(4) else "").to_int() else panic("it wasn't launched")
  scenarios.write_file("/proc/{pid}/stat", stat_line(pid, "R", session: pid))
  pid
}

fn last_signal() -> (Int, unix.SignalKind)? {
  ProcessControl.signal_exact.calls.last().map(call => (call.args.pid, call.args.what))
}

test "even a panic leaves no job frozen" {
  sim.allow_panics(1)
  with_machine(() => {
    server = start_daemon("--pause 1h")
    background = launch("bg")
    _ = launch("fg")
    expect becomes_true(5s, () => last_signal() == (background, :stop))

    // The launcher panics if it finds that a command has been reaped behind its back.
    Exec.register("true", Script {})
    Exec.wait.answer_next(:closed)
    _ = run_command("bg true")
    expect server.wait_for_exit(5s) == 1
    expect last_signal() == (background, :cont)
  })
}

test "a job that can't be stopped is reported" {
  with_machine(() => {
    server = start_daemon()
    _ = launch("bg")
    ProcessControl.signal_exact.answer_next(:failed(:denied))
    _ = launch("fg")
    report = "job 1 has had a process that the daemon isn't allowed to stop"
    expect becomes_true(5s, () => server.stderr().contains(report))
    expect run_command("status").stdout.contains(report)
  })
}

test "a continue that fails as the daemon exits is tried again" {
  with_machine(() => {
    server = start_daemon("--pause 1h")
    background = launch("bg")
    _ = launch("fg")
    expect becomes_true(5s, () => last_signal() == (background, :stop))

    // It shows as stopped now, so that the next signal is the exit's.
    stat = scenarios.read_file("/proc/{background}/stat") else panic("it was written")
    scenarios.write_file("/proc/{background}/stat", stat.replace(" R ", " T "))
    scenarios.wait(1s)
    ProcessControl.signal_exact.answer_next(:failed(:other))
    server.signal(:term)
    expect server.wait_for_exit(5s) == 1
    expect ProcessControl.signal_exact.calls.count(call => call.args.what == :cont) == 2
  })
}

test "nothing is launched, held or shown unless both ends are the same user" {
  with_machine(() => {
    server = start_daemon()
    own_user = scenarios.main_host().run_function(() => Process.user())

    // Each end checks the other, and one of the two is told that it's a stranger.
    stranger_at = each(0..2)
    for at in 0..=stranger_at {
      user = if at == stranger_at { own_user + 1 } else { own_user }
      Sockets.peer_credentials.answer_next(:known(Credentials { process: 7, user, group: 0 }))
    }

    refused = run_command(each("status", "fg work", "hold 1", "release 1"))
    expect refused.exit_code == 1 and refused.stdout == ""
    expect "{refused.stderr}{server.stderr()}".count("another user") == 1
    expect run_command("status").stdout == "No jobs are running.\n"
  })
}

test "a launch thaws the jobs just if one has a lease, even one that the listing skips" {
  with_machine(() => {
    _ = start_daemon("--pause 1h")
    background = launch("bg")
    _ = launch("fg")
    expect becomes_true(5s, () => last_signal() == (background, :stop))

    kind = each("LEASE", "FLOCK")
    info = "ino:\t5\nlock:\t1: {kind} ACTIVE WRITE {background} fe:00:5 0 EOF\n"
    scenarios.write_file("/proc/{background}/fdinfo/3", info)
    _ = launch("fg")
    expect ProcessControl.signal_exact.calls.any(call => call.args.what == :cont)
      == (kind == "LEASE")
  })
}

test "a job gets each of its caller's limits, or the daemon's own if a higher one is refused" {
  with_machine(() => {
    _ = start_daemon()

    // The client asks first, and then the daemon. No shell's limits are in this /proc, so the soft
    // limit on open files can't be learned.
    for resource in unix.Resource.all {
      Process.resource_limit.answer_next(:ok(100 + Int(resource), 200 + Int(resource)))
    }

    most = each(unix.unlimited, 150, 50)
    if most != unix.unlimited {
      for _ in ["/bin/sh", "work"] { Exec.spawn.answer_next(:failed(:denied)) }
      for _ in unix.Resource.all { Process.resource_limit.answer_next(:ok(1, most)) }
    }

    expect run_command("bg work").exit_code == 0
    expect Exec.start_settings.last()?.limits == unix.Resource.all.map(resource => {
      hard = 200 + Int(resource)
      soft = if resource == :files { hard } else { 100 + Int(resource) }
      exec.ResourceLimit { resource, soft: min(soft, most), hard: min(hard, most) }
    })
  })
}

test "an omitted or empty path is a usage error, and starts no job" {
  with_machine(() => {
    _ = start_daemon()
    start = "{each("fg", "bg")} {each("--needs", "--needs-shared")}"
    for rest in ["", "= work", " '' work", " --wait work"] {
      expect run_command("{start}{rest}").exit_code == 2
    }

    expect run_command("{start} a --needs b work --needs").stdout.starts_with("job 1 has")
  })
}

test "any whole number is taken for a job's, and anything else is a usage error" {
  with_machine(() => {
    _ = start_daemon()
    command = each("hold", "release")
    for number in ["0", "9", "9223372036854775807", "9".repeat(400)] {
      expect run_command("{command} {number}")
        == CommandResult { exit_code: 1, stderr: "throttle: there's no job {number}\n" }
    }

    for rest in ["", "''", "two", "2.5", "-1", "-- -1", "+1", "1e3", "1 2"] {
      expect run_command("{command} {rest}").exit_code == 2
    }
  })
}
