import ./samples { jobs_of, wait }

test "the status says who is favored, for whom and why" {
  all = jobs_of([:background, :background, :background, :foreground, :foreground])
  found = [wait(40, 10), wait(11, 20), wait(12, 20), wait(50, 20), wait(100, 30)]
  expect text(all, found, Set.of([JobId(3)])).lines().join("\n") == """
    JOB  PID  CLASS       STATE                     COMMAND
    1    10   background  favored for job 4         sh -c 'a b'
    2    20   background  favored for job 4, job 5  sh -c 'a b'
    3    30   background  throttled                 sh -c 'a b'
    4    40   foreground  running                   sh -c 'a b'
    5    50   foreground  running                   sh -c 'a b'

    job 4 (pid 40, sh) waits for job 1 (pid 10, sh): flock on inode 10 of device fe:00
    job 1 (pid 11, sh) waits for job 2 (pid 20, sh): flock on inode 20 of device fe:00
    job 5 (pid 50, sh) waits for job 2 (pid 20, sh): flock on inode 20 of device fe:00
    job 3 has had a process that the daemon isn't allowed to stop
    """
}

test "with no foreground work, nobody is throttled or favored" {
  shown = text(jobs_of([:background, :background]), [wait(10, 20)], Set())
  expect shown.count("running") == 2
}

test "a process's name can't control the terminal" {
  var hostile = wait(10, 100)
  hostile.waiter.process.name = "\u{1b}[2J\nx"
  expect describe_wait(hostile).chars.all(c => not c.is_unsafe_to_print())
}

test "outside holders and deadlocks are reported, if they hold a job up" {
  all = jobs_of([:foreground, :background, :background, :background])
  circles: List<Wait> = [wait(20, 30), wait(30, 20), wait(40, 40), wait(200, 201), wait(201, 200)]
  found = [wait(10, 100), wait(100, none)] + circles
  expected: List<Text> = [
    "outside holder: job 1 (pid 10, sh) waits for an outside process (pid 100, sh): flock on inode 100 of device fe:00",
    "outside holder: an outside process (pid 100, sh) waits for an unknown process: flock on inode 0 of device fe:00",
    "deadlock: job 2, job 3 are waiting for each other",
    "deadlock: job 4 is waiting for itself",
  ]

  expect warnings(all, found, Set()) == expected
  expect text(all, found, Set()).ends_with("{expected.join("\n")}\n")
}

test "a guess is worded as one, and so is a deadlock that rests on it" {
  all = jobs_of([:background, :background, :background])
  guess = Wait { ..wait(20, 30), is_certain: false }
  expect describe_wait(guess).starts_with("job 2 (pid 20, sh) may be waiting for job 3 ")

  circle: List<Wait> = [wait(10, 20), wait(20, 10)]
  certain: List<Text> = ["deadlock: job 1, job 2 are waiting for each other"]
  expect warnings(all, circle + [guess], Set()) == certain
  expect warnings(all, circle + [guess, wait(30, 10)], Set())
    == certain + ["deadlock: job 1, job 2, job 3 may be waiting for each other"]
}
