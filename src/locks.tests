fn lock(line: Str) -> Lock {
  parse_lock(line.words().list(), none) else panic("not a lock")
}

test "held locks and nested requests are told apart" {
  listing = parse_listing("""
    1: FLOCK  ADVISORY  WRITE 2096 fe:00:9977916 0 EOF
    1: -> FLOCK  ADVISORY  WRITE 2099 fe:00:9977916 0 EOF
    1:  -> FLOCK  ADVISORY  READ 2101 fe:00:9977916 0 EOF
    2: OFDLCK ADVISORY  READ -1 00:1b:18446744073709551615 10 19
    3: UNKNOWN UNKNOWN  WRITE 5 00:1b:3 0 EOF
    """)

  expect listing.requests.map(each => (each.pid, each.is_exclusive))
    == [(2099, true), (2101, false)]
  expect listing.held.map(each => each.pid) == [2096, -1]
  expect listing.held[1] == Lock {
    kind: :ofd,
    is_exclusive: false,
    pid: -1,
    file: FileId { device: "00:1b", inode: u64.max_value() },
    first: 10,
    last: 19,
  }
}

test "a lease blocks whoever is breaking it" {
  listing = parse_listing("""
    1: LEASE  BREAKING  READ 70 fe:00:12 0 EOF
    1: -> LEASE  BREAKER   READ 71 <none>:0 0 EOF
    """)
  expect listing.held[0].blocks(listing.requests[0])
}

test "a lock only blocks the requests that the kernel would make wait for it" {
  held = lock("POSIX ADVISORY READ 7 fe:00:1 10 19")
  expect held.blocks(lock("POSIX ADVISORY WRITE 8 fe:00:1 19 EOF"))
  expect held.blocks(lock("OFDLCK ADVISORY WRITE -1 fe:00:1 0 10"))
  expect not held.blocks(
    lock(
      each(
        "POSIX ADVISORY READ 8 fe:00:1 10 19",
        "POSIX ADVISORY WRITE 8 fe:00:1 20 EOF",
        "POSIX ADVISORY WRITE 8 fe:00:1 0 9",
        "POSIX ADVISORY WRITE 8 fe:00:2 10 19",
        "POSIX ADVISORY WRITE 8 fe:01:1 10 19",
        "POSIX ADVISORY WRITE 7 fe:00:1 10 19",
        "FLOCK ADVISORY WRITE 8 fe:00:1 0 EOF",
      )
    )
  )
}

test "a descriptor has its inode and its locks" {
  line = "FLOCK  ADVISORY  WRITE 2640 fe:00:9977932 0 EOF"
  info = "pos:\t0\nflags:\t0100001\nmnt_id:\t32\nino:\t9977932\nlock:\t1: {line}\n"
  expect parse_descriptor(9, info) == Descriptor { number: 9, inode: 9977932, locks: [lock(line)] }
}

expect parse_ofd_wait("72 0x1a 0x26 0x7ffe15b1171c 0x0 0x0 0x0 0x7ffe15b11708 0x7f812b415bd3\n")
  == 26

expect parse_ofd_wait("72 0x3 0x26 0x7ffe15b1171c\n") == 3
expect parse_ofd_wait("72 0x3 0x7 0x7ffe15b1171c\n") is none
expect parse_ofd_wait("running\n") is none

test "no text upsets a parser" (text: Text) {
  _ = parse_listing(text)
  _ = parse_descriptor(0, text)
}

test "a request that was granted while the listing was read is left out" {
  listing = parse_listing("""
    1: FLOCK  ADVISORY  WRITE 70 fe:00:12 0 EOF
    1: -> FLOCK  ADVISORY  WRITE 71 fe:00:12 0 EOF
    2: FLOCK  ADVISORY  WRITE 71 fe:00:12 0 EOF
    3: FLOCK  ADVISORY  WRITE 72 fe:00:13 0 EOF
    3: -> FLOCK  ADVISORY  WRITE 72 fe:00:13 0 EOF
    """)

  // Process 72 really is waiting for its own lock, through a second descriptor.
  expect listing.requests.map(request => request.pid) == [72]
}

test "a lease's holder may be waiting for another's" {
  listing = parse_listing("""
    1: LEASE  BREAKING  UNLCK 70 fe:00:12 0 EOF
    1: -> LEASE  BREAKER   WRITE 71 <none>:0 0 EOF
    2: LEASE  BREAKING  UNLCK 71 fe:00:12 0 EOF
    """)
  expect listing.requests.map(request => request.pid) == [71]
}

test "leases that a writer is breaking are for reading if their file has several" {
  listing = parse_listing("""
    1: LEASE  BREAKING  UNLCK 70 fe:00:12 0 EOF
    2: LEASE  BREAKING  UNLCK 71 fe:00:12 0 EOF
    3: LEASE  BREAKING  UNLCK 72 fe:00:13 0 EOF
    """)
  expect listing.leases.map((lease, kind) => "{lease.pid} {kind.name}")
    == ["70 for_reading", "71 for_reading"]
}
