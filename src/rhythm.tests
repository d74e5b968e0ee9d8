const usual = Rhythm { pause: 400ms, run: 100ms }

test "a pause comes first, and then the turns alternate" {
  start = Clock.monotonic()
  first = usual.turn_at(start, none)
  expect first == Turn { phase: :pause, ends: start + 400ms }
  expect usual.turn_at(start + 399ms, first) == first

  second = usual.turn_at(start + 400ms, first)
  expect second == Turn { phase: :run, ends: start + 500ms }
  expect usual.turn_at(start + 500ms, second) == Turn { phase: :pause, ends: start + 900ms }
}

test "however late the daemon is, the jobs get a whole turn" (late_ms: u32) {
  pause = usual.turn_at(Clock.monotonic(), none)
  now = pause.ends + Duration.from_ms(late_ms)
  expect usual.turn_at(now, pause) == Turn { phase: :run, ends: now + 100ms }
}

test "a job that's slow to stop is still stopped for longer than it runs" {
  start = Clock.monotonic()
  stopping = Duration.from_ms(each(0..500))
  pause = usual.make_up_for(stopping, usual.turn_at(start, none))
  expect pause.ends - (start + stopping) > usual.run + stopping
}

test "a pause ends, though there's something to stop at every look" {
  start = Clock.monotonic()
  var pause = usual.turn_at(start, none)
  for _ in 0..100 { pause = usual.make_up_for(200ms, pause) }
  expect pause.ends == start + 1200ms
}

test "a pause is lengthened by twice the time that stopping took, and so not at all for none" {
  pause = usual.turn_at(Clock.monotonic(), none)
  stopping = each(0s, 1us, 20ms, 400ms)
  expect usual.make_up_for(stopping, pause).ends == pause.ends + stopping * 2
}
