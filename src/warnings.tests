test "a warning is logged once it's confirmed, and again only after a quiet time" {
  var warnings = Warnings.new()
  start = Clock.monotonic()
  expect warnings.confirm(["a", "glitch", "glitch"], start).is_empty()
  expect warnings.confirm(["a"], start + 1s) == ["a"]
  expect warnings.confirm([], start + 2s).is_empty()
  expect warnings.confirm(["a"], start + 10s).is_empty()
  expect warnings.confirm(["a"], start + 19s).is_empty()

  expect warnings.confirm(["a"], start + 30s).is_empty()
  expect warnings.confirm(["a"], start + 31s) == ["a"]
}
