// Picks the warnings to log, from those that every look repeats.

// A warning that comes back sooner than this is taken to be the same trouble.
const quiet_time = 10s

data Sighting { last: MonotonicTime, is_logged: Bool }

pub type Warnings { recent: Map<Text, Sighting> = Map() }

pub fn Warnings.new() -> Warnings { Warnings {} }

// Returns those that have now been seen for the second time. /proc isn't read all at once, so a
// single look may show something that was never so.
pub fn Warnings.confirm(edit self, seen: [Text], now: MonotonicTime) -> List<Text> {
  @recent.retain((_, sighting) => now - sighting.last < quiet_time)
  var confirmed = List<Text>()
  for warning in Set.of(seen) {
    if @recent.get(warning)?.is_logged == false { confirmed.push(warning) }
    is_logged = @recent.has(warning)
    @recent[warning] = Sighting { last: now, is_logged }
  }

  confirmed
}
