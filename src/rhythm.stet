// While foreground work runs, throttled jobs are paused and let run by turns.

pub type TurnLength = Duration where 10ms <= it <= 24h, "has to be from 10ms to 24h"
pub type Phase = pause | run

pub data Rhythm { pause: TurnLength, run: TurnLength }
pub data Turn { phase: Phase, ends: MonotonicTime }

// Returns the turn that it is now. A turn is timed from when it really begins, so a daemon that's
// late doesn't skip the jobs' turn to run.
pub fn Rhythm.turn_at(self, now: MonotonicTime, last: Turn?) -> Turn {
  claim if last is some(turn) {
    if now < turn.ends { result == turn } else { result.phase != turn.phase }
  }

  claim if last is none { result.phase == :pause }
  claim if result != last {
    result.ends == now + if result.phase == :run { @run } else { @pause }
  }

  match last {
    some(turn) if now < turn.ends => turn
    some(Turn { phase: :pause, .. }) => Turn { phase: :run, ends: now + @run }
    else => Turn { phase: :pause, ends: now + @pause }
  }
}
