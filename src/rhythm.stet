// While foreground work runs, throttled jobs are paused and let run by turns.

pub type TurnLength = Duration where 10ms <= it <= 24h, "has to be from 10ms to 24h"
pub type Phase = pause | run

pub data Rhythm { pause: TurnLength, run: TurnLength }

// `overtime` is how much later it ends than it was going to.
pub data Turn { phase: Phase, ends: MonotonicTime, overtime: Duration = 0s }

// Returns the turn that it is now. A turn is timed from when it really begins, so a daemon that's
// late doesn't skip the jobs' turn to run.
pub fn Rhythm.turn_at(self, now: MonotonicTime, last: Turn?) -> Turn {
  claim if last is some(turn) {
    if now < turn.ends { result == turn } else { result.phase != turn.phase }
  }

  claim if last is none { result.phase == :pause }
  claim if result != last {
    result.overtime == 0s and result.ends == now + if result.phase == :run { @run } else { @pause }
  }

  match last {
    some(turn) if now < turn.ends => turn
    some(Turn { phase: :pause, .. }) => Turn { phase: :run, ends: now + @run }
    else => Turn { phase: :pause, ends: now + @pause }
  }
}

// The end of a deep job runs on while the rest is being stopped, which on a busy machine can take
// as long as the pause. So that time doesn't count toward it, and is made up for by as much again.
pub fn Rhythm.make_up_for(self, stopping: Duration, turn: Turn) -> Turn {
  claim result.phase == turn.phase and (turn.phase == :pause or result == turn)
  claim result.ends == turn.ends + (result.overtime - turn.overtime)
  claim result.overtime >= turn.overtime
  claim result.overtime - turn.overtime <= max(stopping, 0s) * 2

  // However often there's something to stop, the jobs' turn to run does come.
  claim result.overtime <= max(turn.overtime, @pause * 2)

  added = min(stopping * 2, @pause * 2 - turn.overtime)
  if turn.phase == :run or added <= 0s { return turn }
  Turn { phase: :pause, ends: turn.ends + added, overtime: turn.overtime + added }
}
