// How long someone takes over a turn, judged by their latest few.
//
// An estimate is a quartile and not a mean. That errs on the safe side, and one odd turn, such as a
// reader leaving to find her card, soon doesn't move it.

const turns_kept = 15

// Turns are numbered as they're recorded, and the guess is number 0.
pub type Pace { pub readonly turns: List<Duration>, pub readonly last_number: Int = 0 }
  where 1 <= turns.size <= turns_kept

// The guess counts as a turn until real ones push it out.
pub fn Pace.new(guess: Duration) -> Pace {
  claim result.quick_turn() == guess

  Pace { turns: [guess] }
}

pub fn Pace.record(edit self, turn: Duration) {
  @turns = @turns.last_items(turns_kept - 1) + [turn]
  @last_number += 1
}

// For a turn that turns out not to have been over. Later ones may have pushed it out by now.
pub fn Pace.extend(edit self, number: Int, more: Duration) {
  later = @last_number - number
  if later < @turns.size { @turns[@turns.size - 1 - later] += more }
}

// At most a quarter of the turns were quicker than this.
pub fn Pace.quick_turn(self) -> Duration { @turns.sorted()[@turns.size / 4] }

// At most a quarter of the turns were slower than this.
pub fn Pace.slow_turn(self) -> Duration { @turns.sorted()[@turns.size - 1 - @turns.size / 4] }
