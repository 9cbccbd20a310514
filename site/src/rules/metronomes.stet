// A metronome turns the uneven seconds of frames into a skit's whole ticks.
import ./cues { ticks_per_second }

// No tick comes until `ticks_to_wait` have passed. `ticks_owed` is the part of one that's left
// over.
pub type Metronome { ticks_to_wait: F64, ticks_owed: F64 = 0.0 }

pub fn Metronome.new(seconds_to_wait: F64 = 0.0) -> Metronome {
  Metronome { ticks_to_wait: seconds_to_wait * ticks_per_second }
}

// Whether more than a tick of the wait is left.
pub fn Metronome.is_waiting(self) -> Bool { @ticks_to_wait > 1.0 }

// Lets time pass, and says how many ticks came in it.
pub fn Metronome.ticks_in(edit self, seconds: F64) -> Int {
  passed = seconds * ticks_per_second
  waited = min(passed, @ticks_to_wait)
  @ticks_to_wait -= waited
  @ticks_owed += passed - waited

  // A tick comes a little early, so that frames of about its length get one each.
  whole = (@ticks_owed + 0.25).floor().to_int_clamped(low: 0)
  @ticks_owed -= F64(whole)
  whole
}

test "frames of about a tick's length get one each" {
  var metronome = Metronome()
  for seconds in [0.016, 0.017, 0.0165, 0.017] { expect metronome.ticks_in(seconds) == 1 }
}

test "a wait takes in part of a frame, and the rest of that frame counts" {
  var metronome = Metronome(seconds_to_wait: 1.0)
  expect metronome.ticks_in(0.75) == 0 and metronome.is_waiting()
  expect metronome.ticks_in(0.5) == 15 and not metronome.is_waiting()
}
