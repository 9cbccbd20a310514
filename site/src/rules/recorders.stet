// A recorder makes a skit of what the player does, as time passes.
import ./magnets { Color }
import ./metronomes { Metronome }
import ./reels { Reel }
import ./scenes { Scene }
import ./skits { Skit, most_ticks }

pub type Recorder { pub readonly reel: Reel, metronome: Metronome }

pub fn Recorder.new(start: Scene) -> Recorder {
  Recorder { reel: Reel(Skit(start)), metronome: Metronome() }
}

pub fn Recorder.ticks_left(self) -> Int { most_ticks - @reel.tick }

// Lets time pass, and says how many ticks to record for it.
pub fn Recorder.ticks_in(edit self, seconds: F64) -> Int {
  min(@metronome.ticks_in(seconds), @ticks_left())
}

// Takes in the magnets and the switch as `hands` has them, and brings it up to the new moment.
pub fn Recorder.record_tick(edit self, edit hands: Scene, held: Color?) {
  @reel.record(hands, held)
  hands.liquid = @reel.scene.liquid

  // A move that had no room in this tick has to be kept for the next.
  if @reel.has_taken_in(hands) { hands.magnets = @reel.scene.magnets }
}

// All that's been recorded, with any move that no tick has taken in yet.
pub fn Recorder.finished_reel(self, hands: Scene) -> Reel {
  var finished = @reel
  finished.catch_up(hands)
  finished
}
