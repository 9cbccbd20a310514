// The page's skit, and all that plays it, holds a moment of it or cuts it.
import ./play
import ./rules/magnets { Color }
import ./rules/metronomes { Metronome }
import ./rules/reels { Reel }
import ./rules/skit_codes { CaptionedSkit }
import ./rules/skits { Cut }

// The skit that was finished or opened last.
pub var reel: Reel? = none

var metronome = Metronome()

live first_tick = @reel?.skit.first_tick else 0

// Where Play would go on from, in ticks and in tenths of a second.
live playhead = match play.activity {
  :playing | :paused => @reel?.tick else 0
  :seeking(tick, _) => tick
  else => @first_tick
}

pub live place = @reel.map(reel => reel.skit.tenth_at(@playhead)) else 0

pub fn skit() -> CaptionedSkit? {
  CaptionedSkit { skit: (try @reel).skit, caption: play.caption }
}

// The magnet that the performer was holding at the moment that's on the stage.
pub fn magnet_in_hand() -> Color? {
  shown = try @reel
  if shown.is_in_lead_in() { none } else { shown.skit.held_at(shown.tick) }
}

// Keeps a recording that has just ended, and holds its last moment.
pub fn load(recorded: Reel) {
  @reel = recorded
  show_moment(:paused)
}

pub fn open(opened: CaptionedSkit) {
  @reel = Reel(opened.skit)
  play.set_caption(opened.caption)

  // Its first moment shows for a second, once it has been found.
  @metronome = Metronome(seconds_to_wait: 1.0)
  seek(opened.skit.first_tick, will_play: true)
}

pub fn start() {
  is_over = @playhead == @reel?.skit.ticks()
  @metronome = Metronome()
  seek(if is_over { @first_tick } else { @playhead }, will_play: true)
}

pub fn play_for(seconds: F64) {
  ticks = @metronome.ticks_in(seconds)
  some(played) = edit @reel else return
  for _ in 0..min(ticks, played.skit.ticks() - played.tick) { played.advance() }

  show_moment(if played.is_at_end() { :paused } else { :playing })
}

pub fn pause() { seek(@playhead) }

pub fn hold_at(tenth: Int) {
  if @reel is some(reel) { seek(reel.skit.tick_at(tenth)) }
}

// A cut has no Undo, so it waits until its moment has been found and can be seen.
pub fn can_cut(how: Cut) -> Bool {
  play.activity is :paused and @reel is some(reel) and reel.skit.can_cut(how, reel.tick)
}

pub fn cut(how: Cut) {
  if can_cut(how) and edit @reel is some(held) { held.cut(how) }
}

// Goes as near to a tick as the reel's marks allow, and leaves the rest of the way to `mark_reel`.
fn seek(tick: Int, will_play: Bool = false) {
  some(sought) = edit @reel else return
  sought.seek(tick)
  arrived: play.Activity = if will_play { :playing } else { :paused }
  show_moment(if sought.tick == tick { arrived } else { :seeking(tick, will_play) })
}

// Puts the reel's moment on the stage, unless it's one that was cut off.
fn show_moment(next: play.Activity) {
  shown = @reel else return
  play.show(if shown.is_in_lead_in() { play.scene } else { shown.scene }, next)
}

// A skit that's been opened is marked a tenth at a time, so that the page never stalls. That waits
// while anything is moving, which needs the time more.
live has_time_to_spare = match play.activity {
  :paused | :seeking(_, _) => true
  :playing => @metronome.is_waiting()
  else => false
}

task mark_reel {
  run while @has_time_to_spare and @reel is some(reel) and not reel.is_marked()

  loop {
    await sleep(1ms)
    mark_ahead()
  }
}

// Holds up the page until the moment that's being sought is on the stage.
pub fn finish_seeking() {
  while play.activity is :seeking(_, _) { mark_ahead() }
}

fn mark_ahead() {
  some(marked) = edit @reel else return
  marked.mark_ahead()
  if play.activity is :seeking(tick, will_play) and marked.can_reach(tick) {
    seek(tick, will_play: will_play)
  }
}
