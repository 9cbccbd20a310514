// The scene that's on the page, and all that can change it.
import ./rules/forces { Skin }
import ./rules/liquid { step_seconds }
import ./rules/magnets { Color, Magnets }
import ./rules/metronomes { Metronome }
import ./rules/mood as moods
import ./rules/poses { Pose }
import ./rules/reading
import ./rules/recorders { Recorder }
import ./rules/reels { Reel }
import ./rules/scenes { Scene }
import ./rules/settling { Watch }
import ./rules/skit_codes { Captioned }
import ./rules/skits { Cut }
import ./rules/stage { Point }
import ./rules/tricks { Performance, Trick }

// The liquid is in the player's hands in the first two. A pose that's restored, or a moment of a
// skit that's paused, stays as it is until the player stirs it.
pub type Activity =
  | flowing
  | recording(Recorder)
  | posing
  | playing
  | paused
  | seeking(tick: Int, will_play: Bool)  // The reel's marks haven't got as far as this tick yet.

// These are the most seconds that one frame counts for. Below 20 frames a second the liquid slows
// down, but a skit has to keep time.
pub const longest_frame = 0.05
const longest_skit_frame = 0.25

pub var scene = Scene {}
pub var caption = ""
pub var activity = Activity.flowing

// The skit that was finished or opened last.
pub var reel: Reel? = none

var performance: Performance? = Performance(tricks.opening, Magnets())
var watch = Watch(Scene {}.liquid.drops)
var seconds_owed = 0.0
var metronome = Metronome()

// A scene that's held only has to be drawn once.
var is_drawn = false

pub live is_held = @activity is :posing | :paused | :seeking(_, _)
pub live is_recording = @activity is :recording(_)
pub live is_playing = @activity is :playing | :seeking(_, true)

live first_tick = @reel?.skit.first_tick else 0

// Where Play would go on from, in ticks and in tenths of a second.
live playhead = match @activity {
  :playing | :paused => @reel?.tick else 0
  :seeking(tick, _) => tick
  else => @first_tick
}

pub live place = @reel.map(reel => reel.skit.tenth_at(@playhead)) else 0

pub live face = reading.of(@scene.liquid.drops)
pub live mood = moods.of(@face)

// The caption is a skit's punchline.
pub live words = poses.spoken(if @is_playing { "" } else { @caption }, @mood)

// Lets time pass, and says whether anything may have moved.
pub fn advance(seconds: F64, in_hand: Color?) -> Bool {
  if @is_held { return not replace(edit @is_drawn, true) }
  if @watch.has_settled() { return false }
  if @is_recording {
    record_for(min(seconds, longest_skit_frame), in_hand)
  } else if @is_playing {
    play_for(min(seconds, longest_skit_frame))
  } else {
    flow(min(seconds, longest_frame))
  }

  @watch.observe(@scene.liquid.drops, min(seconds, longest_frame))
  true
}

// Where the magnet is that his eyes follow.
pub fn distraction(in_hand: Color?) -> Point? {
  color = match @activity {
    :flowing | :recording(_) => in_hand
    :posing => none
    else => if @reel is some(reel) and not reel.is_in_lead_in() {
      reel.skit.held_at(reel.tick)
    } else {
      none
    }
  }

  @scene.magnets.horseshoe(try color)
}

fn flow(seconds: F64) {
  @seconds_owed += seconds
  continue_trick(seconds)
  while @seconds_owed >= step_seconds {
    @scene.step()
    @seconds_owed -= step_seconds
  }
}

fn continue_trick(seconds: F64) {
  var current = @performance else return
  current.advance(edit @scene, seconds)
  @performance = if current.is_over() { none } else { current }
  @watch.restart()
}

// Touching a magnet, a distance, the switch or a trick wakes the liquid, ends any trick, and takes
// over from a skit.
pub fn stir() {
  if not @is_recording { @activity = :flowing }
  @is_drawn = false
  @watch.restart()
  @performance = none
}

pub fn perform(trick: Trick) {
  set_skin(:slick)
  @performance = Performance(trick, @scene.magnets)
}

pub fn lead(color: Color, spot: Point) {
  stir()
  @scene.magnets.lead(color, spot)
}

pub fn set_gap(color: Color, gap: Int) {
  stir()
  @scene.magnets.set_gap(color, gap)
}

pub fn lift_or_lower(color: Color) {
  stir()
  @scene.magnets.lift_or_lower(color)
}

pub fn set_skin(skin: Skin) {
  stir()
  @scene.skin = skin
}

pub fn set_caption(text: Str) { @caption = text }

pub fn pose() -> Pose {
  // A still is of the moment that the slider says, and not of one on the way there.
  while @activity is :seeking(_, _) { mark_ahead() }

  // It's a moment of a recording too, though the magnets may be a tick ahead of that.
  present = if @activity is :recording(recorder) { recorder.reel.scene } else { @scene }
  Pose { scene: present, caption: @caption }
}

pub fn skit() -> Captioned? { Captioned { skit: (try @reel).skit, caption: @caption } }

pub fn restore(saved: Pose) {
  stir()
  @scene = saved.scene
  @caption = saved.caption
  @activity = :posing
}

// This leaves a trick to go on.
pub fn record() {
  recorder = Recorder(@scene)
  @scene = recorder.reel.scene
  @activity = :recording(recorder)
  @watch.restart()
}

fn record_for(seconds: F64, in_hand: Color?) {
  continue_trick(seconds)
  :recording(recorder) = edit @activity else return
  for _ in 0..recorder.ticks_in(seconds) { recorder.record_tick(edit @scene, in_hand) }

  if recorder.ticks_left() == 0 { stop() }
}

pub fn stop() {
  :recording(recorder) = @activity else return
  @reel = recorder.finished_reel(@scene)
  show_skit(:paused)
}

pub fn open(opened: Captioned) {
  @reel = Reel(opened.skit)
  @caption = opened.caption

  // Its first moment shows for a second, once it has been found.
  @metronome = Metronome(seconds_to_wait: 1.0)
  approach(opened.skit.first_tick, true)
}

pub fn play() {
  is_over = @playhead == @reel?.skit.ticks()
  seek(if is_over { @first_tick } else { @playhead }, will_play: true)
}

fn play_for(seconds: F64) {
  ticks = @metronome.ticks_in(seconds)
  some(played) = edit @reel else return
  for _ in 0..min(ticks, played.skit.ticks() - played.tick) { played.advance() }

  show_skit(if played.is_at_end() { :paused } else { :playing })
}

pub fn pause() { seek(@playhead) }

pub fn hold_at(tenth: Int) {
  if @reel is some(reel) { seek(reel.skit.tick_at(tenth)) }
}

// A cut has no Undo, so it waits until its moment has been found and can be seen.
pub fn can_cut(how: Cut) -> Bool {
  @activity is :paused and @reel is some(reel) and reel.skit.can_cut(how, reel.tick)
}

pub fn cut(how: Cut) {
  if can_cut(how) and edit @reel is some(held) { held.cut(how) }
}

fn seek(tick: Int, will_play: Bool = false) {
  @metronome = Metronome()
  approach(tick, will_play)
}

fn approach(tick: Int, will_play: Bool) {
  some(sought) = edit @reel else return
  sought.seek(tick)
  arrived: Activity = if will_play { :playing } else { :paused }
  show_skit(if sought.tick == tick { arrived } else { :seeking(tick, will_play) })
}

// A skit that's been opened is marked a tenth at a time, so that the page never stalls. That waits
// while anything is moving, which needs the time more.
live has_time_to_spare =
  @activity is :paused | :seeking(_, _) or (@activity is :playing and @metronome.is_waiting())

task mark_reel {
  run while @has_time_to_spare and @reel is some(reel) and not reel.is_marked()

  loop {
    await sleep(1ms)
    mark_ahead()
  }
}

fn mark_ahead() {
  some(marked) = edit @reel else return
  marked.mark_ahead()
  if @activity is :seeking(tick, will_play) and marked.can_reach(tick) { approach(tick, will_play) }
}

// Puts the reel's moment on the stage, unless it's one that was cut off.
fn show_skit(next: Activity) {
  shown = @reel else return
  stir()
  if not shown.is_in_lead_in() { @scene = shown.scene }
  @activity = next
}
