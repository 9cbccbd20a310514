// What's on the stage, and what the player's hands do to it. playback.stet puts skits there.
import ./playback
import ./rules/forces { Skin }
import ./rules/liquid { step_seconds }
import ./rules/magnets { Color, Magnets }
import ./rules/mood as moods
import ./rules/poses { Pose }
import ./rules/reading
import ./rules/recorders { Recorder }
import ./rules/scenes { Scene }
import ./rules/settling { Watch }
import ./rules/stage { Point }
import ./rules/tricks { Performance, Trick }

// The liquid is in the player's hands in the first two. A pose that's restored, or a moment of a
// skit that's paused, stays as it is until the player stirs it.
pub type Activity =
  | flowing
  | recording(Recorder)
  | posing
  | playing
  | paused
  | seeking(tick: Int, will_play: Bool)  // The reel's marks haven't got as far as this tick yet.

// These are the most seconds that one frame counts for. Below 20 frames a second the liquid slows
// down, but a skit has to keep time.
pub const longest_frame = 0.05
const longest_skit_frame = 0.25

pub var scene = Scene {}
pub var caption = ""
pub var activity = Activity.flowing

var performance: Performance? = Performance(tricks.opening, Magnets())
var watch = Watch(Scene {}.liquid.drops)
var seconds_owed = 0.0

// A scene that's held only has to be drawn once.
var is_drawn = false

pub live is_held = @activity is :posing | :paused | :seeking(_, _)
pub live is_recording = @activity is :recording(_)
pub live is_playing = @activity is :playing | :seeking(_, true)

pub live face = reading.of(@scene.liquid.drops)
pub live mood = moods.of(@face)

// The caption is a skit's punchline.
pub live words = poses.spoken(if @is_playing { "" } else { @caption }, @mood)

// Lets time pass, and says whether anything may have moved.
pub fn advance(seconds: F64, in_hand: Color?) -> Bool {
  match @activity {
    :posing | :paused | :seeking(_, _) => return not replace(edit @is_drawn, true)
    :recording(_) => record_for(min(seconds, longest_skit_frame), in_hand)
    :playing => playback.play_for(min(seconds, longest_skit_frame))

    // A skit keeps time however still its liquid lies, so the page goes to rest only here.
    :flowing if @watch.has_settled() => return false
    :flowing => flow(min(seconds, longest_frame))
  }

  @watch.observe(@scene.liquid.drops, min(seconds, longest_frame))
  true
}

// Where the magnet is that his eyes follow.
pub fn distraction(in_hand: Color?) -> Point? {
  color = match @activity {
    :flowing | :recording(_) => in_hand
    :posing => none
    :playing | :paused | :seeking(_, _) => playback.magnet_in_hand()
  }

  @scene.magnets.horseshoe(try color)
}

fn flow(seconds: F64) {
  @seconds_owed += seconds
  continue_trick(seconds)
  while @seconds_owed >= step_seconds {
    @scene.step()
    @seconds_owed -= step_seconds
  }
}

fn continue_trick(seconds: F64) {
  var current = @performance else return
  current.advance(edit @scene, seconds)
  @performance = if current.is_over() { none } else { current }
  @watch.restart()
}

// Touching a magnet, a distance, the switch or a trick wakes the liquid, ends any trick, and takes
// over from a skit.
pub fn stir() {
  if not @is_recording { @activity = :flowing }
  @watch.restart()
  @performance = none
}

pub fn perform(trick: Trick) {
  set_skin(:slick)
  @performance = Performance(trick, @scene.magnets)
}

pub fn lead(color: Color, spot: Point) {
  stir()
  @scene.magnets.lead(color, spot)
}

pub fn set_gap(color: Color, gap: Int) {
  stir()
  @scene.magnets.set_gap(color, gap)
}

pub fn lift_or_lower(color: Color) {
  stir()
  @scene.magnets.lift_or_lower(color)
}

pub fn set_skin(skin: Skin) {
  stir()
  @scene.skin = skin
}

pub fn set_caption(text: Str) { @caption = text }

pub fn pose() -> Pose {
  // A still is of the moment that the slider says, and not of one on the way there.
  playback.finish_seeking()

  // It's a moment of a recording too, though the magnets may be a tick ahead of that.
  present = if @activity is :recording(recorder) { recorder.reel.scene } else { @scene }
  Pose { scene: present, caption: @caption }
}

pub fn restore(saved: Pose) {
  @caption = saved.caption
  show(saved.scene, :posing)
}

// Takes the stage out of the player's hands, for a pose or a moment of a skit. That ends any trick,
// and drops an unfinished recording.
pub fn show(scene: Scene, activity: Activity) {
  @scene = scene
  @activity = activity
  @performance = none
  @is_drawn = false
}

// This leaves a trick to go on.
pub fn record() {
  recorder = Recorder(@scene)
  @scene = recorder.reel.scene
  @activity = :recording(recorder)
}

fn record_for(seconds: F64, in_hand: Color?) {
  continue_trick(seconds)
  :recording(recorder) = edit @activity else return
  for _ in 0..recorder.ticks_in(seconds) { recorder.record_tick(edit @scene, in_hand) }

  if recorder.ticks_left() == 0 { stop() }
}

pub fn stop() {
  if @activity is :recording(recorder) { playback.load(recorder.finished_reel(@scene)) }
}
