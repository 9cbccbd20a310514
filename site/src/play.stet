// The scene that's on the page, and all that can change it.
import ./rules/forces { Skin }
import ./rules/liquid { step_seconds }
import ./rules/magnets { Color, Magnets }
import ./rules/mood as moods
import ./rules/poses { Pose }
import ./rules/reading
import ./rules/scenes { Scene }
import ./rules/settling { Watch }
import ./rules/stage { Point }
import ./rules/tricks { Performance, Trick }

pub var scene = Scene {}
pub var caption = ""
var performance: Performance? = Performance(tricks.opening, Magnets())
var watch = Watch(Scene {}.liquid.drops)
var seconds_owed = 0.0

// A pose that's restored stays as it was saved, until the player stirs it.
pub var is_held = false

pub live face = reading.of(@scene.liquid.drops)
pub live mood = moods.of(@face)
pub live words = poses.spoken(@caption, @mood)

// Lets time pass, and says whether anything may have moved.
pub fn advance(seconds: F64) -> Bool {
  if @watch.has_settled() { return false }
  if not @is_held { flow(seconds) }
  @watch.observe(@scene.liquid.drops, seconds)
  true
}

fn flow(seconds: F64) {
  @seconds_owed += seconds
  continue_trick(seconds)
  while @seconds_owed >= step_seconds {
    @scene.step()
    @seconds_owed -= step_seconds
  }
}

fn continue_trick(seconds: F64) {
  var current = @performance else return
  current.advance(edit @scene, seconds)
  @performance = if current.is_over() { none } else { current }
  @watch.restart()
}

// Touching a magnet, a distance, the switch or a trick wakes the liquid, and ends any trick.
pub fn stir() {
  @is_held = false
  @watch.restart()
  @performance = none
}

pub fn perform(trick: Trick) {
  set_skin(:slick)
  @performance = Performance(trick, @scene.magnets)
}

pub fn lead(color: Color, spot: Point) {
  stir()
  @scene.magnets.lead(color, spot)
}

pub fn set_gap(color: Color, gap: Int) {
  stir()
  @scene.magnets.set_gap(color, gap)
}

pub fn lift_or_lower(color: Color) {
  stir()
  @scene.magnets.lift_or_lower(color)
}

pub fn set_skin(skin: Skin) {
  stir()
  @scene.skin = skin
}

pub fn set_caption(text: Str) { @caption = text }

pub fn pose() -> Pose { Pose { scene: @scene, caption: @caption } }

pub fn restore(saved: Pose) {
  stir()
  @scene = saved.scene
  @caption = saved.caption
  @is_held = true
}
