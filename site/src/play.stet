// The scene that's on the page, and all that can change it.
import ./rules/forces { Skin }
import ./rules/liquid { step_seconds }
import ./rules/magnets { Color }
import ./rules/mood as moods
import ./rules/poses { Pose }
import ./rules/reading
import ./rules/scenes { Scene }
import ./rules/stage { Point }
import ./rules/tricks { Performance, Trick }

// The liquid has settled this long after the last change, and the page stops working on it.
const seconds_to_settle = 10.0

pub var scene = Scene {}
pub var caption = ""
var performance: Performance? = none
var seconds_awake = seconds_to_settle
var seconds_owed = 0.0

pub live face = reading.of(@scene.liquid.drops)
pub live mood = moods.of(@face)
pub live words = poses.spoken(@caption, @mood)

// Lets time pass, and says whether anything may have moved.
pub fn advance(seconds: F64) -> Bool {
  if @seconds_awake <= 0.0 { return false }
  @seconds_awake -= seconds
  @seconds_owed += seconds
  continue_trick(seconds)
  while @seconds_owed >= step_seconds {
    @scene.step()
    @seconds_owed -= step_seconds
  }

  true
}

fn continue_trick(seconds: F64) {
  var current = @performance else return
  current.advance(edit @scene, seconds)
  @performance = if current.is_over() { none } else { current }
  @seconds_awake = seconds_to_settle
}

// Whatever the player does wakes the liquid, and ends any trick.
pub fn stir() {
  @seconds_awake = seconds_to_settle
  @performance = none
}

pub fn perform(trick: Trick) {
  set_skin(:slick)
  @performance = Performance(trick, @scene.magnets)
}

pub fn lead(color: Color, spot: Point) {
  stir()
  @scene.magnets.lead(color, spot)
}

pub fn set_gap(color: Color, gap: Int) {
  stir()
  @scene.magnets.set_gap(color, gap)
}

pub fn lift_or_lower(color: Color) {
  stir()
  @scene.magnets.lift_or_lower(color)
}

pub fn set_skin(skin: Skin) {
  stir()
  @scene.skin = skin
}

pub fn set_caption(text: Str) { @caption = text }

pub fn pose() -> Pose { Pose { scene: @scene, caption: @caption } }

pub fn restore(saved: Pose) {
  stir()
  @scene = saved.scene
  @caption = saved.caption
}
