// A skit's time passes in ticks, and a cue says what the player did in one of them.
import ./forces { Skin }
import ./liquid
import ./magnets { Color, Magnet, Magnets }
import ./scenes { Scene }

pub const ticks_per_second = 60
const steps_per_tick = 3

expect F64(ticks_per_second * steps_per_tick) * liquid.step_seconds == 1.0

// `moves` has each color's magnet, if it has moved or changed its distance. `held` is the one for
// his eyes to follow.
pub data Cue { moves: [Magnet?; 4] = [none; 4], skin: Skin, held: Color? }

// The cue that brings the magnets from where they were to where the player has them.
pub fn Cue.between(were: Magnets, hands: Scene, held: Color?) -> Cue {
  var cue = Cue { skin: hands.skin, held }
  for index, magnet in hands.magnets.snapped().all {
    if magnet != were.all[index] { cue.moves[index] = magnet }
  }

  cue
}

// How many bytes it takes in a code.
pub fn Cue.size(self) -> Int {
  claim 1 <= result <= 17

  1 + 4 * @moves.count(move => move is not none)
}

// The scene one tick later. Recording and playing both move the liquid by this and nothing else.
pub fn Cue.played_on(self, take scene: Scene) -> Scene {
  for index, color in Color.all {
    if @moves[index] is some(magnet) { scene.magnets.put(color, magnet) }
  }

  scene.skin = @skin
  for _ in 0..steps_per_tick { scene.step() }

  scene
}
