// A skit's time passes in ticks, and a cue says what the player did in one of them.
import ./forces { Skin }
import ./liquid
import ./magnets { Color, Magnet, Magnets }
import ./packing { magnet_size, pack_magnet, unpack_magnet_exact }
import ./scenes { Scene }

pub const ticks_per_second = 60
const steps_per_tick = 3

expect F64(ticks_per_second * steps_per_tick) * liquid.step_seconds == 1.0

// `moves` has each color's magnet, if it has moved or changed its distance. `held` is the one for
// his eyes to follow.
pub data Cue { moves: [Magnet?; 4] = [none; 4], skin: Skin, held: Color? }

// The cue that brings the magnets from where they were to where the player has them.
pub fn Cue.between(were: Magnets, hands: Scene, held: Color?) -> Cue {
  var cue = Cue { skin: hands.skin, held }
  for index, magnet in hands.magnets.snapped().all {
    if magnet != were.all[index] { cue.moves[index] = magnet }
  }

  cue
}

// How many bytes it takes in a code.
pub fn Cue.size(self) -> Int {
  claim 1 <= result <= 17

  1 + magnet_size * @moves.count(move => move is not none)
}

// In a code, a cue's first byte has a bit for each magnet that moves, one for sticky skin, and then
// the held magnet's number, counting from 1. Each magnet that moves then follows.
const sticky_bit = 4
const held_shift = 5

pub fn Cue.bytes(self) -> List<u8> {
  claim result.size == @size()

  var head = (@held.map(color => Int(color) + 1) else 0) << held_shift, places = List<u8>()
  if @skin == :sticky { head += 1 << sticky_bit }
  for index, move in @moves {
    magnet = move else continue
    head += 1 << index
    places.extend(pack_magnet(magnet))
  }

  [u8(head)] + places
}

// The cue that `bytes` start with.
pub fn Cue.read(bytes: [u8]) -> Cue? {
  head = Int(try bytes.first())
  var cue = Cue {
    skin: if (head >> sticky_bit) % 2 == 1 { :sticky } else { :slick },
    held: Color.all.get((head >> held_shift) - 1),
  }

  for index in 0..4 {
    if (head >> index) % 2 == 0 { continue }
    cue.moves[index] = try unpack_magnet_exact(bytes[cue.size()..])
  }

  cue
}

// The scene one tick later. Recording and playing both move the liquid by this and nothing else.
pub fn Cue.played_on(self, take scene: Scene) -> Scene {
  for index, color in Color.all {
    if @moves[index] is some(magnet) { scene.magnets.put(color, magnet) }
  }

  scene.skin = @skin
  for _ in 0..steps_per_tick { scene.step() }

  scene
}
