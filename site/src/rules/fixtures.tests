// The codes, scenes and skits that several files' tests start from.
import codec
import crc { crc32 }
import ./cues { Cue }
import ./forces { Skin }
import ./grooves
import ./liquid { Liquid }
import ./magnets { Color }
import ./scenes { Scene }
import ./skit_codes { CaptionedSkit }
import ./skits { Skit }
import ./stage { Point, point }

// The page's first version made this pose's code, with the caption "Où sont-ils?". Codes like it
// are in people's albums and links, so it has to go on reading.
pub const sample_pose: Str = embed "sample_pose.txt"

// Chromium recorded this skit of 3 s. The file has it as an album does: the code of its last moment
// there, a mark, and its own code. It has to go on playing to that moment.
pub const sample_entry: Str = embed "sample_skit.txt"
const sample_parts = sample_entry.split('~').list()
pub const sample_last_face: Str = sample_parts[0]
pub const sample_skit: Str = sample_parts[1]

// A brow that's on its way to the red magnet.
pub fn in_flight() -> Scene {
  var scene = Scene {}
  scene.magnets.lead(:red, point(250.1, 190.3))
  for _ in 0..30 { scene.step() }

  scene
}

// Nothing holds this liquid up, so on slick skin it falls, and on sticky skin the red magnet takes
// it. Every drop is on a whole unit, so a code keeps it exactly.
pub fn unsteady(skin: Skin) -> Scene {
  drops = grooves.seats.map(seat => point(seat.x.round(), seat.y.round() - 60.0))
  var unsteady = Scene { liquid: Liquid.at(drops) else panic("that's all the drops"), skin }
  unsteady.magnets.lead(:red, point(250.0, 180.0))
  unsteady
}

// A magnet is put down at one point, and then dragged to another.
pub data Move { color: Color, from: Point, to: Point, gap: Int }

pub fn hold(color: Color, at: Point, gap: Int) -> Move { Move { color, from: at, to: at, gap } }

// Hands that move the first few magnets, and change their distances, in every tick.
pub fn juggling(tick: Int, count: Int) -> Scene {
  var hands = Scene {}
  for index, color in Color.all[..count] {
    angle = F64(tick) / 9.0 + F64(index) * 1.6
    hands.magnets.move(color, point(angle.cos(), angle.sin()) * 170.0 + 400.0)
    hands.magnets.set_gap(color, 10 + (tick + 20 * index) % 60)
  }

  hands
}

pub fn idle_for(ticks: Int) -> Skit {
  var skit = Skit(Scene {})
  for _ in 0..ticks { skit.add(Cue { skin: :slick, held: none }) }

  skit
}

// The code of a skit of 4 s in which nothing is touched.
pub fn idle_code(caption: Str) -> Text { CaptionedSkit { skit: idle_for(240), caption }.code() }

// The code of a second in which nothing is touched, while the brows fall.
pub fn fall(skin: Skin) -> Text {
  var falling = Skit(unsteady(skin))
  for _ in 0..60 { falling.add(Cue { skin, held: none }) }

  CaptionedSkit { skit: falling, caption: "" }.code()
}

// A skit's code with a good checksum, in which every byte of the liquid and the magnets is
// `filler`.
pub fn forged(count: u16, script: [u8], filler: u8 = 100, its_version: u8 = 1) -> Text {
  pose_code = codec.base64_url([u8(1)] + List.filled(1817, filler))
  var bytes = [its_version] + List.filled(1800, filler)
  bytes.put_be16(count)
  bytes.extend(script)
  bytes.put_be32(crc32(crc32(0, pose_code), bytes))
  "skit.{pose_code}.{codec.base64_url(bytes)}"
}
