// The codes, scenes and skits that several files' tests start from.
import codec
import crc { crc32 }
import ./cues { Cue }
import ./magnets { Color }
import ./scenes { Scene }
import ./skits { Skit }
import ./stage { point }

// The page's first version made this pose's code, with the caption "Où sont-ils?". Codes like it
// are in people's albums and links, so it has to go on reading.
pub const sample_pose: Str = embed "sample_pose.txt"

// Chromium recorded this skit of 3 s. The file has it as an album does: the code of its last moment
// there, a mark, and its own code. It has to go on playing to that moment.
pub const sample_entry: Str = embed "sample_skit.txt"
const sample_parts = sample_entry.split('~').list()
pub const sample_last_face: Str = sample_parts[0]
pub const sample_skit: Str = sample_parts[1]

// A brow that's on its way to the red magnet.
pub fn in_flight() -> Scene {
  var scene = Scene {}
  scene.magnets.lead(:red, point(250.1, 190.3))
  for _ in 0..30 { scene.step() }

  scene
}

// Hands that move the first few magnets, and change their distances, in every tick.
pub fn juggling(tick: Int, count: Int) -> Scene {
  var hands = Scene {}
  for index, color in Color.all[..count] {
    angle = F64(tick) / 9.0 + F64(index) * 1.6
    hands.magnets.move(color, point(angle.cos(), angle.sin()) * 170.0 + 400.0)
    hands.magnets.set_gap(color, 10 + (tick + 20 * index) % 60)
  }

  hands
}

pub fn idle_for(ticks: Int) -> Skit {
  var skit = Skit(Scene {})
  for _ in 0..ticks { skit.add(Cue { skin: :slick, held: none }) }

  skit
}

// A skit's code with a good checksum, in which every byte of the liquid and the magnets is
// `filler`.
pub fn forged(count: u16, script: [u8], filler: u8 = 100, its_version: u8 = 1) -> Text {
  pose_code = codec.base64_url([u8(1)] + List.filled(1817, filler))
  var bytes = [its_version] + List.filled(1800, filler)
  bytes.put_be16(count)
  bytes.extend(script)
  bytes.put_be32(crc32(crc32(0, pose_code), bytes))
  "skit.{pose_code}.{codec.base64_url(bytes)}"
}
