// A skit is saved and shared with its caption, as a code that's safe in a link.
//
// The code is "skit.", the code of a pose that has the first scene and the caption, a dot, and the
// base64 of these bytes: a version, a velocity for each drop, the number of cues, the cues, the
// first tick if the skit has been cut, and a checksum of the pose's code and those bytes.
import codec
import crc { crc32 }
import ./cues { Cue }
import ./liquid { drop_count }
import ./packing { pack_velocity, point_size, unpack_velocity }
import ./poses { Pose }
import ./scenes { Scene }
import ./skits { Skit }

pub data CaptionedSkit { skit: Skit, caption: Text }

const prefix = "skit."

// The two things that a code, or a link, can stand for.
pub table Kind | label: Str {
  pose         | "Pose"
  skit         | "Skit"
}

// What a code is meant to be, whether or not it can be read.
pub fn kind_of(code: Str) -> Kind {
  if code.starts_with(prefix) { :skit } else { :pose }
}

// A change to how the liquid flows would change every skit that's been sent, and needs new
// versions.
const uncut_version = 1
const cut_version = 2

const velocities_start = 1
const count_start = velocities_start + point_size * drop_count
const cues_start = count_start + 2
const checksum_size = 4

pub fn CaptionedSkit.code(self) -> Text {
  claim result.size <= 16_000

  var bytes: List<u8> = [if @skit.is_cut { cut_version } else { uncut_version }]
  for done, velocity in @skit.start.liquid.velocities {
    invariant bytes.size == velocities_start + point_size * done

    bytes.extend(pack_velocity(velocity))
  }

  bytes.put_be16(u16(@skit.ticks()))
  for done, cue in @skit.cues {
    invariant bytes.size == cues_start + @skit.cues[..done].sum(it => it.size())

    bytes.extend(cue.bytes())
  }

  if @skit.is_cut { bytes.put_be16(u16(@skit.first_tick)) }
  pose_code = Pose { scene: @skit.start, caption: @caption }.code()
  bytes.put_be32(checksum(pose_code, bytes))
  "{prefix}{pose_code}.{codec.base64_url(bytes)}"
}

fn checksum(pose_code: Str, bytes: [u8]) -> u32 { crc32(crc32(0, pose_code), bytes) }

// Anyone can write a code, with a good checksum too, so this trusts nothing in it.
pub fn CaptionedSkit.from_code(code: Str) -> CaptionedSkit? {
  (pose_code, some(motion)) = (try code.strip_prefix(prefix)).cut('.') else return none
  bytes = try codec.from_base64_exact(motion, codec.base64_url_safe)
  end = bytes.size - checksum_size
  if end < cues_start { return none }
  if bytes.be32(end) != checksum(pose_code, bytes[..end]) { return none }

  var first = try Pose.from_code(pose_code)
  first.scene.liquid.set_moving(List.filled_by(drop_count, drop => {
    unpack_velocity(bytes[velocities_start + point_size * drop..])
  }))

  CaptionedSkit { skit: try skit_in(bytes[..end], first.scene), caption: first.caption }
}

fn skit_in(bytes: [u8], start: Scene) -> Skit? {
  count = try bytes.be16(count_start)
  if bytes[0] == uncut_version {
    return Skit.of(start, try cues_in(bytes[cues_start..], count), none)
  }

  cues_end = bytes.size - 2
  if bytes[0] != cut_version or cues_end < cues_start { return none }
  Skit.of(start, try cues_in(bytes[cues_start..cues_end], count), try bytes.be16(cues_end))
}

// None unless the bytes are exactly that many cues.
fn cues_in(bytes: [u8], count: Int) -> List<Cue>? {
  var script = List<Cue>(), at = 0
  for _ in 0..count {
    cue = try Cue.read(bytes[at..])
    at += cue.size()
    script.push(cue)
  }

  if at == bytes.size { script } else { none }
}
