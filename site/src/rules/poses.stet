// A pose is a scene and a caption. It's saved and shared as a code, which is safe in a link.
//
// The code is the base64 of these bytes: a version, the skin, a point and a gap for each magnet, a
// point for each drop, and the caption. A point is two 12-bit counts of quarter units.
import codec
import ./liquid { Liquid, drop_count }
import ./magnets { Color, Magnets }
import ./mood as moods { Mood }
import ./reading
import ./scenes { Scene }
import ./stage { Point, point }

pub data Pose { scene: Scene, caption: Text }

pub const longest_caption = 60
const most_caption_bytes = 4 * longest_caption

const version = 1
const magnets_start = 2
const drops_start = magnets_start + 4 * 4
const caption_start = drops_start + 3 * drop_count

pub fn Pose.mood(self) -> Mood { moods.of(reading.of(@scene.liquid.drops)) }

pub fn Pose.words(self) -> Text { spoken(@caption, @mood()) }

// With a blank caption, the man says what his mood suggests.
pub fn spoken(caption: Str, mood: Mood) -> Text {
  if caption.is_blank() { mood.remark } else { caption.trim() }
}

pub fn Pose.code(self) -> Text {
  claim codec.from_base64_exact(result, codec.base64_url_safe) is some(bytes)
    and has_drops(bytes, @scene.liquid.drops)
  claim result.size <= 2744

  var bytes: List<u8> = [version, if @scene.skin == :sticky { 1 } else { 0 }]
  for magnet in @scene.magnets.all {
    bytes.extend(packed(magnet.spot))
    bytes.push(u8(magnet.gap))
  }

  for done, drop in @scene.liquid.drops {
    invariant bytes.size == drops_start + 3 * done and has_drops(bytes, @scene.liquid.drops[..done])

    bytes.extend(packed(drop))
  }

  bytes.extend(@caption.first_bytes(most_caption_bytes))
  codec.base64_url(bytes)
}

spec fn has_drops(bytes: [u8], drops: [Point]) -> Bool {
  bytes.size >= drops_start + 3 * drops.size and every i in 0..drops.size {
    identical(unpacked(bytes[drops_start + 3 * i..]), stage.snapped(drops[i]))
  }
}

// Anyone can write a code, so this trusts nothing in it.
pub fn Pose.from_code(code: Str) -> Pose? {
  bytes = try codec.from_base64_exact(code, codec.base64_url_safe)
  if not (0 <= bytes.size - caption_start <= most_caption_bytes) { return none }
  if bytes[0] != version { return none }
  scene = Scene {
    liquid: try Liquid.at(List.filled_by(drop_count, i => unpacked(bytes[drops_start + 3 * i..]))),
    magnets: magnets_in(bytes[magnets_start..]),
    skin: if bytes[1] == 1 { :sticky } else { :slick },
  }

  Pose { scene, caption: try bytes[caption_start..].utf8() }
}

fn magnets_in(bytes: [u8]) -> Magnets {
  var found = Magnets()
  for index, color in Color.all {
    found.move(color, unpacked(bytes[4 * index..]))
    found.set_gap(color, bytes[4 * index + 3])
  }

  found
}

pub fn packed(at: Point) -> [u8; 3] {
  both = stage.quarters(at.x) * 4096 + stage.quarters(at.y)
  [u8.wrap(both >> 16), u8.wrap(both >> 8), u8.wrap(both)]
}

pub fn unpacked(bytes: [u8]) -> Point {
  both = Int(bytes[0]) * 65536 + Int(bytes[1]) * 256 + Int(bytes[2])
  stage.from_quarters(both / 4096, both % 4096)
}

// A pose comes back with the same counts, heights and slants, and so with the same mood.
pub proof fn comes_back_with_its_face(pose: Pose) {
  spec drops = pose.scene.liquid.drops
  claim if Pose.from_code(pose.code()) returns some(back) {
    if reading.of(drops) returns face { identical(reading.of(back.scene.liquid.drops), face) }
  }

  if Pose.from_code(pose.code()) returns some(back) {
    spec restored = back.scene.liquid.drops
    prove every i in 0..drop_count {
      identical(restored[i], stage.confined(stage.snapped(drops[i])))
    }

    prove every i in 0..drop_count {
      identical(stage.snapped(restored[i]), stage.snapped(drops[i]))
    } by {
      stage.snapping_again_changes_nothing(drops[i])
    }

    prove identical(restored.map(stage.snapped), drops.map(stage.snapped))
  }
}
