// A pose is a scene and a caption. It's saved and shared as a code, which is safe in a link.
//
// The code is the base64 of these bytes: a version, the skin, each magnet, a point for each drop,
// and the caption. packing.stet says how a magnet and a point are written.
import codec
import ./liquid { Liquid, drop_count }
import ./magnets { Color, Magnets }
import ./mood as moods { Mood }
import ./packing {
  magnet_size, pack_magnet, pack_point, point_size, unpack_magnet_clamped, unpack_point,
}
import ./reading
import ./scenes { Scene }
import ./stage { Point, point }

pub data Pose { scene: Scene, caption: Text }

pub const longest_caption = 60
const most_caption_bytes = 4 * longest_caption

const version = 1
const magnets_start = 2
const drops_start = magnets_start + magnet_size * 4
const caption_start = drops_start + point_size * drop_count

pub fn Pose.mood(self) -> Mood { moods.of(reading.of(@scene.liquid.drops)) }

pub fn Pose.words(self) -> Text { spoken(@caption, @mood()) }

// With a blank caption, the man says what his mood suggests.
pub fn spoken(caption: Str, mood: Mood) -> Text { words_in(caption) else mood.remark }

pub fn words_in(caption: Str) -> Text? {
  if caption.is_blank() { none } else { caption.trim() }
}

pub fn Pose.code(self) -> Text {
  claim codec.from_base64_exact(result, codec.base64_url_safe) is some(bytes)
    and has_drops(bytes, @scene.liquid.drops)
  claim result.size <= 2744

  var bytes: List<u8> = [version, if @scene.skin == :sticky { 1 } else { 0 }]
  for magnet in @scene.magnets.all { bytes.extend(pack_magnet(magnet)) }

  for done, drop in @scene.liquid.drops {
    invariant bytes.size == drops_start + point_size * done
      and has_drops(bytes, @scene.liquid.drops[..done])

    bytes.extend(pack_point(drop))
  }

  bytes.extend(@caption.first_bytes(most_caption_bytes))
  codec.base64_url(bytes)
}

spec fn has_drops(bytes: [u8], drops: [Point]) -> Bool {
  bytes.size >= drops_start + point_size * drops.size and every i in 0..drops.size {
    identical(unpack_point(bytes[drops_start + point_size * i..]), stage.snapped(drops[i]))
  }
}

// Anyone can write a code, so this trusts nothing in it.
pub fn Pose.from_code(code: Str) -> Pose? {
  // The proof that a whole link reads as its code does needs this.
  claim never panics

  bytes = try codec.from_base64_exact(code, codec.base64_url_safe)
  if not (0 <= bytes.size - caption_start <= most_caption_bytes) { return none }
  if bytes[0] != version { return none }
  drops = List.filled_by(drop_count, i => unpack_point(bytes[drops_start + point_size * i..]))
  scene = Scene {
    liquid: try Liquid.at(drops),
    magnets: magnets_in(bytes[magnets_start..]),
    skin: if bytes[1] == 1 { :sticky } else { :slick },
  }

  Pose { scene, caption: try bytes[caption_start..].utf8() }
}

fn magnets_in(bytes: [u8]) -> Magnets {
  var found = Magnets()
  for index, color in Color.all {
    found.put(color, unpack_magnet_clamped(bytes[magnet_size * index..]))
  }

  found
}

// A pose comes back with the same counts, heights and slants, and so with the same mood.
pub proof fn comes_back_with_its_face(pose: Pose) {
  spec drops = pose.scene.liquid.drops
  claim if Pose.from_code(pose.code()) returns some(back) {
    if reading.of(drops) returns face { identical(reading.of(back.scene.liquid.drops), face) }
  }

  if Pose.from_code(pose.code()) returns some(back) {
    spec restored = back.scene.liquid.drops
    prove every i in 0..drop_count {
      identical(restored[i], stage.confined(stage.snapped(drops[i])))
    }

    prove every i in 0..drop_count {
      identical(stage.snapped(restored[i]), stage.snapped(drops[i]))
    } by {
      stage.snapping_again_changes_nothing(drops[i])
    }

    prove identical(restored.map(stage.snapped), drops.map(stage.snapped))
  }
}
