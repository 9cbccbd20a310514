// How a point, a velocity and a magnet are written in a code. poses.stet, cues.stet and
// skit_codes.stet lay out their bytes from these. People have saved and sent codes, so none of this
// can change.
import ./magnets { Gap, Magnet, farthest_gap, nearest_gap }
import ./stage { Point }

pub const point_size = 3
pub const magnet_size = point_size + 1

// A point is two 12-bit counts of quarter units.
pub fn pack_point(at: Point) -> [u8; 3] {
  both = stage.quarters(at.x) * 4096 + stage.quarters(at.y)
  [u8.wrap(both >> 16), u8.wrap(both >> 8), u8.wrap(both)]
}

pub fn unpack_point(bytes: [u8]) -> Point {
  both = Int(bytes[0]) * 65536 + Int(bytes[1]) * 256 + Int(bytes[2])
  stage.from_quarters(both / 4096, both % 4096)
}

// A velocity is written as if it were a place, which keeps it to half a unit a second.
pub fn pack_velocity(velocity: Point) -> [u8; 3] { pack_point(velocity / 2.0 + 512.0) }

pub fn unpack_velocity(bytes: [u8]) -> Point { (unpack_point(bytes) - 512.0) * 2.0 }

// A magnet is its spot, and then its gap.
pub fn pack_magnet(magnet: Magnet) -> [u8; 4] {
  [high, middle, low] = pack_point(magnet.spot)
  [high, middle, low, u8(magnet.gap)]
}

// Only a forged code has a gap that's out of range. A pose with one opens with the nearest gap that
// there is, and a skit whose cue has one is refused, so there's a reader for each.
pub fn unpack_magnet_clamped(bytes: [u8]) -> Magnet {
  (spot, gap) = spot_and_gap(bytes)
  Magnet { spot, gap: gap.clamp(nearest_gap, farthest_gap) }
}

// None if the gap is out of range, or the bytes end too soon.
pub fn unpack_magnet_exact(bytes: [u8]) -> Magnet? {
  if bytes.size < magnet_size { return none }
  (spot, gap) = spot_and_gap(bytes)
  Magnet { spot, gap: try Gap.of(gap) }
}

fn spot_and_gap(bytes: [u8]) -> (Point, Int) { (unpack_point(bytes), bytes[point_size]) }

test "a magnet reads back either way, and a bad gap is clamped or refused" {
  spot = stage.point(100.25, 215.0)
  expect pack_magnet(Magnet { spot, gap: 18 }) == [0x19, 0x13, 0x5c, 18]

  (gap, nearest) = each((0, 10), (9, 10), (10, 10), (18, 18), (100, 100), (101, 100), (255, 100))
  bytes = [0x19, 0x13, 0x5c, u8(gap)]
  magnet = Magnet { spot, gap: nearest }
  expect unpack_magnet_clamped(bytes) == magnet
  expect unpack_magnet_exact(bytes) == if gap == nearest { magnet } else { none }
  expect unpack_magnet_exact(bytes[..3]) is none
}
