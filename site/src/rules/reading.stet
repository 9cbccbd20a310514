// Measures the pools. It's given only where the drops are, so a face can't react to a magnet, or
// to where a drop came from: a mustache that's carried to the forehead is a brow.
import ./grooves
import ./head { Zone }
import ./pools
import ./stage { Point, point }

// A smaller pool is a speck, which isn't part of any feature.
const smallest_pool = 6

// It takes this many drops to pass for a brow, or for half a mustache.
const smallest_feature = 30

// A brow or half a mustache, compared with its groove. `lift` is how far its middle has risen, in
// millimeters. `slant` is in degrees, and is positive if the end by the nose has tipped up.
pub data Feature { lift: Lift, slant: Slant }

// Nothing can move farther than the stage is high, or turn by more than half a circle.
pub type Lift = Int where -267 <= it <= 267
pub type Slant = Int where -180 <= it <= 180

// The head is about 155 mm wide.
const units_per_millimeter = 3.0

// How many drops are where.
pub data Tally { left_brow: Int, right_brow: Int, mustache: Int, astray: Int }

pub data Reading {
  left_brow: Feature?,
  right_brow: Feature?,
  left_mustache: Feature?,
  right_mustache: Feature?,
  brows_meet: Bool,
  runaways: List<Point>,  // The middle of each large pool that has left the forehead and the lip.
  pool_count: Int,
  tally: Tally,
}

pub fn of(drops: [Point]) -> Reading {
  spec t = result.tally
  claim t.left_brow + t.right_brow + t.mustache + t.astray == drops.size
  claim t.left_brow >= 0 and t.right_brow >= 0 and t.mustache >= 0 and t.astray >= 0

  // Each feature is counted and measured from the liquid in its own zone, and from no other.
  spec found = pools.of(drops)
  claim t.left_brow == lying_in(found, :left_forehead).size
  claim t.right_brow == lying_in(found, :right_forehead).size
  claim t.mustache == lying_in(found, :left_lip).size + lying_in(found, :right_lip).size
  claim result.left_brow == measure(lying_in(found, :left_forehead), grooves.left_brow)
  claim result.left_mustache == measure(lying_in(found, :left_lip), grooves.left_mustache)
  claim result.right_brow
    == measure(lying_in(found, :right_forehead).map(stage.mirrored), grooves.left_brow)
  claim result.right_mustache
    == measure(lying_in(found, :right_lip).map(stage.mirrored), grooves.left_mustache)

  all_pools = pools.of(drops)
  zones = sorted_into_zones(all_pools)
  Reading {
    left_brow: measure(zones.left_forehead, grooves.left_brow),
    right_brow: measure(zones.right_forehead.map(stage.mirrored), grooves.left_brow),
    left_mustache: measure(zones.left_lip, grooves.left_mustache),
    right_mustache: measure(zones.right_lip.map(stage.mirrored), grooves.left_mustache),
    brows_meet: all_pools.any(pool => fills(pool, :left_forehead) and fills(pool, :right_forehead)),
    runaways: all_pools.filter(pool => fills(pool, :elsewhere)).map(pool => middle_of(pool)),
    pool_count: all_pools.size,
    tally: Tally {
      left_brow: zones.left_forehead.size,
      right_brow: zones.right_forehead.size,
      mustache: zones.left_lip.size + zones.right_lip.size,
      astray: zones.elsewhere.size,
    },
  }
}

// The drops in a zone, apart from specks.
spec fn lying_in(all_pools: [pools.Pool], zone: Zone) -> [Point] {
  all_pools.flat_map(pool => part_in(pool, pool.size, zone))
}

spec fn part_in(drops: [Point], pool_size: Int, zone: Zone) -> [Point] {
  if pool_size < smallest_pool { [] } else { drops.filter(drop => head.zone_of(drop) == zone) }
}

fn fills(pool: [Point], zone: Zone) -> Bool {
  pool.count(drop => head.zone_of(drop) == zone) >= smallest_feature
}

data Zones {
  left_forehead: List<Point> = [],
  right_forehead: List<Point> = [],
  left_lip: List<Point> = [],
  right_lip: List<Point> = [],
  elsewhere: List<Point> = [],
}

spec fn drops_in(zones: Zones) -> Int {
  foreheads = zones.left_forehead.size + zones.right_forehead.size
  foreheads + zones.left_lip.size + zones.right_lip.size + zones.elsewhere.size
}

fn sorted_into_zones(all_pools: [pools.Pool]) -> Zones {
  claim drops_in(result) == all_pools.sum(it => it.size)
  claim identical(result.left_forehead, lying_in(all_pools, :left_forehead))
  claim identical(result.right_forehead, lying_in(all_pools, :right_forehead))
  claim identical(result.left_lip, lying_in(all_pools, :left_lip))
  claim identical(result.right_lip, lying_in(all_pools, :right_lip))

  var zones = Zones {}
  for pools_done, pool in all_pools {
    invariant drops_in(zones) == all_pools[..pools_done].sum(it => it.size)

    for drops_done, drop in pool {
      invariant drops_in(zones) == all_pools[..pools_done].sum(it => it.size) + drops_done

      zone: Zone = if pool.size < smallest_pool { :elsewhere } else { head.zone_of(drop) }
      match zone {
        :left_forehead => zones.left_forehead.push(drop)
        :right_forehead => zones.right_forehead.push(drop)
        :left_lip => zones.left_lip.push(drop)
        :right_lip => zones.right_lip.push(drop)
        :elsewhere => zones.elsewhere.push(drop)
      }
    }
  }

  zones
}

// Both the drops and the groove are on the left of the face.
fn measure(drops: [Point], groove: [Point]) -> Feature? {
  if drops.size < smallest_feature { return none }
  lift = (middle_of(groove).y - middle_of(drops).y) / units_per_millimeter
  slant = degrees_uphill(drops) - degrees_uphill(groove)

  // Only whole degrees count, since liquid at rest is about half a degree off its groove.
  Feature { lift: lift.round().to_int_clamped(), slant: slant.trunc().to_int_clamped() }
}

fn middle_of(drops: [Point]) -> Point {
  var total = point(0.0, 0.0)
  for drop in drops { total += drop }

  total / F64(drops.size)
}

// How steeply the line that best fits the drops rises to the right. A round pool is level.
fn degrees_uphill(drops: [Point]) -> F64 {
  middle = middle_of(drops)
  var rise = 0.0, run = 0.0
  for drop in drops {
    offset = drop - middle
    rise -= offset.x * offset.y
    run += offset.x * offset.x
  }

  rise.atan2(run).to_degrees()
}
