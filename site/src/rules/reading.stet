// Measures the pools. It's given only where the drops are, so a face can't react to a magnet, or
// to where a drop came from: a mustache that's carried to the forehead is a brow.
import ./grooves
import ./head { Zone }
import ./pools
import ./stage { Point, point }

// A smaller pool is a speck, which isn't part of any feature.
const smallest_pool = 6

// It takes half of a brow's drops to pass for one.
const smallest_brow = 90

const smallest_half_mustache = 30

// He watches a pool that has this many drops away from the forehead and the lip.
const smallest_runaway = 30

// The brows meet if one pool has this many drops on each side of the forehead.
const smallest_half_unibrow = 30

// Each part of the face is the liquid in one zone, and is missing with fewer than `fewest` drops.
// All four are measured in the same way, against a groove on the left, so a right one is mirrored.
table Part       | zone: Zone      | fewest: Int            | is_right: Bool | groove: [Point] {
  left_brow      | :left_forehead  | smallest_brow          | false          | grooves.left_brow
  right_brow     | :right_forehead | smallest_brow          | true           | grooves.left_brow
  left_mustache  | :left_lip       | smallest_half_mustache | false          | grooves.left_mustache
  right_mustache | :right_lip      | smallest_half_mustache | true           | grooves.left_mustache
}

// A brow or half a mustache, compared with its groove. `lift` is how far its middle has risen, in
// millimeters. `slant` is in degrees, and is positive if the end by the nose has tipped up.
pub data Feature { lift: Lift, slant: Slant }

// Nothing can move farther than the stage is high, or turn by more than half a circle.
pub type Lift = Int where -267 <= it <= 267
pub type Slant = Int where -180 <= it <= 180

// The head is about 155 mm wide.
const units_per_millimeter = 3.0

// How many drops are where.
pub data Tally { left_brow: Int, right_brow: Int, mustache: Int, astray: Int }

pub data Reading {
  left_brow: Feature?,
  right_brow: Feature?,
  left_mustache: Feature?,
  right_mustache: Feature?,
  brows_meet: Bool,
  runaways: List<Point>,  // The middle of each large pool that has left the forehead and the lip.
  pool_count: Int,
  tally: Tally,
}

// Each drop is taken to be where a saved pose would have it, so that saving can't tip a figure over
// a threshold.
pub fn of(drops: [Point]) -> Reading {
  spec t = result.tally
  claim t.left_brow + t.right_brow + t.mustache + t.astray == drops.size

  // So all that's claimed below holds of what the page is given.
  claim identical(result, of_snapped(drops.map(stage.snapped)))

  of_snapped(drops.map(stage.snapped))
}

fn of_snapped(drops: [Point]) -> Reading {
  spec t = result.tally
  claim t.left_brow + t.right_brow + t.mustache + t.astray == drops.size
  claim t.left_brow >= 0 and t.right_brow >= 0 and t.mustache >= 0 and t.astray >= 0

  // A brow is missing exactly when the count that's shown for it is under 90.
  claim (result.left_brow is none) == (t.left_brow < 90)
  claim (result.right_brow is none) == (t.right_brow < 90)

  // Each feature is counted and measured from the liquid in its own zone. The rest of its pools
  // only says whether it stands on end.
  spec found = pools.of(drops)
  claim t.left_brow == lying_in(found, :left_forehead).size
  claim t.right_brow == lying_in(found, :right_forehead).size
  claim t.mustache == lying_in(found, :left_lip).size + lying_in(found, :right_lip).size
  claim result.left_brow == on_the_left(found, :left_forehead, grooves.left_brow, 90)
  claim result.left_mustache == on_the_left(found, :left_lip, grooves.left_mustache, 30)
  claim result.right_brow == on_the_right(found, :right_forehead, grooves.left_brow, 90)
  claim result.right_mustache == on_the_right(found, :right_lip, grooves.left_mustache, 30)

  all_pools = pools.of(drops)
  zones = sorted_into_zones(all_pools)
  Reading {
    left_brow: feature_of(:left_brow, zones.left_forehead, all_pools),
    right_brow: feature_of(:right_brow, zones.right_forehead, all_pools),
    left_mustache: feature_of(:left_mustache, zones.left_lip, all_pools),
    right_mustache: feature_of(:right_mustache, zones.right_lip, all_pools),
    brows_meet: all_pools.any(pool => is_unibrow(pool)),
    runaways: all_pools.filter(pool => is_runaway(pool)).map(pool => middle_of(pool)),
    pool_count: all_pools.size,
    tally: Tally {
      left_brow: zones.left_forehead.size,
      right_brow: zones.right_forehead.size,
      mustache: zones.left_lip.size + zones.right_lip.size,
      astray: zones.elsewhere.size,
    },
  }
}

// `drops` are those in the part's zone.
fn feature_of(part: Part, drops: [Point], all_pools: [pools.Pool]) -> Feature? {
  tallness = tallness_at(all_pools, part.zone)
  if part.is_right {
    return measure(drops.map(stage.mirrored), part.groove, tallness, part.fewest)
  }

  measure(drops, part.groove, tallness, part.fewest)
}

fn is_unibrow(pool: [Point]) -> Bool {
  count_in(pool, :left_forehead) >= smallest_half_unibrow
    and count_in(pool, :right_forehead) >= smallest_half_unibrow
}

fn is_runaway(pool: [Point]) -> Bool { count_in(pool, :elsewhere) >= smallest_runaway }

fn count_in(pool: [Point], zone: Zone) -> Int { pool.count(drop => head.zone_of(drop) == zone) }

// These four say what's measured without `Part` or `Zones`, which they judge, so don't merge them.
spec fn on_the_left(all_pools: [pools.Pool], zone: Zone, groove: [Point], fewest: Int) -> Feature? {
  measure(lying_in(all_pools, zone), groove, tallness_at(all_pools, zone), fewest)
}

spec fn on_the_right(
  all_pools: [pools.Pool],
  zone: Zone,
  groove: [Point],
  fewest: Int,
) -> Feature? {
  measure(
    lying_in(all_pools, zone).map(stage.mirrored),
    groove,
    tallness_at(all_pools, zone),
    fewest,
  )
}

// The drops in a zone, apart from specks.
spec fn lying_in(all_pools: [pools.Pool], zone: Zone) -> [Point] {
  all_pools.flat_map(pool => part_in(pool, pool.size, zone))
}

spec fn part_in(drops: [Point], pool_size: Int, zone: Zone) -> [Point] {
  if pool_size < smallest_pool { [] } else { drops.filter(drop => head.zone_of(drop) == zone) }
}

data Zones {
  left_forehead: List<Point> = [],
  right_forehead: List<Point> = [],
  left_lip: List<Point> = [],
  right_lip: List<Point> = [],
  elsewhere: List<Point> = [],
}

spec fn drops_in(zones: Zones) -> Int {
  foreheads = zones.left_forehead.size + zones.right_forehead.size
  foreheads + zones.left_lip.size + zones.right_lip.size + zones.elsewhere.size
}

fn sorted_into_zones(all_pools: [pools.Pool]) -> Zones {
  claim drops_in(result) == all_pools.sum(it => it.size)
  claim identical(result.left_forehead, lying_in(all_pools, :left_forehead))
  claim identical(result.right_forehead, lying_in(all_pools, :right_forehead))
  claim identical(result.left_lip, lying_in(all_pools, :left_lip))
  claim identical(result.right_lip, lying_in(all_pools, :right_lip))

  var zones = Zones {}
  for pools_done, pool in all_pools {
    invariant drops_in(zones) == all_pools[..pools_done].sum(it => it.size)

    for drops_done, drop in pool {
      invariant drops_in(zones) == all_pools[..pools_done].sum(it => it.size) + drops_done

      zone: Zone = if pool.size < smallest_pool { :elsewhere } else { head.zone_of(drop) }
      match zone {
        :left_forehead => zones.left_forehead.push(drop)
        :right_forehead => zones.right_forehead.push(drop)
        :left_lip => zones.left_lip.push(drop)
        :right_lip => zones.right_lip.push(drop)
        :elsewhere => zones.elsewhere.push(drop)
      }
    }
  }

  zones
}

// Both the drops and the groove are on the left of the face.
fn measure(drops: [Point], groove: [Point], pools_tallness: F64, fewest: Int) -> Feature? {
  if drops.size < fewest { return none }
  lift = (middle_of(groove).y - middle_of(drops).y) / units_per_millimeter
  slant = Spread.of(drops).degrees_uphill(pools_tallness) - Spread.of(groove).degrees_of_best_fit()

  // Only whole degrees count, since liquid at rest is about half a degree off its groove.
  Feature { lift: lift.round().to_int_clamped(), slant: slant.trunc().to_int_clamped() }
}

fn middle_of(drops: [Point]) -> Point {
  var total = point(0.0, 0.0)
  for drop in drops { total += drop }

  total / F64(drops.size)
}

// How some drops lie about their middle. These are the sums of x², y² and -xy.
data Spread { run: F64 = 0.0, height: F64 = 0.0, rise: F64 = 0.0 }

fn Spread.of(drops: [Point]) -> Spread {
  middle = middle_of(drops)
  var spread = Spread {}
  for drop in drops {
    offset = drop - middle
    spread.run += offset.x * offset.x
    spread.height += offset.y * offset.y
    spread.rise -= offset.x * offset.y
  }

  spread
}

// This is about 1 for a round pool, and 4 for one that's twice as tall as it's wide.
fn Spread.tallness(self) -> F64 { @height / (@run + 1.0) }

// The tallness of the whole pools that reach into a zone, whose edge may cut a tall slice from a
// round one.
fn tallness_at(all_pools: [pools.Pool], zone: Zone) -> F64 {
  reaching = all_pools.filter(pool => {
    pool.size >= smallest_pool and pool.any(drop => head.zone_of(drop) == zone)
  })

  Spread.of(reaching.flat_map(pool => pool)).tallness()
}

// How steeply the drops rise to the right.
fn Spread.degrees_uphill(self, pools_tallness: F64) -> F64 {
  on_end = stage.ease(1.5, 2.5, min(@tallness(), pools_tallness))
  @degrees_of_best_fit() * (1.0 - on_end) + @degrees_of_long_axis() * on_end
}

// This rightly makes a round pool level, but it does the same to one that stands on end.
fn Spread.degrees_of_best_fit(self) -> F64 { @rise.atan2(@run).to_degrees() }

// This suits any long pool, but a round one has no axis. It runs from -85 to 95, so that an upright
// pool's trembling doesn't swing it from one end to the other.
fn Spread.degrees_of_long_axis(self) -> F64 {
  degrees = (2.0 * @rise).atan2(@run - @height).to_degrees() / 2.0
  if degrees < -85.0 { degrees + 180.0 } else { degrees }
}
