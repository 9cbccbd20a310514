// Sorts the drops into pools. Two drops are in one pool if a chain of touching drops joins them.
import ./neighbors
import ./stage { Point }

pub type Pool = List<Point>

pub fn of(drops: [Point]) -> List<Pool> {
  // However the liquid divides, its pools add up to the same number of drops.
  claim result.sum(pool => pool.size) == drops.size

  // And they're the same drops: none is left out, moved, or put in two pools.
  claim every drop: Point {
    result.sum(pool => pool.count_of(drop)) == drops.count_of(drop)
  }

  claim every pool in result { pool.size > 0 }

  leaders = leaders_of(drops)
  var pools = Map<Int, Pool>()
  for index, drop in drops {
    invariant pools.values().sum(pool => pool.size) == index
    invariant every it: Point {
      pools.values().sum(pool => pool.count_of(it)) == drops[..index].count_of(it)
    }

    pools.get_or_insert(top_leader(leaders, index), []).push(drop)
  }

  pools.values()
}

// Each drop names an earlier drop of its pool, except the pool's first, which names itself.
fn leaders_of(drops: [Point]) -> List<Int> {
  var leaders: List<Int> = List.filled_by(drops.size, index => Int(index))
  for pair in neighbors.touching(drops) {
    (a, b) = (top_leader(leaders, pair.a), top_leader(leaders, pair.b))
    leaders[max(a, b)] = min(a, b)
  }

  leaders
}

fn top_leader(leaders: [Int], drop: Int) -> Int {
  var leader = drop
  while leaders[leader] != leader { leader = leaders[leader] }

  leader
}

test "a neck of one drop joins two pools, and without it they divide" {
  drops = [100.0, 130.0, 140.0, 110.0, 150.0, 120.0].map(x => stage.point(x, 50.0))
  expect of(drops).map(pool => pool.size) == [6]
  expect of(drops[..5]).map(pool => pool.size) == [2, 3]
  expect of([]).is_empty()
}

// Grows a pool from one drop, by trying every other drop against it until no more join.
fn flooded_from(first: Point, drops: [Point]) -> Pool {
  var pool: Pool = [first]
  loop {
    grown = drops.filter(drop => pool.any(it => (it - drop).length() < 14.0))
    if grown == pool { return pool }
    pool = grown
  }
}

test "each pool is what a flood from any of its drops reaches" (places: List<(u8, u8)>) {
  drops = places.map(((x, y)) => stage.point(F64(x % 16), F64(y % 8)) * 6.1 + 100.0)
  found = of(drops)
  for drop in drops {
    expect found.filter(pool => pool.has(drop)) == [flooded_from(drop, drops)]
  }
}
