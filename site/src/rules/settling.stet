// Decides when the liquid has settled, so that the page can stop working on it.
import ./stage { Point }

// A pool can look still for a quarter of a minute while a drip gathers.
const seconds_to_settle = 20.0

// Under a strong magnet the drops never stop trembling, by up to this many stage units.
const tremble = 3.0

// `shape` is the liquid's as it was when it last moved.
pub type Watch { shape: List<F64>, seconds_still: F64 = 0.0 }

pub fn Watch.new(drops: [Point]) -> Watch { Watch { shape: shape_of(drops) } }

pub fn Watch.has_settled(self) -> Bool { @seconds_still >= seconds_to_settle }

pub fn Watch.restart(edit self) { @seconds_still = 0.0 }

// Takes in where the drops are, `seconds` after it last looked.
pub fn Watch.observe(edit self, drops: [Point], seconds: F64) {
  @seconds_still += seconds
  for rank, place in shape_of(drops) {
    if (place - @shape[rank]).abs() > tremble {
      self = Watch(drops)
      return
    }
  }
}

// The drops' places along each axis, in order, so that trading seats doesn't count as moving.
fn shape_of(drops: [Point]) -> List<F64> {
  drops.map(drop => drop.x).sorted() + drops.map(drop => drop.y).sorted()
}
