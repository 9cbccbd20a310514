// A trick shows how to get a mood. It only moves the magnets, as a player could, and the liquid and
// the face do the rest.
import ./magnets { Color, Gap, Magnet, Magnets, farthest_gap, parked }
import ./mood { Mood }
import ./scenes { Scene }
import ./stage { Point, ease, point }

// A magnet comes down to `gap` over one point, and is then carried to another.
data Stroke { color: Color, from: Point, to: Point, gap: Gap }

pub type Trick { pub readonly mood: Mood, strokes: List<Stroke> }

fn hold(color: Color, at: Point, gap: Gap) -> Stroke { Stroke { color, from: at, to: at, gap } }

fn carry(color: Color, from: Point, to: Point) -> Stroke { Stroke { color, from, to, gap: 18 } }

// A stroke on the left, and its mirror image.
fn both(left: Stroke) -> List<Stroke> {
  color: Color = if left.color.is_upper { :blue } else { :green }
  [left, Stroke { ..left, color, from: stage.mirrored(left.from), to: stage.mirrored(left.to) }]
}

pub const opening = Trick { mood: :skeptical, strokes: [hold(:blue, point(566, 204), 42)] }

pub const all: List<Trick> = [
  Trick { mood: :deadpan, strokes: [] },
  opening,
  Trick { mood: :astonished, strokes: both(hold(:red, point(290, 215), 24)) },
  Trick { mood: :worried, strokes: both(hold(:red, point(350, 230), 56)) },
  Trick {
    mood: :furious,
    strokes: both(hold(:red, point(210, 255), 60)) + [hold(:green, point(400, 362), 48)],
  },
  Trick { mood: :scheming, strokes: both(hold(:red, point(230, 235), 42)) },
  Trick { mood: :delighted, strokes: both(hold(:yellow, point(262, 500), 46)) },
  Trick { mood: :robbed, strokes: [carry(:red, point(280, 295), point(100, 215))] },
  Trick { mood: :bereft, strokes: both(carry(:red, point(280, 295), point(100, 215))) },
]

// A trick's parts end at these times, in seconds.
const lifted = 0.15
const in_place = 0.6
const lowered = 1.2
const carried = 2.6

pub type Performance { trick: Trick, start: Magnets, seconds: F64 = 0.0 }

pub fn Performance.new(trick: Trick, start: Magnets) -> Performance { Performance { trick, start } }

pub fn Performance.is_over(self) -> Bool { @seconds >= carried }

pub fn Performance.advance(edit self, edit scene: Scene, seconds: F64) {
  // The magnets wait above the face until the last mess has run back to the grooves.
  is_waiting = @seconds <= in_place and not scene.liquid.is_home()
  @seconds = if is_waiting { min(@seconds + seconds, in_place) } else { @seconds + seconds }
  for color in Color.all { scene.magnets.put(color, @magnet(color)) }
}

fn Performance.magnet(self, color: Color) -> Magnet {
  to_corner = hold(color, parked(color).spot, farthest_gap)
  stroke = @trick.strokes.first_where(it => it.color == color) else to_corner
  if @seconds < in_place {
    start = @start.get(color)
    spot = start.spot.mix(stroke.from, ease(0.0, in_place, @seconds))
    return Magnet { spot, gap: gap_between(start.gap, farthest_gap, ease(0.0, lifted, @seconds)) }
  }

  spot = stroke.from.mix(stroke.to, ease(lowered, carried, @seconds))
  Magnet { spot, gap: gap_between(farthest_gap, stroke.gap, ease(in_place, lowered, @seconds)) }
}

fn gap_between(from: Gap, to: Gap, part: F64) -> Gap {
  from + (F64(to - from) * part).round().to_int_clamped()
}
