import ./fixtures { in_flight, juggling }
import ./stage { point }

type Act = lead(Color, u8, u8) | set_gap(Color, u8) | flip_switch | hold(Color?) | juggle

// Records a tick after each act, and returns every moment as the performer saw it.
fn performed(acts: [Act]) -> (Reel, List<(Scene, Color?)>) {
  var hands = in_flight(), held: Color? = none
  var reel = Reel(Skit(hands)), seen: List<(Scene, Color?)> = [(reel.scene, none)]
  for act in acts {
    match act {
      :lead(color, x, y) => hands.magnets.lead(color, point(F64(x), F64(y)) * 3.3)
      :set_gap(color, gap) => hands.magnets.set_gap(color, gap)
      :flip_switch => hands.skin = if hands.skin == :slick { :sticky } else { :slick }
      :hold(color) => held = color
      :juggle => hands.magnets = juggling(reel.tick, 4).magnets
    }

    reel.record(hands, held)
    seen.push((reel.scene, held))
  }

  (reel, seen)
}

test "a skit plays back as it was performed" (acts: [Act; 14]) {
  (recorded, seen) = performed(acts)
  var reel = Reel(recorded.skit)
  for tick, moment in seen {
    expect (reel.scene, reel.skit.held_at(tick)) == moment
    expect reel.is_at_end() == (tick == 14)
    if not reel.is_at_end() { reel.advance() }
  }
}

type Handling = play | mark | seek(u8)

test "a moment is the same however it's reached" (handlings: [Handling; 10], is_fresh: Bool) {
  (recorded, seen) = performed(List.filled(20, Act.juggle))
  var reel = if is_fresh { Reel(recorded.skit) } else { recorded }
  for handling in handlings {
    match handling {
      :play => if not reel.is_at_end() { reel.advance() }
      :mark => reel.mark_ahead()
      :seek(tick) => reel.seek(tick % 21)
    }

    expect reel.scene == seen[reel.tick].0
  }
}

test "a seek goes only as far as the marks, so that it's never slow" {
  var reel = Reel(performed(List.filled(20, Act.juggle)).0.skit)
  for reached in [0, 6, 12, 20] {
    expect reel.is_marked() == (reached == 20)
    reel.seek(20)
    expect reel.tick == reached
    reel.mark_ahead()
  }
}

test "the liquid flows in a recording just as it does without one" {
  var reel = Reel(Skit(in_flight()))
  var hands = copy reel.scene
  for tick in 0..30 {
    hands.magnets = juggling(tick, 2).magnets.snapped()
    hands.skin = if tick > 15 { :sticky } else { :slick }
    expect not reel.has_taken_in(hands)
    reel.record(hands, none)
    for _ in 0..3 { hands.step() }

    expect reel.scene == hands and reel.has_taken_in(hands)
  }
}

test "catching up takes in the last move, even when the skit is as busy as it can be" {
  var reel = performed(List.filled(each(0..4), Act.juggle)).0
  hands = Scene { ..juggling(50, 4), skin: :sticky }
  reel.catch_up(hands)
  ticks = reel.tick
  reel.catch_up(hands)
  expect reel.has_taken_in(hands) and reel.tick == ticks
}

test "however often it's cut, a skit has the very moments that were between the cuts" (
  cuts: [(Cut, u8); 4],
) {
  (recorded, seen) = performed(List.filled(26, Act.juggle))
  var reel = recorded, first = 0, last = 26
  for (how, place) in cuts {
    tick = first + Int(place) % (last - first + 1)
    reel.seek(tick)
    if not reel.skit.can_cut(how, tick) { continue }
    reel.cut(how)
    if how == :start_here { first = tick } else { last = tick }
    expect reel.tick == tick and reel.scene == seen[tick].0 and reel.is_marked()
  }

  reel.seek(reel.skit.tick_at(0))
  for tick in first..=last {
    expect (reel.scene, reel.skit.held_at(reel.tick)) == seen[tick]
    expect reel.is_at_end() == (tick == last)
    if not reel.is_at_end() { reel.advance() }
  }
}
