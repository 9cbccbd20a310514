import ./fixtures { idle_for, in_flight, juggling }
import ./magnets { Magnets }
import ./reading
import ./stage { point }

test "a skit starts from the face as it stands, with the liquid still moving" {
  scene = in_flight()
  start = Skit(scene).start
  expect reading.of(start.liquid.drops) == reading.of(scene.liquid.drops)
  expect start.magnets.get(:red).spot == point(250.0, 190.25)
  expect scene.liquid.velocities.any(it => it.length() > 200.0)
  for index, velocity in scene.liquid.velocities {
    expect (start.liquid.drops[index] - scene.liquid.drops[index]).max_abs_component() <= 0.125
    expect (start.liquid.velocities[index] - velocity).max_abs_component() <= 0.25
  }
}

test "two magnets are followed in every tick, and three or four are never two ticks behind" {
  count = each(1..=4)
  var skit = Skit(Scene {}), followed = Magnets(), was_behind = false
  for tick in 0..most_ticks {
    hands = juggling(tick, count)
    skit.add(Cue.between(followed, hands, none))
    for index, move in skit.cues[tick].moves {
      if move is some(magnet) { followed.put(Color.all[index], magnet) }
    }

    is_behind = followed != hands.magnets.snapped()
    expect not (is_behind and (was_behind or count <= 2))
    was_behind = is_behind
  }

  expect skit.is_full()
}

test "a skit's length is rounded to a tenth, and the last tenth is its very end" {
  (ticks, length) = each((1, "0.1 s"), (477, "8 s"), (482, "8 s"), (483, "8.1 s"), (900, "15 s"))
  skit = idle_for(ticks)
  expect in_seconds(skit.tenths()) == length
  expect skit.tick_at(skit.tenths()) == ticks and skit.tenth_at(ticks - 1) < skit.tenths()
  for tenth in 0..skit.tenths() {
    expect skit.tick_at(tenth) == 6 * tenth and skit.tenth_at(6 * tenth) == tenth
  }
}

test "a cut has to take something off, and leave a tenth of a second" {
  var skit = idle_for(72)
  skit.cut(:start_here, 12)
  ticks: List<Int> = [0, 11, 12, 13, 17, 18, 66, 67, 71, 72, 73]
  expect ticks.filter(tick => skit.can_cut(:start_here, tick)) == [13, 17, 18, 66]
  expect ticks.filter(tick => skit.can_cut(:end_here, tick)) == [18, 66, 67, 71]
  expect not idle_for(each(0..=6)).can_cut(each(Cut.all), each(0..=6))
}

test "only the slider's last step may leave less than six ticks, and not a pause just before it" {
  skit = idle_for(597)
  expect [591, 592, 593, 594, 595].filter(tick => skit.can_cut(:start_here, tick)) == [591, 594]
}

test "a skit of about 10 s can be cut at each stop but the slider's ends, and counts from there" {
  whole = idle_for(each(597..=602))
  for tenth in 0..=100 {
    tick = whole.tick_at(tenth)
    for how in Cut.all {
      expect whole.can_cut(how, tick) == (0 < tenth < 100)
      if not whole.can_cut(how, tick) { continue }
      var skit = copy whole
      skit.cut(how, tick)
      expected = if how == :start_here { (0, 100 - tenth) } else { (tenth, tenth) }
      expect (skit.tenth_at(tick), skit.tenths()) == expected
      expect skit.tick_at(expected.0) == tick
    }
  }
}
