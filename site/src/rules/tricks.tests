import ./liquid { Liquid, drop_count, step_seconds }
import ./mood as moods
import ./reading
import ./spikes

fn perform(trick: Trick, edit scene: Scene) {
  var performance = Performance(trick, scene.magnets)
  for _ in 0..10 * 180 {
    performance.advance(edit scene, step_seconds)
    scene.step()
  }

  expect performance.is_over()
}

fn mood_of(scene: Scene) -> Mood { moods.of(reading.of(scene.liquid.drops)) }

test "each trick gets the mood that it's named for, with spikes" {
  trick = all[each(0..all.size)]
  var scene = Scene {}
  perform(trick, edit scene)
  expect mood_of(scene) == trick.mood
  expect spikes.raised_by(scene.magnets, scene.liquid.drops).is_empty() == (trick.mood == :deadpan)
}

test "a trick works even when all the liquid starts in a far corner" {
  trick = all[each(0..all.size)]
  spill = List.filled_by(drop_count, i => point(F64(i % 25), F64(i / 25)) * 6.0 + 12.0)
  var scene = Scene { liquid: Liquid.at(spill) else panic("that's all the drops") }
  perform(trick, edit scene)
  expect mood_of(scene) == trick.mood
}

test "the deadpan trick puts every magnet back in its corner" {
  var scene = Scene {}
  for color in Color.all { scene.magnets.lead(color, point(401.3, 399.1)) }

  perform(all[0], edit scene)
  expect scene.magnets == Magnets()
}
