import ./fixtures { sample_pose }

test "a pose reads back, with every drop within an eighth of a unit" {
  var scene = Scene { skin: each(:slick, :sticky) }
  scene.magnets.lead(:green, point(333.25, 470.0))
  for _ in 0..90 { scene.step() }

  pose = Pose.from_code(Pose { scene, caption: "Café? ☕" }.code()) else panic("it's unreadable")
  expect pose.caption == "Café? ☕"
  expect pose.scene.magnets == scene.magnets and pose.scene.skin == scene.skin
  for index, drop in scene.liquid.drops {
    expect (pose.scene.liquid.drops[index] - drop).max_abs_component() <= 0.125
  }
}

test "a code that's cut short, overlong or from another version is refused" {
  code = Pose { scene: Scene {}, caption: "" }.code()
  expect Pose.from_code(code) is not none
  expect Pose.from_code(code.first_bytes(code.size - 4)) is none
  expect Pose.from_code(code + "AAAA".repeat(81)) is none
  expect Pose.from_code("B" + code[1..]) is none
  expect Pose.from_code("") is none
}

test "a forged code can't put anything off the stage" {
  bytes = [u8(version)] + List.filled(caption_start - 1, u8(each(0, 100, 255)))
  var pose = Pose.from_code(codec.base64_url(bytes)) else panic("it's unreadable")
  pose.scene.step()
  expect pose.scene.liquid.drops.all(stage.holds)
  expect Color.all.all(color => stage.holds(pose.scene.magnets.horseshoe(color)))
}

test "the longest caption reads back whole, in any script" {
  caption = each("x", "é", "☕", "🧲").repeat(longest_caption)
  expect Pose.from_code(Pose { scene: Scene {}, caption }.code())?.caption == caption
}

test "a caption is trimmed, and a blank one gives way to his own remark" {
  expect spoken("  Oh. ", :glum) == "Oh."
  expect spoken(" ", :glum) == "It was my last biscuit."
}

test "wherever the magnets and the liquid are, they read back" (
  moves: [(u16, u16, u8); 4],
  spills: [(u16, u16); 3],
) {
  drops = List.filled_by(drop_count, i => quarter_point(spills[i % 3].0, spills[i % 3].1))
  var scene = Scene { liquid: Liquid.at(drops) else panic("that's all the drops") }
  for index, (x, y, gap) in moves {
    scene.magnets.move(Color.all[index], quarter_point(x, y))
    scene.magnets.set_gap(Color.all[index], gap)
  }

  expect Pose.from_code(Pose { scene, caption: "" }.code())?.scene == scene
}

test "a pose that's saved at any moment of a pull reads back with the same face" (
  x: u8,
  y: u8,
  steps: u8,
) {
  var scene = Scene {}
  scene.magnets.lead(:red, point(F64(x), F64(y)) * 1.7 + 190.0)
  for _ in 0..steps / 8 { scene.step() }

  back = Pose.from_code(Pose { scene, caption: "" }.code()) else panic("it's unreadable")
  expect reading.of(back.scene.liquid.drops) == reading.of(scene.liquid.drops)
}

fn quarter_point(x: u16, y: u16) -> Point { point(F64(x % 3200), F64(y % 3200)) / 4.0 }

test "a real code from the first version reads as the pose that it was made from" {
  pose = Pose.from_code(sample_pose) else panic("it's unreadable")
  expect pose.caption == "Où sont-ils?" and pose.scene.skin == :sticky
  expect pose.scene.magnets.all.map(magnet => Int(magnet.gap)) == [18, 35, 100, 100]
  expect pose.scene.magnets.get(:red).spot == point(100.0, 215.0)
  expect reading.of(pose.scene.liquid.drops).tally
    == reading.Tally { left_brow: 0, right_brow: 31, mustache: 240, astray: 329 }
  expect pose.code() == sample_pose

  // He was only robbed when this was saved, since 31 drops then made a brow.
  expect pose.mood() == :bereft
}
