test "a pose reads back, with every drop within an eighth of a unit" {
  var scene = Scene { skin: each(:slick, :sticky) }
  scene.magnets.lead(:green, point(333.25, 470.0))
  for _ in 0..90 { scene.step() }

  pose = Pose.from_code(Pose { scene, caption: "Café? ☕" }.code()) else panic("it's unreadable")
  expect pose.caption == "Café? ☕"
  expect pose.scene.magnets == scene.magnets and pose.scene.skin == scene.skin
  for index, drop in scene.liquid.drops {
    expect (pose.scene.liquid.drops[index] - drop).max_abs_component() <= 0.125
  }
}

test "a code that's cut short, overlong or from another version is refused" {
  code = Pose { scene: Scene {}, caption: "" }.code()
  expect Pose.from_code(code) is not none
  expect Pose.from_code(code.first_bytes(code.size - 4)) is none
  expect Pose.from_code(code + "AAAA".repeat(81)) is none
  expect Pose.from_code("B" + code[1..]) is none
  expect Pose.from_code("") is none
}

test "a forged code can't put anything off the stage" {
  bytes = [u8(version)] + List.filled(caption_start - 1, u8(each(0, 100, 255)))
  var pose = Pose.from_code(codec.base64_url(bytes)) else panic("it's unreadable")
  pose.scene.step()
  expect pose.scene.liquid.drops.all(stage.holds)
  expect Color.all.all(color => stage.holds(pose.scene.magnets.horseshoe(color)))
}
