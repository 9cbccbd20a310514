import ../rules/scenes { Scene }

test "the foot has the caption with its own capitals, or his remark if that's blank" {
  expect inscription(Pose { scene: Scene {}, caption: "You did WHAT?" }) == "“You did WHAT?”"
  expect inscription(Pose { scene: Scene {}, caption: each("", " ") })
    == "“This is my excited face.”"
}
