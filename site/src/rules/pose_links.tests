import ./scenes { Scene }
import ./skit_codes { Captioned }

test "a whole link has its whole caption, and one that's cut short anywhere can't be read" (
  caption: Text,
) {
  pose = Pose { scene: Scene {}, caption: caption.first_bytes(240) }
  link = of(pose)
  expect read(link)?.caption == pose.caption
  for at in 0..link.size {
    expect read(link[..at]) is none and Captioned.from_code(link[..at]) is none
  }
}
