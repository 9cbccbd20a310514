import ./fixtures { sample_pose }
import ./scenes { Scene }
import ./skit_codes { CaptionedSkit }

test "a whole link has its whole caption, and one that's cut short anywhere can't be read" (
  caption: Text,
) {
  pose = Pose { scene: Scene {}, caption: caption.first_bytes(240) }
  link = of(pose)
  expect read(link)?.caption == pose.caption
  for at in 0..link.size {
    expect read(link[..at]) is none and CaptionedSkit.from_code(link[..at]) is none
  }
}

test "a link that has any character changed or left out is refused" {
  link = of(Pose { scene: Scene {}, caption: "Mine." })
  for at in 0..link.size {
    other = if link[at] == 'A' { "B" } else { "A" }
    expect ["", other].all(it => read("{link[..at]}{it}{link[at + 1..]}") is none)
  }
}

test "a link from before there was a checksum still opens" {
  expect read(sample_pose)?.caption == "Où sont-ils?"
    and read(sample_pose) == Pose.from_code(sample_pose)
}
