import ./fixtures { idle_code, sample_pose }

test "a skit has its caption or dots for words, until it has a last face" {
  expect Keepsake.of(idle_code(" Hm. "), none)?.words() == "Hm."
  expect Keepsake.of(idle_code(" "), none)?.words() == "…"
  expect Keepsake.of(idle_code(" "), "torn") is some(:skit(_, none))
  expect Keepsake.of(idle_code("Hm."), sample_pose)?.face() == Pose.from_code(sample_pose)
}

test "a code that can't be read is no keepsake, even with a good face" {
  expect Keepsake.of(each("torn", "skit.torn"), sample_pose) is none
}
