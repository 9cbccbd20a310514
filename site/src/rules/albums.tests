test "changes that weren't stored keep their places among another tab's" {
  var album = Album(["c", "b", "a"])
  album.put_at(0, "a")
  album.put_at(0, "mine")
  album.delete("b")
  album.take_in(["theirs", "c", "b", "a"])
  expect album.codes == ["mine", "a", "theirs", "c"] and not album.is_saved()
}

test "what another tab deletes stays deleted, though this one had tried to save it" {
  var album = Album(["b"])
  for code in ["a", "b"] { album.put_at(0, code) }

  album.take_in(["a", "b"])
  album.take_in([])
  expect album.codes.is_empty() and album.is_saved()
}

test "once a change is stored, another tab can overrule it" {
  var album = Album(["b", "a"])
  album.put_at(0, "a")
  album.take_in(["a", "b"])
  album.take_in(["b", "a"])
  expect album.codes == ["b", "a"] and album.is_saved()
}
