// An album is stored as a list of entries. A pose's entry is its code. So is a skit's, until its
// last moment has been worked out, which takes seconds. That then goes in front, as a pose and a
// mark.

const mark = '~'

// The code of each skit's last moment, under the skit's code.
pub type LastFaces = Map<Text, Text>

pub fn entries_for(codes: [Text], faces: LastFaces) -> List<Text> {
  codes.map(code => if faces.get(code) is some(face) { "{face}{mark}{code}" } else { code })
}

pub fn entries_without(entries: [Text], code: Str) -> List<Text> {
  entries.filter(entry => code_in(entry) != code)
}

fn code_in(entry: Str) -> Text { entry.cut(mark).1 else entry }

pub fn codes_in(entries: [Text]) -> List<Text> {
  // A tab from before skits were stored bare may add one again, with its face.
  Set.of(entries.map(entry => code_in(entry))).keys()
}

pub fn faces_in(entries: [Text]) -> LastFaces {
  var faces = LastFaces()
  for entry in entries {
    if entry.cut(mark) is (face, some(code)) { faces[code] = face }
  }

  faces
}

test "a skit is one code, whether or not its entry has its last face" {
  entries: List<Text> = ["skit.new", "face~skit.old", "pose"]
  codes = codes_in(entries + ["skit.old"])
  expect codes == ["skit.new", "skit.old", "pose"]
  expect entries_for(codes, faces_in(entries)) == entries
  expect entries_without(entries, "skit.old") == ["skit.new", "pose"]
}
