// A keepsake is what a code in the album stands for.
import ./poses { Pose }
import ./skit_codes { CaptionedSkit, kind_of }

// A skit lacks its last face until that has been worked out.
pub type Keepsake = pose(Pose) | skit(CaptionedSkit, last_face: Pose?)

// None if the code can't be read.
pub fn Keepsake.of(code: Str, last_face: Str?) -> Keepsake? {
  match kind_of(code) {
    :pose => :pose(try Pose.from_code(code))
    :skit => :skit(try CaptionedSkit.from_code(code), Pose.from_code(last_face else ""))
  }
}

// The face to show for it.
pub fn Keepsake.face(self) -> read Pose? {
  match self {
    :pose(pose) => pose
    :skit(_, last_face) => last_face
  }
}

// His own remark depends on his face, so that has to wait for it.
pub fn Keepsake.words(self) -> Text {
  match self {
    :pose(face) | :skit(_, some(face)) => face.words()
    :skit(saved, none) => poses.words_in(saved.caption) else "…"
  }
}
