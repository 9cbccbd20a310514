// A skit's picture in the album is its last face. That takes seconds to work out, so it's done in
// the background, for any skit in the album that lacks one.
import browser
import ./album_storage
import ./rules/poses { Pose }
import ./rules/reels { Reel }
import ./rules/skit_codes { CaptionedSkit, kind_of }

// The code of the pose that a skit ends on.
pub fn of(take reel: Reel, caption: Text) -> Text {
  require reel.is_marked()

  reel.seek(reel.skit.ticks())
  Pose { scene: reel.scene, caption }.code()
}

// The oldest skit whose last face isn't known, so that a new save doesn't interrupt the work on it.
live faceless = album_storage.album.codes.last_where(code => {
  kind_of(code) == :skit
    and not album_storage.last_faces.has(code)
    and CaptionedSkit.from_code(code) is not none
})

task find_last_face {
  restart on @faceless

  code = @faceless else return
  saved = CaptionedSkit.from_code(code) else return
  var reel = Reel(saved.skit)
  while not reel.is_marked() {
    // Two marks take about as long as a frame.
    await sleep(1ms)
    for _ in 0..2 { reel.mark_ahead() }
  }

  album_storage.note_last_face(code, of(reel, saved.caption))
  rewrite_when_focused()
}

// Two tabs that write at the same instant can lose a save, so only the one that's in use writes.
action rewrite_when_focused() {
  skip if running

  if not document.has_focus() { await Window.wait_for(["focus"]) }
  album_storage.rewrite()
}
