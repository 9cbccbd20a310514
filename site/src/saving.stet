// Saves a pose or a skit in the album, or deletes one, and tells the player how that went.
import widgets/toasts
import ./album_storage
import ./last_faces
import ./play
import ./playback
import ./rules/skit_codes { kind_of }

// The tab may close at any moment, so a save is stored before its press is over.
pub fn save_pose() {
  claim album_storage.write called

  save(play.pose().code())
}

pub fn save_skit() {
  claim if old playback.reel is not none { album_storage.write called }

  skit = playback.skit() else return
  code = skit.code()
  if playback.reel is some(reel) and reel.is_marked() {
    album_storage.note_last_face(code, last_faces.of(reel, skit.caption))
  }

  save(code)
}

fn save(code: Text) {
  if keep_or_warn(0, code) {
    toasts.show("{kind_of(code).label} saved.", kind: :success, duration: 2s)
  }
}

pub action delete_with_undo(code: Text) {
  overlap if running

  place = album_storage.discard(code) else return
  if await toasts.show_with_button("{kind_of(code).label} deleted.", "Undo") {
    _ = keep_or_warn(place, code)
  }
}

fn keep_or_warn(place: Size, code: Text) -> Bool {
  if album_storage.keep(place, code) { return true }
  toasts.show("This browser wouldn't save the {kind_of(code).name}.", kind: :error)
  false
}
