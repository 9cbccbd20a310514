// This tab's album, and all that it reads from the browser's storage or writes there.
import json { Json }
import storage
import ./rules/album_entries { codes_in, entries_for, entries_without, faces_in }
import ./rules/albums { Album }

// What's stored, newest first. Albums from before skits had only codes, and the key is still
// theirs.
pub data Kept { entries: List<Text> = [] }
Kept is Json { entries as "codes" }

// A slot that has been refused a save stops hearing other tabs, so the one that reads never writes.
live reader = storage.slot("poses", Kept {}, on.outside_change: merge_stored())
live writer = storage.slot("poses", Kept {}, shows_notice: false)

pub var album = Album(codes_in(@reader.value.entries))
pub var last_faces = faces_in(@reader.value.entries)

// Puts a code in the album at `place`, and says whether the browser took it.
pub fn keep(place: Size, code: Text) -> Bool {
  refresh()
  @album.put_at(place, code)
  write(whole_album())
}

// Takes a code out of the album, and says where it was. That's none if it had already gone.
pub fn discard(code: Text) -> Size? {
  refresh()
  place = try @album.codes.find(code)
  @album.delete(code)

  // A deletion takes no room, so it goes in by itself if the whole album doesn't fit.
  if not write(whole_album()) { write(entries_without(@reader.value.entries, code)) }
  place
}

// The face shows at once, and is stored with the next write.
pub fn note_last_face(code: Text, face: Text) { @last_faces[code] = face }

// Stores the album as it stands, with the faces that have been noted since it was last written.
pub fn rewrite() {
  refresh()
  write(whole_album())
}

fn whole_album() -> List<Text> { entries_for(@album.codes, @last_faces) }

// Replaces what's stored, and says whether that's now the whole album.
fn write(entries: [Text]) -> ignorable Bool {
  @writer.set(Kept { entries })
  refresh()
  @album.is_saved()
}

// This tab may not have heard of the latest write yet, even if that was its own.
fn refresh() {
  @reader.read_again()
  merge_stored()
}

fn merge_stored() {
  @album.take_in(codes_in(@reader.value.entries))
  for code, face in faces_in(@reader.value.entries) { @last_faces[code] = face }
}
