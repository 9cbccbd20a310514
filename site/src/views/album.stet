// The poses and skits that are saved in this browser.
import browser
import icons { Icon }
import json { Json }
import storage
import widgets/toasts
import ../paint/portrait
import ../play
import ../playback
import ../rules/album_entries { code_in, codes_in, entry_for, faces_in }
import ../rules/albums
import ../rules/poses { Pose }
import ../rules/reels { Reel }
import ../rules/skit_codes { CaptionedSkit, kind_of }
import ../rules/skits { in_seconds }

const thumbnail_pixels = 180

// The album's entries, newest first.
data Kept { codes: List<Text> = [] }
Kept is Json

// A slot that has been refused a save stops hearing other tabs, so the one that reads never writes.
live reader = storage.slot("poses", Kept {}, on.outside_change: take_in())
live writer = storage.slot("poses", Kept {}, shows_notice: false)

var album = albums.Album(codes_in(@reader.value.codes))
var last_faces = faces_in(@reader.value.codes)

fn take_in() {
  @album.take_in(codes_in(@reader.value.codes))
  for code, face in faces_in(@reader.value.codes) { @last_faces[code] = face }
}

// This tab may not have heard of the latest write yet, even if that was its own.
fn catch_up() {
  @reader.read_again()
  take_in()
}

fn store(entries: [Text]) {
  @writer.set(Kept { codes: entries })
  catch_up()
}

fn store_album() {
  store(@album.codes.map(code => entry_for(code, @last_faces)))
}

// The tab may close at any moment, so a save is stored before its press is over.
pub fn save() {
  claim store called

  if put_at(0, play.pose().code()) { toasts.show("Pose saved.", kind: :success, duration: 2s) }
}

pub fn save_skit() {
  claim if old playback.reel is not none { store called }

  reel = playback.reel else return
  code = CaptionedSkit { skit: reel.skit, caption: play.caption }.code()
  if reel.is_marked() { @last_faces[code] = last_face_of(reel, play.caption) }
  if put_at(0, code) { toasts.show("Skit saved.", kind: :success, duration: 2s) }
}

fn last_face_of(take reel: Reel, caption: Text) -> Text {
  require reel.is_marked()

  reel.seek(reel.skit.ticks())
  Pose { scene: reel.scene, caption }.code()
}

// The oldest skit whose last face isn't known, so that a new save doesn't interrupt the work on it.
live faceless = @album.codes.last_where(code => {
  kind_of(code) == :skit and not @last_faces.has(code) and CaptionedSkit.from_code(code) is not none
})

task find_last_face {
  restart on @faceless

  code = @faceless else return
  saved = CaptionedSkit.from_code(code) else return
  var reel = Reel(saved.skit)
  while not reel.is_marked() {
    // Two marks take about as long as a frame.
    await sleep(1ms)
    for _ in 0..2 { reel.mark_ahead() }
  }

  @last_faces[code] = last_face_of(reel, saved.caption)
  store_last_faces()
}

// Two tabs that write at the same instant can lose a save, so only the one that's in use writes.
action store_last_faces() {
  skip if running

  if not document.has_focus() { await Window.wait_for(["focus"]) }
  catch_up()
  store_album()
}

fn put_at(place: Size, code: Text) -> Bool {
  catch_up()
  @album.put_at(place, code)
  store_album()
  if not @album.is_saved() {
    toasts.show("This browser wouldn't save the {kind_of(code).name}.", kind: :error)
  }

  @album.is_saved()
}

action delete(code: Text) {
  overlap if running

  catch_up()
  place = @album.codes.find(code) else return
  @album.delete(code)
  store_album()

  // A deletion takes no room, so it needn't wait for a save that does.
  if not @album.is_saved() {
    store(@reader.value.codes.filter(entry => code_in(entry) != code))
  }

  notice = "{kind_of(code).label} deleted."
  if await toasts.show_with_button(notice, "Undo") { _ = put_at(place, code) }
}

pub view Album() {
  // A change that the browser refused still shows, and goes in with the next one that it takes.
  if not @album.is_saved() {
    <p class="unsaved" role="alert">
      "This browser hasn't saved the latest changes here. They'll go when the page does."
    </p>
  }

  if @album.codes.is_empty() { <p class="hint">"Poses that you save are kept here."</p> }
  <ul class="album" aria-label="Saved poses and skits" tabindex="-1">
    for code in @album.codes {
      <Snapshot code={code} last_face={@last_faces.get(code)}/>
    }
  </ul>
}

// `pose` is the face to show for it, which a skit lacks until that has been worked out.
data Entry { pose: Pose?, skit: CaptionedSkit? }

fn Entry.of(code: Str, last_face: Str?) -> Entry? {
  if kind_of(code) == :pose { return Entry { pose: try Pose.from_code(code), skit: none } }
  Entry { pose: Pose.from_code(last_face else ""), skit: try CaptionedSkit.from_code(code) }
}

// His own remark depends on his face, so that has to wait for it.
fn Entry.words(self) -> Text {
  if @pose is some(pose) { return pose.words() }
  if @skit is some(skit) and not skit.caption.is_blank() { skit.caption.trim() } else { "…" }
}

fn choose(entry: Entry) {
  if entry.skit is some(skit) {
    playback.open(skit)
  } else if entry.pose is some(pose) {
    play.restore(pose)
  }

  Window.scroll_into_view("portrait")
}

// A restart of the browser's graphics wipes the canvas.
fn keep_painted(canvas: HTMLCanvasElement, pose: Pose) {
  loop {
    portrait.paint_still(canvas, pose.scene, thumbnail_pixels)
    _ = await canvas.next_contextrestored()

    // A long album takes seconds to paint, so what's far from view waits its turn.
    await sleep(250us * canvas.get_bounding_client_rect().top.abs().to_int_clamped(low: 0))
  }
}

view Snapshot(code: Str, last_face: Str?) {
  live saved = Entry.of(code, last_face)

  if @saved is some(entry) {
    length = entry.skit.map(it => in_seconds(it.skit.tenths()))
    words = entry.words()
    title = if entry.pose is some(pose) { "{pose.mood().label}: {words}" } else { words }
    name = if length is some(seconds) { "skit of {seconds}, {title}" } else { title }
    verb = if entry.skit is none { "Restore" } else { "Play" }
    <li>
      <button class="plain" aria-label="{verb} {name}" on.click={choose(entry)}>
        if entry.pose is some(pose) {
          <canvas aria-hidden="true" on.mount={await keep_painted(element, pose)}></canvas>
        } else {
          <canvas class="undeveloped" aria-hidden="true"></canvas>
        }
        if length is some(seconds) { <span class="length">"Skit, {seconds}"</span> }
        <small>{words}</small>
      </button>
      <button class="icon small delete" aria-label="Delete {name}" on.click={delete(code)}>
        <Icon name={icons.x}/>
      </button>
    </li>
  }
}
