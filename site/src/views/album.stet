// The poses and skits that are saved in this browser.
import browser
import icons { Icon }
import json { Json }
import storage
import widgets/toasts
import ../paint/portrait
import ../play
import ../rules/albums
import ../rules/poses { Pose }
import ../rules/reels { Reel }
import ../rules/skit_codes { Captioned }
import ../rules/skits { in_seconds }

const thumbnail_pixels = 180

// The codes, newest first. A skit's comes after this mark, and before that is its last moment as a
// pose, since the album can't play every skit through to draw it.
const skit_mark = '~'

data Kept { codes: List<Text> = [] }
Kept is Json

// A slot that has been refused a save stops hearing other tabs, so the one that reads never writes.
live reader = storage.slot("poses", Kept {}, on.outside_change: take_in())
live writer = storage.slot("poses", Kept {}, shows_notice: false)

var album = albums.Album(@reader.value.codes)

fn take_in() { @album.take_in(@reader.value.codes) }

// This tab may not have heard of the latest write yet, even if that was its own.
fn catch_up() {
  @reader.read_again()
  take_in()
}

fn store(codes: [Text]) {
  @writer.set(Kept { codes })
  catch_up()
}

// The tab may close at any moment, so a save is stored before its press is over.
pub fn save() {
  claim store called

  if put_at(0, play.pose().code()) { toasts.show("Pose saved.", kind: :success, duration: 2s) }
}

pub fn save_skit() {
  claim if old play.reel is not none { store called }

  if play.reel is some(reel) { save_reel(reel, play.caption) }
}

// A skit that has just been opened may not have a last moment yet.
action save_reel(reel: Reel, caption: Text) {
  queue if running

  var ending = copy reel
  while not ending.is_marked() {
    await sleep(1ms)
    ending.mark_ahead()
  }

  ending.seek(ending.skit.ticks())
  last = Pose { scene: ending.scene, caption }
  if put_at(0, "{last.code()}{skit_mark}{Captioned { skit: ending.skit, caption }.code()}") {
    toasts.show("Skit saved.", kind: :success, duration: 2s)
  }
}

fn put_at(place: Size, code: Text) -> Bool {
  catch_up()
  @album.put_at(place, code)
  store(@album.codes)
  if not @album.is_saved() {
    kind = if code.has(skit_mark) { "skit" } else { "pose" }
    toasts.show("This browser wouldn't save the {kind}.", kind: :error)
  }

  @album.is_saved()
}

action delete(code: Text) {
  overlap if running

  catch_up()
  place = @album.codes.find(code) else return
  @album.delete(code)
  store(@album.codes)

  // A deletion takes no room, so it needn't wait for a save that does.
  if not @album.is_saved() { store(@album.stored.filter(other => other != code)) }
  notice = if code.has(skit_mark) { "Skit deleted." } else { "Pose deleted." }
  if await toasts.show_with_button(notice, "Undo") { _ = put_at(place, code) }
}

pub view Album() {
  // A change that the browser refused still shows, and goes in with the next one that it takes.
  if not @album.is_saved() {
    <p class="unsaved" role="alert">
      "This browser hasn't saved the latest changes here. They'll go when the page does."
    </p>
  }

  if @album.codes.is_empty() { <p class="hint">"Poses that you save are kept here."</p> }
  <ul class="album" aria-label="Saved poses and skits" tabindex="-1">
    for code in @album.codes { <Snapshot code={code}/> }
  </ul>
}

// `pose` is the face to show for it.
data Entry { pose: Pose, skit: Captioned? }

fn Entry.from_code(code: Str) -> Entry? {
  (pose_code, rest) = code.cut(skit_mark)
  pose = try Pose.from_code(pose_code)
  skit_code = rest else return Entry { pose, skit: none }
  Entry { pose, skit: try Captioned.from_code(skit_code) }
}

fn choose(entry: Entry) {
  if entry.skit is some(skit) { play.open(skit) } else { play.restore(entry.pose) }
  Window.scroll_into_view("portrait")
}

view Snapshot(code: Str) {
  live saved = Entry.from_code(code)

  if @saved is some(entry) {
    pose = entry.pose
    length = entry.skit.map(it => in_seconds(it.skit.tenths()))
    title = "{pose.mood().label}: {pose.words()}"
    name = if length is some(seconds) { "skit of {seconds}, {title}" } else { title }
    verb = if entry.skit is none { "Restore" } else { "Play" }
    <li>
      <button class="plain" aria-label="{verb} {name}" on.click={choose(entry)}>
        <canvas
          aria-hidden="true"
          on.mount={portrait.paint_still(element, pose.scene, thumbnail_pixels)}
        ></canvas>
        if length is some(seconds) { <span class="length">"Skit, {seconds}"</span> }
        <small>{pose.words()}</small>
      </button>
      <button class="icon small delete" aria-label="Delete {name}" on.click={delete(code)}>
        <Icon name={icons.x}/>
      </button>
    </li>
  }
}
