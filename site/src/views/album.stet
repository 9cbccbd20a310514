// Draws the poses and skits that are saved in this browser.
import browser
import icons { Icon }
import ../album_storage
import ../paint/portrait
import ../play
import ../playback
import ../rules/poses { Pose }
import ../rules/skit_codes { CaptionedSkit, kind_of }
import ../rules/skits { in_seconds }
import ../saving

const thumbnail_pixels = 180

pub view Gallery() {
  // A change that the browser refused still shows, and goes in with the next one that it takes.
  if not album_storage.album.is_saved() {
    <p class="unsaved" role="alert">
      "This browser hasn't saved the latest changes here. They'll go when the page does."
    </p>
  }

  if album_storage.album.codes.is_empty() {
    <p class="hint">"Poses that you save are kept here."</p>
  }
  <ul class="album" aria-label="Saved poses and skits" tabindex="-1">
    for code in album_storage.album.codes {
      <Snapshot code={code} last_face={album_storage.last_faces.get(code)}/>
    }
  </ul>
}

// `pose` is the face to show for it, which a skit lacks until that has been worked out.
data Entry { pose: Pose?, skit: CaptionedSkit? }

fn Entry.of(code: Str, last_face: Str?) -> Entry? {
  if kind_of(code) == :pose { return Entry { pose: try Pose.from_code(code), skit: none } }
  Entry { pose: Pose.from_code(last_face else ""), skit: try CaptionedSkit.from_code(code) }
}

// His own remark depends on his face, so that has to wait for it.
fn Entry.words(self) -> Text {
  if @pose is some(pose) { return pose.words() }
  if @skit is some(skit) and not skit.caption.is_blank() { skit.caption.trim() } else { "…" }
}

fn choose(entry: Entry) {
  if entry.skit is some(skit) {
    playback.open(skit)
  } else if entry.pose is some(pose) {
    play.restore(pose)
  }

  Window.scroll_into_view("portrait")
}

// A restart of the browser's graphics wipes the canvas.
fn keep_painted(canvas: HTMLCanvasElement, pose: Pose) {
  loop {
    portrait.paint_still(canvas, pose.scene, thumbnail_pixels)
    _ = await canvas.next_contextrestored()

    // A long album takes seconds to paint, so what's far from view waits its turn.
    await sleep(250us * canvas.get_bounding_client_rect().top.abs().to_int_clamped(low: 0))
  }
}

view Snapshot(code: Str, last_face: Str?) {
  live saved = Entry.of(code, last_face)

  if @saved is some(entry) {
    length = entry.skit.map(it => in_seconds(it.skit.tenths()))
    words = entry.words()
    title = if entry.pose is some(pose) { "{pose.mood().label}: {words}" } else { words }
    name = if length is some(seconds) { "skit of {seconds}, {title}" } else { title }
    verb = if entry.skit is none { "Restore" } else { "Play" }
    <li>
      <button class="plain" aria-label="{verb} {name}" on.click={choose(entry)}>
        if entry.pose is some(pose) {
          <canvas aria-hidden="true" on.mount={await keep_painted(element, pose)}></canvas>
        } else {
          <canvas class="undeveloped" aria-hidden="true"></canvas>
        }
        if length is some(seconds) { <span class="length">"Skit, {seconds}"</span> }
        <small>{words}</small>
      </button>
      <button
        class="icon small delete"
        aria-label="Delete {name}"
        on.click={saving.delete_with_undo(code)}
      >
        <Icon name={icons.x}/>
      </button>
    </li>
  }
}
