// Draws the poses and skits that are saved in this browser.
import browser
import icons { Icon }
import ../album_storage
import ../paint/portrait
import ../play
import ../playback
import ../rules/keepsakes { Keepsake }
import ../rules/poses { Pose }
import ../rules/skits { in_seconds }
import ../saving

const thumbnail_pixels = 180

pub view Gallery() {
  // A change that the browser refused still shows, and goes in with the next one that it takes.
  if not album_storage.album.is_saved() {
    <p class="unsaved" role="alert">
      "This browser hasn't saved the latest changes here. They'll go when the page does."
    </p>
  }

  if album_storage.album.codes.is_empty() {
    <p class="hint">"Poses that you save are kept here."</p>
  }
  <ul class="album" aria-label="Saved poses and skits" tabindex="-1">
    for code in album_storage.album.codes {
      <Snapshot code={code} last_face={album_storage.last_faces.get(code)}/>
    }
  </ul>
}

fn choose(keepsake: Keepsake) {
  match keepsake {
    :pose(pose) => play.restore(pose)
    :skit(skit, _) => playback.open(skit)
  }

  Window.scroll_into_view("portrait")
}

// A restart of the browser's graphics wipes the canvas.
fn keep_painted(canvas: HTMLCanvasElement, pose: Pose) {
  loop {
    portrait.paint_still(canvas, pose.scene, thumbnail_pixels)
    _ = await canvas.next_contextrestored()

    // A long album takes seconds to paint, so what's far from view waits its turn.
    await sleep(250us * canvas.get_bounding_client_rect().top.abs().to_int_clamped(low: 0))
  }
}

view Snapshot(code: Str, last_face: Str?) {
  live saved = Keepsake.of(code, last_face)

  if @saved is some(keepsake) {
    length: Text? = if keepsake is :skit(it, _) { in_seconds(it.skit.tenths()) } else { none }
    face = keepsake.face()
    words = keepsake.words()
    title = if face is some(pose) { "{pose.mood().label}: {words}" } else { words }
    name = if length is some(seconds) { "skit of {seconds}, {title}" } else { title }
    verb = if keepsake is :pose(_) { "Restore" } else { "Play" }
    <li>
      <button class="plain" aria-label="{verb} {name}" on.click={choose(keepsake)}>
        if face is some(pose) {
          <canvas aria-hidden="true" on.mount={await keep_painted(element, pose)}></canvas>
        } else {
          <canvas class="undeveloped" aria-hidden="true"></canvas>
        }
        if length is some(seconds) { <span class="length">"Skit, {seconds}"</span> }
        <small>{words}</small>
      </button>
      <button
        class="icon small delete"
        aria-label="Delete {name}"
        on.click={saving.delete_with_undo(code)}
      >
        <Icon name={icons.x}/>
      </button>
    </li>
  }
}
