// The poses that are saved in this browser.
import browser
import icons { Icon }
import json { Json }
import storage
import widgets/toasts
import ../paint/portrait
import ../play
import ../rules/poses { Pose }

const thumbnail_pixels = 180

// The poses' codes, newest first.
data Kept { codes: List<Text> = [] }
Kept is Json

live kept = storage.slot("poses", Kept {}, shows_notice: false)

pub fn save() {
  if put_at(0, play.pose().code()) { toasts.show("Pose saved.", kind: :success, duration: 2s) }
}

// A pose that's already in the album moves, and isn't added twice.
fn put_at(place: Int, code: Text) -> Bool {
  @kept.change(it => {
    it.codes.retain(other => other != code)
    it.codes.insert(min(place, it.codes.size), code)
  })

  if @kept.has_failed {
    toasts.show("This browser wouldn't save the pose.", kind: :error)
  }

  not @kept.has_failed
}

action delete(code: Text) {
  overlap if running

  place = @kept.value.codes.find(code) else return
  @kept.change(it => it.codes.retain(other => other != code))
  if await toasts.show_with_button("Pose deleted.", "Undo") { _ = put_at(place, code) }
}

pub view Album() {
  // A change that the browser refused still shows, and goes in with the next one that it takes.
  if @kept.has_failed {
    <p class="unsaved" role="alert">
      "This browser hasn't saved the latest changes here. They'll go when the page does."
    </p>
  }

  if @kept.value.codes.is_empty() { <p class="hint">"Poses that you save are kept here."</p> }
  <ul class="album" aria-label="Saved poses" tabindex="-1">
    for code in @kept.value.codes { <Snapshot code={code}/> }
  </ul>
}

view Snapshot(code: Str) {
  live saved = Pose.from_code(code)

  if @saved is some(pose) {
    name = "{pose.mood().label}: {pose.words()}"
    <li>
      <button class="plain" aria-label="Restore {name}" on.click={play.restore(pose)}>
        <canvas
          aria-hidden="true"
          on.mount={portrait.paint_still(element, pose.scene, thumbnail_pixels)}
        ></canvas>
        <small>{pose.words()}</small>
      </button>
      <button class="icon small delete" aria-label="Delete {name}" on.click={delete(code)}>
        <Icon name={icons.x}/>
      </button>
    </li>
  }
}
