// The ways to keep a pose or a skit.
import browser
import icons { Icon }
import ../play
import ../rules/poses { longest_caption }
import ../sharing
import ./album { Album }

pub view Keeping() {
  <section>
    <h2>"Keep this face"</h2>
    <CaptionBox/>
    <div class="ways">
      <button class="primary" on.click={album.save()}>
        <Icon name={icons.bookmark}/>"Save pose"
      </button>
      <button on.click={sharing.download_photo()}><Icon name={icons.camera}/>"Photo"</button>
      <button on.click={sharing.copy_link()}><Icon name={icons.link}/>"Copy link"</button>
    </div>
    <div class="ways">
      <button disabled={play.reel is none} on.click={album.save_skit()}>
        <Icon name={icons.film}/>"Save skit"
      </button>
      <button disabled={play.reel is none} on.click={sharing.copy_skit_link()}>
        <Icon name={icons.link}/>"Copy skit link"
      </button>
    </div>
    <Album/>
  </section>
}

// The caption is a skit's punchline, so the box mustn't give it away.
view CaptionBox() {
  var has_focus = false

  live is_hiding = play.is_playing and not @has_focus and not play.caption.is_empty()

  // Tab selects what's in a box, and will have found it empty. A click uncovers the words earlier,
  // so that it places the caret as usual.
  fn uncover(box: HTMLInputElement) {
    if @is_hiding {
      box.value = play.caption
      box.select()
    }

    @has_focus = true
  }

  <input
    aria-label="Caption"
    placeholder={if @is_hiding { "Hidden while the skit plays" } else { "Put words in his mouth" }}
    maxlength={longest_caption}
    value={if @is_hiding { "" } else { play.caption }}
    on.input={play.set_caption(value)}
    on.mount={element.on_focus(_ => uncover(element))}
    on.mousedown={@has_focus = true}
    on.blur={@has_focus = false}
  />
}
