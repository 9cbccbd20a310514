// The ways to keep a pose or a skit.
import icons { Icon }
import ../play
import ../playback
import ../rules/poses { longest_caption }
import ../saving
import ../sharing
import ./album { Gallery }

pub view Keeping() {
  <section>
    <h2>"Keep this face"</h2>
    <CaptionBox/>
    <div class="ways">
      <button class="primary" on.click={saving.save_pose()}>
        <Icon name={icons.bookmark}/>"Save pose"
      </button>
      <button on.click={sharing.download_photo()}><Icon name={icons.camera}/>"Photo"</button>
      <button on.click={sharing.copy_link()}><Icon name={icons.link}/>"Copy link"</button>
    </div>
    <div class="ways">
      <button disabled={playback.reel is none} on.click={saving.save_skit()}>
        <Icon name={icons.film}/>"Save skit"
      </button>
      <button disabled={playback.reel is none} on.click={sharing.copy_skit_link()}>
        <Icon name={icons.link}/>"Copy skit link"
      </button>
    </div>
    <Gallery/>
  </section>
}

// The caption is a skit's punchline, so the box mustn't give it away. Only the style sheet hides
// it, since changing what's in the box would upset the browser's caret and its undo steps.
view CaptionBox() {
  <div class="caption" class.secret={play.is_playing and not play.caption.is_empty()}>
    <input
      aria-label="Caption"
      placeholder="Put words in his mouth"
      maxlength={longest_caption}
      value={play.caption}
      on.input={play.set_caption(value)}
    />
    <span>"Hidden while the skit plays"</span>
  </div>
}
