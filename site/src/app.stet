import router
import site
import widgets/toasts
import ./play
import ./sharing
import ./views/controls { Census, Distances, Tricks }
import ./views/keeping { Keeping }
import ./views/picture { Picture }

const config = site.Config { base: "./", wasm: ["site/src/paint/gloss"] }

task follow_address {
  restart on router.fragment()

  sharing.open_link(router.fragment())
}

view Page() {
  <main>
    <header>
      <h1>"Magnetic Liquid Eyebrows"</h1>
      <p>"Drag a magnet toward Gerald's face. He won't mind."</p>
    </header>
    <figure class="portrait">
      <Picture/>
      <figcaption>
        <strong role="status">{play.mood.label}</strong><q>{play.words}</q>
        <small role="status">
          if play.is_held { "Pose held. Touch a magnet to wake it." }
        </small>
      </figcaption>
    </figure>
    <div class="controls">
      <Distances/>
      <Tricks/>
      <Census/>
      <Keeping/>
    </div>
    <toasts.ToastList/>
  </main>
}
