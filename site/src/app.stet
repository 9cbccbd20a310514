import site
import widgets/toasts
import ./play
import ./rules/tricks
import ./views/controls { Census, Distances, Tricks }
import ./views/keeping { Keeping }
import ./views/picture { Picture }

const config = site.Config { base: "./", wasm: ["site/src/paint/gloss"] }

task begin { play.perform(tricks.opening) }

view Page() {
  <main>
    <header>
      <h1>"Magnetic Liquid Eyebrows"</h1>
      <p>"Drag a magnet toward Gerald's face. He won't mind."</p>
    </header>
    <figure class="portrait">
      <Picture/>
      <figcaption>
        <strong role="status">{play.mood.label}</strong><q>{play.words}</q>
      </figcaption>
    </figure>
    <div class="controls">
      <Distances/>
      <Tricks/>
      <Census/>
      <Keeping/>
    </div>
    <toasts.ToastList/>
  </main>
}
