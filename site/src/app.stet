import site
import ./play
import ./views/controls { Census, Distances }
import ./views/picture { Picture }

const config = site.Config { base: "./", wasm: ["site/src/paint/gloss"] }

view Page() {
  <main>
    <header>
      <h1>"Magnetic Liquid Eyebrows"</h1>
      <p>"Drag a magnet toward Gerald's face. He won't mind."</p>
    </header>
    <figure class="portrait">
      <Picture/>
      <figcaption>
        <strong role="status">{play.mood.label}</strong><q>{play.mood.remark}</q>
      </figcaption>
    </figure>
    <div class="controls">
      <Distances/>
      <Census/>
    </div>
  </main>
}
