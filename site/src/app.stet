import router
import site
import widgets/toasts
import ./play
import ./sharing
import ./views/controls { Census, Distances, Tricks }
import ./views/keeping { Keeping }
import ./views/picture { Picture }
import ./views/transport { Transport }

const config = site.Config { base: "./", wasm: ["site/src/paint/gloss"] }

task follow_address {
  restart on router.fragment()

  sharing.open_link(router.fragment())
}

table line_about(activity: play.Activity) -> Str {
  :flowing       => ""
  :recording(_)  => "Recording a skit."
  :posing        => "Pose held. Touch a magnet to wake it."
  :playing       => "Skit playing. Touch a magnet to take over."
  :paused        => "Skit held. Touch a magnet to wake it."
  :seeking(_, _) => "Finding that moment…"
}

view Page() {
  <main>
    <header>
      <h1>"Magnetic Liquid Eyebrows"</h1>
      <p>"Drag a magnet toward Gerald's face. He won't mind."</p>
    </header>
    <figure id="portrait" class="portrait">
      <Picture/>
      <figcaption>
        <strong role="status">{play.mood.label}</strong><q>{play.words}</q>
        <small role="status">{line_about(play.activity)}</small>
      </figcaption>
    </figure>
    <div class="controls">
      <Transport/>
      <Distances/>
      <Tricks/>
      <Census/>
      <Keeping/>
    </div>
    <toasts.ToastList/>
  </main>
}
