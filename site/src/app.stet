import browser
import site
import ./paint/looks { Look }
import ./paint/portrait { Easel }
import ./rules/reading
import ./rules/scenes { Scene }
import ./rules/stage { point }

const config = site.Config { base: "./", wasm: ["site/src/paint/gloss"] }

fn paint_still(canvas: HTMLCanvasElement) {
  var scene = Scene {}
  scene.magnets.lead(:blue, point(530.0, 215.0))
  scene.magnets.lead(:yellow, point(220.0, 560.0))
  scene.magnets.set_gap(:yellow, 38)
  for _ in 0..300 { scene.step() }
  easel = Easel(canvas, 800)
  easel.shade_liquid(scene)
  easel.paint(scene, Look.of(reading.of(scene.liquid.drops)))
}

view Page() {
  <canvas role="img" aria-label="A face" on.mount={paint_still(element)}></canvas>
}
