// Puts the whole picture together.
import browser
import ../rules/magnets { Color }
import ../rules/reading
import ../rules/scenes { Scene }
import ../rules/spikes
import ../rules/stage
import ./gloss
import ./horseshoes
import ./looks { Look }
import ./shapes { Pen, pen_of }
import ./sitter

// A square canvas to paint on. The liquid has a layer of its own, which is kept between frames,
// since it's costly to shade and often lies still.
pub type Easel { pen: Pen, liquid_layer: Pen, scale: F64 }

// Sizes the canvas, which wipes it.
pub fn Easel.new(canvas: HTMLCanvasElement, pixels: Int) -> Easel {
  canvas.width = pixels
  canvas.height = pixels
  Easel {
    pen: pen_of(canvas),
    liquid_layer: pen_of(shapes.new_canvas(pixels, pixels)),
    scale: F64(pixels) / stage.size,
  }
}

pub fn Easel.shade_liquid(self, scene: Scene) {
  claim gloss.shade called
  claim before gloss.shade(shaded, standing, _) {
    identical(shaded, scene.liquid.drops)
      and identical(standing, spikes.raised_by(scene.magnets, scene.liquid.drops))
  }

  drops = scene.liquid.drops
  patch = gloss.shade(drops, spikes.raised_by(scene.magnets, drops), @scale)
  image = ImageData(Uint8ClampedArray(patch.pixels), patch.width, patch.height)
  @liquid_layer.clear_rect(0, 0, stage.size * @scale, stage.size * @scale)
  @liquid_layer.put_image_data(image, patch.left, patch.top)
}

// Paints the scene, with its liquid as it was last shaded.
pub fn Easel.paint(self, scene: Scene, look: Look) {
  @pen.set_transform(@scale, 0, 0, @scale, 0, 0)
  sitter.paint(@pen, look)
  @lay_liquid()
  for color in Color.all { horseshoes.paint(@pen, color, scene.magnets.get(color)) }
}

fn Easel.lay_liquid(self) {
  @pen.save()
  @pen.reset_transform()
  @pen.shadow_color = "rgb(90 45 25 / 0.3)"
  @pen.shadow_offset_x = (2.0 * @scale).round()
  @pen.shadow_offset_y = (5.0 * @scale).round()
  @pen.draw_image(@liquid_layer.canvas, 0, 0)
  @pen.restore()
}

pub fn paint_still(canvas: HTMLCanvasElement, scene: Scene, pixels: Int) {
  easel = Easel(canvas, pixels)
  easel.shade_liquid(scene)
  easel.paint(scene, Look.of(reading.of(scene.liquid.drops)))
}
