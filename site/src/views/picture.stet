// The moving picture, with a handle over each magnet.
import browser
import ../paint/looks { Look }
import ../paint/portrait { Easel }
import ../play
import ../rules/magnets { Color }
import ./handles { Handle }

// More pixels than this across cost frames, and don't look much sharper.
const most_pixels = 1200

pub view Picture() {
  <div class="stage">
    <canvas
      role="img"
      aria-label="A man with liquid eyebrows. {play.mood.label}."
      on.mount={await animate(element)}
    ></canvas>
    for color in Color.all { <Handle color={color}/> }
  </div>
}

fn animate(canvas: HTMLCanvasElement) {
  var easel = fitted_easel(canvas)
  var look = Look.of(play.face)
  var was_blinking = false
  var last_frame = await Window.next_frame()
  loop {
    now = await Window.next_frame()

    // A hidden tab gets no frames, and shouldn't catch up all at once.
    seconds = min(now - last_frame, 50.0) / 1000.0
    last_frame = now

    is_resized = pixels_across(canvas) != canvas.width
    if is_resized { easel = fitted_easel(canvas) }
    has_moved = play.advance(seconds)
    if has_moved { easel.shade_liquid(play.scene) }

    if play.is_held {
      look = Look.of(play.face)
    } else {
      look.melt_toward(play.face, handles.held_horseshoe, seconds)
    }

    shut = blink_at(now)
    if is_resized or has_moved or was_blinking { easel.paint(play.scene, look.blinking(shut)) }
    was_blinking = shut > 0.0
  }
}

fn fitted_easel(canvas: HTMLCanvasElement) -> Easel {
  easel = Easel(canvas, pixels_across(canvas))
  easel.shade_liquid(play.scene)
  easel
}

fn pixels_across(canvas: HTMLCanvasElement) -> Int {
  (F64(canvas.client_width) * window.device_pixel_ratio).to_int_clamped(100, most_pixels)
}

// He blinks slowly at the end of every six seconds.
fn blink_at(milliseconds: F64) -> F64 {
  max(0.0, 1.0 - (milliseconds.floor_mod(6000.0) - 5840.0).abs() / 160.0)
}
