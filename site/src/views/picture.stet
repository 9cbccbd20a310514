// The moving picture, with a handle over each magnet.
import browser
import ../paint/looks { Look }
import ../paint/portrait { Easel }
import ../play
import ../rules/magnets { Color }
import ./handles { Handle }

// More pixels than this across cost frames, and don't look much sharper.
const most_pixels = 1200

var was_hidden = false

// A restart of the browser's graphics wipes every canvas, the easel's layer of liquid among them.
var was_wiped = false

pub view Picture() {
  <div class="stage">
    <canvas
      role="img"
      aria-label="A man with liquid eyebrows. {play.mood.label}."
      on.mount={await animate(element)}
    ></canvas>
    for color in Color.all { <Handle color={color}/> }
  </div>
}

fn animate(canvas: HTMLCanvasElement) {
  var easel = fitted_easel(canvas)
  var look = Look.of(play.face)
  var was_blinking = false
  document.on_visibilitychange(_ => @was_hidden = true)
  canvas.on_contextrestored(_ => @was_wiped = true)
  var last_frame = await Window.next_frame()
  loop {
    now = await Window.next_frame()

    // A hidden tab gets no frames, and its time doesn't count.
    seconds = if @was_hidden { 0.0 } else { (now - last_frame) / 1000.0 }
    @was_hidden = false
    last_frame = now

    needs_easel = replace(edit @was_wiped, false) or pixels_across(canvas) != canvas.width
    if needs_easel { easel = fitted_easel(canvas) }
    has_moved = play.advance(seconds, handles.in_hand)
    if has_moved { easel.shade_liquid(play.scene) }

    distraction = play.distraction(handles.in_hand)
    if play.is_held {
      look = Look.of(play.face, distraction)
    } else {
      look.melt_toward(play.face, distraction, min(seconds, play.longest_frame))
    }

    shut = blink_at(now)
    if needs_easel or has_moved or was_blinking { easel.paint(play.scene, look.blinking(shut)) }
    was_blinking = shut > 0.0
  }
}

fn fitted_easel(canvas: HTMLCanvasElement) -> Easel {
  easel = Easel(canvas, pixels_across(canvas))
  easel.shade_liquid(play.scene)
  easel
}

fn pixels_across(canvas: HTMLCanvasElement) -> Int {
  (F64(canvas.client_width) * window.device_pixel_ratio).to_int_clamped(100, most_pixels)
}

// He blinks slowly at the end of every six seconds.
fn blink_at(milliseconds: F64) -> F64 {
  max(0.0, 1.0 - (milliseconds.floor_mod(6000.0) - 5840.0).abs() / 160.0)
}
