// A magnet is painted on the canvas, and a clear button over it takes the pointer and the keys.
import extra/gestures
import ../play
import ../rules/magnets { Color }
import ../rules/stage { Point, point }

// These are in stage units.
const handle_width = 128.0
const key_stride = 12.0

const key_millimeters = 5
const wheel_pixels_per_millimeter = 20.0

var held: List<Color> = []

// The magnet that was picked up last, while it's held.
pub live in_hand = @held.last()

pub view Handle(color: Color) {
  var pointers = gestures.Pointers.new()

  // Where the drag would have the magnet, if the stage had no edges.
  var wanted = point(0.0, 0.0)

  // A trackpad turns the wheel by less than a millimeter's worth at a time.
  var unspent_millimeters = 0.0

  live magnet = play.scene.magnets.get(color)
  live center = (@magnet.spot + color.reach()) * (100.0 / stage.size)

  fn grab(event: PointerEvent) {
    if event.button != 0 { return }
    play.stir()
    @pointers.press(in_window(event))
    @wanted = @magnet.spot
    @held.push(color)
  }

  fn drag(event: PointerEvent) {
    motion = @pointers.move(in_window(event)) else return
    @wanted += point(motion.dx, motion.dy) * (handle_width / event.width)
    play.lead(color, @wanted)
  }

  fn let_go() {
    // A press that began somewhere else may end here, and hasn't touched the magnet.
    if not @held.has(color) { return }
    play.stir()
    if @pointers.count() == 0 { @held.retain(it => it != color) }
  }

  fn turn_wheel(pixels: F64) {
    @unspent_millimeters += pixels / wheel_pixels_per_millimeter
    whole = @unspent_millimeters.trunc()
    @unspent_millimeters -= whole
    play.set_gap(color, @magnet.gap + whole.to_int_clamped(-100, 100))
  }

  fn press_key(event: KeyEvent) {
    if event.ctrl or event.meta or event.alt { return }
    match event.key {
      "ArrowLeft" => play.lead(color, @magnet.spot - point(key_stride, 0.0))
      "ArrowRight" => play.lead(color, @magnet.spot + point(key_stride, 0.0))
      "ArrowUp" => play.lead(color, @magnet.spot - point(0.0, key_stride))
      "ArrowDown" => play.lead(color, @magnet.spot + point(0.0, key_stride))
      "+" | "=" => play.set_gap(color, @magnet.gap - key_millimeters)
      "-" => play.set_gap(color, @magnet.gap + key_millimeters)
      "Enter" | " " => if not event.repeat { play.lift_or_lower(color) }
      else => return
    }

    event.prevent_default()
  }

  <button
    class="handle plain"
    aria-label="{color.label} magnet"
    style.left="{@center.x}%"
    style.top="{@center.y}%"
    style.width="{100.0 * handle_width / stage.size}%"
    on.pointerdown={grab(event)}
    on.pointermove={drag(event)}
    on.pointerup={
      if @pointers.lift(in_window(event)) { play.lift_or_lower(color) }
      let_go()
    }
    on.pointercancel={
      @pointers.cancel(event)
      let_go()
    }
    on.wheel.prevent={turn_wheel(event.dy)}
    on.keydown={press_key(event)}
  ></button>
}

// A handle moves with the pointer, so a drag has to be measured from something that doesn't.
fn in_window(event: PointerEvent) -> PointerEvent {
  PointerEvent { ..event, x: event.client_x, y: event.client_y }
}
