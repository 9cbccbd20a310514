import test_tabs { css, wait }
import ./helpers {
  drag, held_line, is_eye_white_at, is_in_view, is_liquid_at, line_under, mood, move_pointer,
  open_at, open_page, open_with_short_skit, pixels_per_unit, place_of, playing_line, posed_line,
  wake,
}
import ./rules/fixtures { unsteady }
import ./rules/poses { Pose }
import ./rules/scenes { Scene }
import ./rules/stage { point }

with test_tabs

test "a magnet lifts a brow, and the eye under it opens" {
  tab = open_page()
  expect mood(tab) == "Deadpan"
  expect is_liquid_at(tab, 300, 300) and not is_eye_white_at(tab, 280, 368)

  drag(tab, "Red magnet", 220, 110)
  wait(1500ms)
  expect place_of(tab, "Red magnet") == (220, 110)
  expect mood(tab) == "Skeptical"
  expect is_liquid_at(tab, 276, 225) and not is_liquid_at(tab, 300, 300)
  expect is_eye_white_at(tab, 280, 368) and not is_eye_white_at(tab, 520, 368)
}

test "a brow can be led off the head, and he watches it go" {
  set_time_limit(120s)
  tab = open_page()
  for (x, y) in [(220.0, 180.0), (160.0, 160.0), (100.0, 140.0), (40.0, 120.0)] {
    drag(tab, "Red magnet", x, y)
    wait(600ms)
  }

  expect mood(tab) == "Robbed" and is_liquid_at(tab, 105, 225)
  expect is_eye_white_at(tab, 310, 388) and not is_eye_white_at(tab, 280, 380)

  // A click lifts the magnet away.
  tab.click("Red magnet")
  wait(3s)
  expect mood(tab) == "Deadpan" and is_liquid_at(tab, 300, 300)
}

test "a magnet stops at the edge, and is under the pointer again when that comes back" {
  tab = open_page()
  tab.hover("Green magnet")
  tab.pointer_down()
  move_pointer(tab, 900, 500)
  expect place_of(tab, "Green magnet") == (760, 500)
  move_pointer(tab, 700, 500)
  tab.pointer_up()
  move_pointer(tab, 690, 480)
  expect place_of(tab, "Green magnet") == (700, 500)
}

test "two fingers lead two magnets, and an interrupted touch leaves them where they are" {
  set_time_limit(120s)
  tab = open_page()
  (stage, scale) = (css(".stage"), pixels_per_unit(tab))
  tab.finger_down(stage, 72.0 * scale, 76.0 * scale, finger: 1)
  tab.finger_down(stage, 728.0 * scale, 76.0 * scale, finger: 2)
  tab.finger_move(stage, 220.0 * scale, 110.0 * scale, finger: 1)
  tab.finger_move(stage, 580.0 * scale, 110.0 * scale, finger: 2)
  tab.cancel_touch()
  wait(1500ms)
  expect place_of(tab, "Red magnet") == (220, 110) and place_of(tab, "Blue magnet") == (580, 110)
  expect mood(tab) == "Astonished"

  drag(tab, "Red magnet", 100, 300)
  expect place_of(tab, "Red magnet") == (100, 300)
}

test "the arrow keys move a magnet" {
  tab = open_page()
  for key in ["right", "right", "right", "left", "down", "down", "up"] {
    tab.press_in("Red magnet", key)
  }

  expect place_of(tab, "Red magnet") == (100, 90)
}

test "the page opens by raising one eyebrow" {
  tab = open_at("/")
  wait(2s)
  expect mood(tab) == "Skeptical"
}

test "a brow that takes over ten seconds to creep to a magnet gets there" {
  set_time_limit(120s)
  var scene = Scene { skin: :sticky }
  scene.magnets.move(:red, point(260, 170))
  scene.magnets.set_gap(:red, 55)
  tab = open_at("/#{Pose { scene, caption: "" }.code()}")
  wake(tab)
  wait(10s)
  expect mood(tab) == "Deadpan"
  wait(5s)
  expect mood(tab) == "Skeptical"
}

test "on a phone, the face and the sliders fit on one screen" {
  tab = open_page()
  tab.resize(390, 760)
  wait(200ms)
  slider = tab.bounding_box("Green distance")
  expect not tab.overflows_horizontally(css("html")) and slider.y + slider.height < 760.0
  expect is_liquid_at(tab, 300, 305)
}

test "on a desktop, notices are in view, and off the picture, its words and the skit's buttons" {
  set_time_limit(120s)
  tab = open_with_short_skit()
  tab.resize(1280, 800)
  for button in ["Copy link", "Save pose", "Save skit"] { tab.click(button) }

  for scroll in [-2000.0, 2000.0] {
    tab.scroll_by(css(".stage"), 0.0, scroll)
    wait(300ms)
    notices = tab.bounding_boxes(css(".toast"))
    expect notices.size == 3 and is_in_view(tab, css(".toasts"))
    for part in tab.bounding_boxes(css(".portrait, .transport, .ways, .album")) {
      expect not notices.any(notice => notice.overlaps(part))
    }
  }

  drag(tab, "Yellow magnet", 200, 600)
  expect place_of(tab, "Yellow magnet") == (200, 600) and tab.count(css(".toast")) == 3
}

test "the line about a held pose moves nothing on the page, and covers none of the face" {
  set_time_limit(120s)
  tab = open_at(
    "/#{Pose { scene: unsteady(:slick), caption: each("", "Wow. ".repeat(12)) }.code()}"
  )
  tab.resize(each(1280, 320), 800)
  wait(100ms)
  parts = [css(".stage"), css(".portrait"), css(".distances")]
  places = parts.map(part => tab.bounding_box(part))
  expect line_under(tab) == posed_line
    and not tab.bounding_box(css("figcaption small")).overlaps(places[0])
  expect not tab.overflows_horizontally(css("html"))

  wake(tab)
  expect line_under(tab) == "" and parts.map(part => tab.bounding_box(part)) == places
}

test "on a page that's scrolled to its end, a long caption's arrival doesn't move the face" {
  set_time_limit(120s)
  tab = open_with_short_skit()
  tab.type("Caption", "W".repeat(60))
  tab.click("Save skit")
  tab.click("Play")
  tab.scroll_by(css(".census"), 0.0, 2000.0)
  wait(300ms)
  place = tab.bounding_box(css(".stage"))
  expect line_under(tab) == playing_line
  wait(1s)
  expect line_under(tab) == held_line and tab.bounding_box(css(".stage")) == place
}
