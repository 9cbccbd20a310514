// Reads the face back from the canvas's pixels.
import math { tau }
import test_tabs { BrowserTab, TestColor, wait }
import ../helpers { color_at, drag, is_eye_white_at, is_liquid_at, mood, open_page, open_posed }
import ../rules/stage { Point, point }

with test_tabs

fn colors_around(tab: BrowserTab, center: Point, radius: F64, count: Size) -> List<TestColor> {
  List.filled_by(count, i => {
    angle = tau * F64(i) / F64(count)
    color_at(tab, center.x + radius * angle.cos(), center.y + radius * angle.sin())
  })
}

// How many separate points of liquid cross a circle that's just outside a round pool.
fn points_around(tab: BrowserTab, center: Point) -> Int {
  is_dark = colors_around(tab, center, 55.0, 90).map(color => color.g < 130)
  List.filled_by(90, i => is_dark[i] and not is_dark[(i + 1) % 90]).count(it => it)
}

// The top of a flat pool is one even shade, and spikes break it up into glints.
fn contrast_on_top(tab: BrowserTab, center: Point) -> Int {
  blues = colors_around(tab, center, 15.0, 30).map(color => color.b).sorted()
  blues[29] - blues[0]
}

test "a pool bristles in a strong field, ripples in a fair one, and lies flat in a weak one" {
  set_time_limit(120s)
  tab = open_page()
  tab.click("Liquid stays where you drop it")
  drag(tab, "Red magnet", 220, 110)
  wait(2s)
  spot = point(276.0, 215.0)
  expect points_around(tab, spot) >= 6 and contrast_on_top(tab, spot) > 50

  // The field at the spot is 14.6 mT at 64 mm, and 17.8 at 55 mm.
  tab.type("Red distance", "64")
  wait(200ms)
  expect points_around(tab, spot) == 0 and contrast_on_top(tab, spot) < 10
  tab.type("Red distance", "55")
  wait(200ms)
  expect points_around(tab, spot) == 0 and contrast_on_top(tab, spot) > 50
}

// The height at which a line of ink crosses `x`, somewhere from `top` down to `bottom`.
fn ink_level(tab: BrowserTab, x: F64, top: Int, bottom: Int) -> Int {
  inked = List.filled_by(bottom - top, i => top + i).filter(y => color_at(tab, x, F64(y)).r < 130)
  if inked.is_empty() { panic("no ink crosses {x}") }
  inked.sum() / inked.size
}

fn lid_level(tab: BrowserTab, x: F64) -> Int { ink_level(tab, x, 363, 403) }

// How much higher each lid is by the nose than by the ear, for the left eye and then the right.
fn lid_slopes(tab: BrowserTab) -> (Int, Int) {
  (lid_level(tab, 272.0) - lid_level(tab, 332.0), lid_level(tab, 528.0) - lid_level(tab, 468.0))
}

// How much higher each corner of the mouth is than its middle, from left to right.
fn corner_rises(tab: BrowserTab) -> (Int, Int) {
  middle = ink_level(tab, 400.0, 596, 632)
  (middle - ink_level(tab, 353.0, 596, 632), middle - ink_level(tab, 447.0, 596, 632))
}

// Shears a feature about a point `pivot` from the face's middle, so that its end by the nose rises.
fn tipped(seat: Point, pivot: F64, slope: F64) -> Point {
  seat + point(0.0, ((seat.x - 400.0).abs() - pivot) * slope)
}

fn open_with_brows(left: F64, right: F64) -> BrowserTab {
  open_posed((zone, seat) => match zone {
    :left_forehead => tipped(seat, 104.0, left)
    :right_forehead => tipped(seat, 104.0, right)
    else => seat
  })
}

fn open_with_mustache(left: F64, right: F64) -> BrowserTab {
  open_posed((zone, seat) => match zone {
    :left_lip => tipped(seat, 53.0, left)
    :right_lip => tipped(seat, 53.0, right)
    else => seat
  })
}

test "each lid is drawn tilting the way that its own brow does" {
  set_time_limit(120s)
  expect lid_slopes(open_with_brows(0.0, 0.0)) == (0, 0)
  (left, right) = lid_slopes(open_with_brows(0.3, -0.3))
  expect left > 18 and right < -18
  (other_left, other_right) = lid_slopes(open_with_brows(-0.3, 0.3))
  expect other_left < -18 and other_right > 18
}

fn open_with_brows_raised(left: F64, right: F64) -> BrowserTab {
  open_posed((zone, seat) => match zone {
    :left_forehead => seat - point(0.0, left)
    :right_forehead => seat - point(0.0, right)
    else => seat
  })
}

test "each lid is drawn higher under a raised brow, and lower under a lowered one" {
  set_time_limit(120s)
  resting = lid_level(open_with_brows_raised(0.0, 0.0), 272.0)

  // A brow that moves 5 mm moves its lid by 15% of 78 units, which is about 12.
  tab = open_with_brows_raised(15.0, -15.0)
  expect 10 <= resting - lid_level(tab, 272.0) <= 14
  expect 10 <= lid_level(tab, 528.0) - resting <= 14
}

test "his jaw is drawn dropping only when both brows are high" {
  set_time_limit(120s)
  expect color_at(open_with_brows_raised(60.0, 60.0), 400.0, 628.0).r < 130
  expect color_at(open_with_brows_raised(60.0, 0.0), 400.0, 628.0).r > 200
}

test "he's drawn smiling when he's delighted, and frowning when he's glum" {
  set_time_limit(120s)
  delighted = open_with_mustache(-0.25, -0.25)
  (left, right) = corner_rises(delighted)
  expect mood(delighted) == "Delighted" and left > 10 and right > 10

  glum = open_with_mustache(0.25, 0.25)
  (glum_left, glum_right) = corner_rises(glum)
  expect mood(glum) == "Glum" and glum_left < -10 and glum_right < -10
}

test "he isn't drawn grinning when he's furious, though his mustache curls up" {
  set_time_limit(120s)
  tab = open_page()
  drag(tab, "Yellow magnet", 354, 585)
  wait(5s)

  // The horseshoe hides the left corner.
  expect mood(tab) == "Furious" and corner_rises(tab).1 == 0
}

test "each corner of the mouth is drawn following its own half of the mustache" {
  (left, right) = corner_rises(open_with_mustache(-0.25, 0.25))
  expect left > 6 and right < -6
}

test "each magnet is drawn in its own color, where it's been put" {
  tab = open_page()
  drag(tab, "Green magnet", 700, 500)
  wait(100ms)

  // These are on the bend of each horseshoe.
  expect color_at(tab, 56.0, 45.0) == TestColor { r: 0xdd, g: 0x44, b: 0x36, a: 255 }
  expect color_at(tab, 744.0, 45.0) == TestColor { r: 0x35, g: 0x77, b: 0xd4, a: 255 }
  expect color_at(tab, 56.0, 755.0) == TestColor { r: 0xf0, g: 0xb4, b: 0x29, a: 255 }
  expect color_at(tab, 713.0, 525.0) == TestColor { r: 0x2f, g: 0x9e, b: 0x63, a: 255 }
}

// Where the dark of a pupil is, from the middle of its wide open eye.
fn pupil_of(tab: BrowserTab, eye: Point) -> Point {
  places = List.filled_by(99, i => point(F64(i % 11 - 5), F64(i / 11 - 4)) * 6.0)
  dark = places.filter(at => color_at(tab, eye.x + at.x, eye.y + at.y).r < 30)
  if dark.is_empty() { panic("the eye has no pupil") }
  point(dark.sum(at => at.x), dark.sum(at => at.y)) / F64(dark.size)
}

test "both eyes are drawn following the magnet that's held" {
  set_time_limit(120s)
  tab = open_with_brows_raised(60.0, 60.0)
  eyes = [point(302.0, 384.0), point(498.0, 384.0)]
  tab.hover("Green magnet")
  tab.pointer_down()
  wait(400ms)
  expect eyes.map(eye => pupil_of(tab, eye)).all(at => at.x > 9.0 and at.y > 12.0)

  tab.pointer_up()
  tab.hover("Red magnet")
  tab.pointer_down()
  wait(400ms)
  expect eyes.map(eye => pupil_of(tab, eye)).all(at => at.x < -9.0 and at.y < -6.0)
}

test "in a skit, playing or paused, his eyes follow the magnet that was held" {
  set_time_limit(120s)
  tab = open_with_brows_raised(60.0, 60.0)
  eye = point(302.0, 384.0)
  staring = pupil_of(tab, eye)
  tab.click("Record")
  for magnet in ["Green magnet", "Red magnet"] {
    tab.hover(magnet)
    tab.pointer_down()
    wait(600ms)
    tab.pointer_up()
  }

  wait(400ms)
  tab.click("Stop")
  tab.click("Play")
  wait(400ms)
  expect pupil_of(tab, eye).x > 9.0
  wait(600ms)
  expect pupil_of(tab, eye).x < -9.0
  tab.click("Pause")
  wait(400ms)
  expect pupil_of(tab, eye).x < -9.0
  tab.click("Play")
  wait(1s)
  expect pupil_of(tab, eye) == staring
}

// This looks at every frame, since `becomes_true` can step right over a blink.
fn blinks_within_six_seconds(tab: BrowserTab) -> Bool {
  for _ in 0..120 {
    wait(50ms)
    if not is_eye_white_at(tab, 280, 368) { return true }
  }

  false
}

test "a page that has gone to rest outlasts a blink and a resize, and a key wakes it" {
  set_time_limit(120s)
  tab = open_with_brows_raised(60.0, 0.0)
  drag(tab, "Blue magnet", 560, 95)
  tab.type("Blue distance", "100")
  wait(26s)
  expect blinks_within_six_seconds(tab)
  wait(1s)
  expect is_eye_white_at(tab, 280, 368)

  tab.resize(900, 600)
  wait(100ms)
  expect is_eye_white_at(tab, 280, 368) and is_liquid_at(tab, 300, 245)

  expect not is_liquid_at(tab, 504, 200)
  tab.press_in("Blue magnet", "enter")
  wait(1s)
  expect is_liquid_at(tab, 504, 200)
}

test "a held pose is drawn at once with its own eyes, mouth and spikes, and he still blinks" {
  set_time_limit(120s)
  tab = open_page()
  tab.click("Astonished")
  wait(4s)
  points = points_around(tab, point(290.0, 215.0))
  tab.click("Save pose")
  tab.click("Deadpan")
  wait(3s)
  expect not is_eye_white_at(tab, 280, 368)

  tab.click("Restore Astonished: Well. I never.")
  wait(50ms)
  expect is_eye_white_at(tab, 280, 368) and color_at(tab, 400.0, 628.0).r < 130
  expect points > 3 and points_around(tab, point(290.0, 215.0)) == points
  expect blinks_within_six_seconds(tab)
}
