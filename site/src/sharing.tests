import codec
import crc { crc32 }
import test_tabs { BrowserTab, TestColor, css, open_blank_tab, wait }
import ./helpers {
  code_in_clipboard, color_at, copied_code, counts, cut_at, drag, gaps, held_line, hides_caption,
  is_liquid_at, line_under, mood, open_at, open_page, open_with_short_skit, open_with_skit,
  pixels_per_unit, place_of, playing_line, posed_line, recording_line, slider, timer, total, words,
}
import ./png_reading { Image }
import ./rules/fixtures { forged }

with test_tabs

test "a friend who opens the link sees the same face" {
  set_time_limit(120s)
  tab = open_page()
  drag(tab, "Red magnet", 220, 110)
  wait(1s)
  tab.type("Caption", "You did what?")

  friend = open_at("/#{copied_code(tab)}", browser: "friend")
  expect mood(friend) == "Skeptical" and words(friend) == "You did what?"
  expect place_of(friend, "Red magnet") == (220, 110) and is_liquid_at(friend, 276, 225)
}

test "a broken link says so, and loses no liquid" {
  tab = open_at("/#AQAg")
  expect tab.is_visible("That link's pose couldn't be read.")
  expect total(tab) == "600 drops in 3 pools"
}

test "a broken link that's pasted over a face leaves the face alone" {
  tab = open_page()
  tab.click("Liquid stays where you drop it")
  drag(tab, "Red magnet", 220, 110)
  wait(1s)
  tab.visit("/#AQAg")
  wait(1s)
  expect tab.is_visible("That link's pose couldn't be read.")
  expect place_of(tab, "Red magnet") == (220, 110) and is_liquid_at(tab, 276, 225)
  expect tab.is_checked("Liquid stays where you drop it")
}

// What follows the # in the link of a straight face.
fn link_with(caption: Str) -> Text {
  tab = open_page()
  tab.type("Caption", caption)
  code = copied_code(tab)
  tab.close()
  code
}

const punchline = "I told you not to touch the red one."

test "a pose's link that's cut short leaves the face, the caption, a recording and a skit alone" {
  set_time_limit(5m)
  caption = each(punchline, "")
  link = link_with(caption)
  tab = open_with_short_skit()
  tab.set_frame_rate(5)
  tab.type("Caption", "Not yet.")
  skit = copied_code(tab, button: "Copy skit link")
  tab.click("Record")
  wait(2s)
  for lost in [20, 1, 4, 48] {
    (before, time) = (copied_code(tab), timer(tab))
    tab.visit("/#{link.first_bytes(link.size - lost)}")
    expect tab.is_visible("That link's pose couldn't be read.") and copied_code(tab) == before
    tab.press_in(css(".toast[data-kind=warning] button"), "enter")
    wait(1s)
    expect line_under(tab) == recording_line and timer(tab) != time and words(tab) == "Not yet."
  }

  expect copied_code(tab, button: "Copy skit link") == skit
  tab.visit("/#{link}")
  expect tab.value("Caption") == caption and mood(tab) == "Deadpan" and tab.is_disabled("Stop")
}

test "a forged pose's gaps are brought into range, and a forged skit with any of them is refused" {
  set_time_limit(120s)
  bad_gaps: List<u8> = [0, 9, 101, 255]
  code = codec.base64_url(
    [u8(1), 0] + bad_gaps.flat_map(gap => [u8(100), 100, 100, gap]) + List.filled(1800, u8(100))
  )
  tab = open_at("/#pose.{code}.{crc32(0, code).hex(8)}")
  expect line_under(tab) == posed_line and gaps(tab) == ["10 mm", "10 mm", "100 mm", "100 mm"]

  for gap in bad_gaps {
    tab.visit("/#{forged(1, [1, 50, 50, 50, gap])}")
    expect tab.is_visible("That link's skit couldn't be read.") and line_under(tab) == posed_line
    tab.click("Dismiss")
  }

  tab.visit("/#{forged(1, [1, 50, 50, 50, 10])}")
  expect line_under(tab) == playing_line
}

// The code of a 5 s skit in which a brow is torn off, and of its last moment.
fn robbery(frames_a_second: Int) -> (Text, Text) {
  tab = open_page()
  tab.set_frame_rate(frames_a_second)
  expect tab.is_disabled("Copy skit link")
  tab.click("Record")
  drag(tab, "Red magnet", 84, 175)
  wait(5s)
  tab.click("Stop")
  tab.type("Caption", "Mine.")
  codes = (copied_code(tab, button: "Copy skit link"), copied_code(tab))
  tab.close()
  codes
}

fn open_on_phone(code: Str) -> BrowserTab {
  phone = open_blank_tab(browser: "friend")
  phone.add_touch_screen()
  phone.resize(390, 800)
  phone.set_frame_rate(20)
  phone.visit("/#{code}")
  phone
}

test "a friend's phone plays the skit, and keeps the caption for the end" {
  set_time_limit(5m)
  (skit, last) = robbery(60)
  friend = open_on_phone(skit)
  wait(900ms)
  expect words(friend) == "This is my excited face." and timer(friend) == "0.0 / 5 s"
  expect place_of(friend, "Red magnet") == (70, 80)
  wait(300ms)
  expect place_of(friend, "Red magnet").0 == 80 and timer(friend) == "0.2 / 5 s"

  for _ in 0..47 {
    wait(100ms)
    expect words(friend) != "Mine." and line_under(friend) == playing_line
  }

  expect mood(friend) == "Robbed" and words(friend) == "I came in with two."
  wait(200ms)
  expect words(friend) == "Mine." and counts(friend)[0].to_int() is some(70..=82)
  expect copied_code(friend) == last
  wait(10s)
  expect copied_code(friend) == last
}

test "a friend gets the cut skit, can't read its caption until it's over, and can cut it again" {
  set_time_limit(5m)
  tab = open_with_skit(dead_air: 2s)
  cut_at(tab, "6", "End here")
  last = copied_code(tab)
  cut_at(tab, "2", "Start here")
  first = copied_code(tab)
  tab.type("Caption", "Mine.")
  skit = copied_code(tab, button: "Copy skit link")
  tab.close()

  friend = open_blank_tab(browser: "friend")
  friend.resize(1280, 800)
  friend.set_frame_rate(20)
  friend.visit("/#{skit}")
  expect timer(friend) == "0.0 / 4 s" and mood(friend) == "Deadpan"
  for _ in 0..25 {
    expect not friend.has_text(css("body"), "Mine.") and hides_caption(friend)
    wait(200ms)
  }

  wait(100ms)
  expect timer(friend) == "4.0 / 4 s" and mood(friend) == "Bereft" and words(friend) == "Mine."
  expect friend.has_text(css("body"), "Mine.") and friend.value("Caption") == "Mine."
  expect not hides_caption(friend)

  friend.type("Caption", "")
  expect copied_code(friend) == last
  friend.press_in(slider, "home")
  expect copied_code(friend) == first
  cut_at(friend, "3.5", "End here")
  expect timer(friend) == "3.5 / 3.5 s"
}

test "a skit's link that's cut short or too long changes nothing, and a whole one ends a recording" {
  set_time_limit(5m)
  (skit, last) = robbery(20)
  tab = open_page()
  tab.type("Caption", "Not yet.")
  tab.click("Record")
  drag(tab, "Blue magnet", 580, 110)
  wait(2s)
  for broken in [skit.first_bytes(skit.size - 20), forged(901, List.filled(901, u8(0)))] {
    (before, time) = (copied_code(tab), timer(tab))
    tab.visit("/#{broken}")
    expect tab.is_visible("That link's skit couldn't be read.") and copied_code(tab) == before
    wait(1s)
    expect line_under(tab) == recording_line and timer(tab) != time and words(tab) == "Not yet."
    wait(4s)
  }

  tab.visit("/#{skit}")
  expect line_under(tab) == playing_line and tab.is_disabled("Stop")
  wait(6100ms)
  expect copied_code(tab) == last and timer(tab) == "5.0 / 5 s"
}

test "four busy fingers run out the time, and the link still has every moment" {
  set_time_limit(10m)
  tab = open_page()
  tab.set_frame_rate(10)
  tab.type("Caption", "☕".repeat(60))
  tab.click("Record")
  (stage, scale) = (css(".stage"), pixels_per_unit(tab))
  corners = [(72.0, 76.0), (728.0, 76.0), (72.0, 724.0), (728.0, 724.0)]
  for finger, (x, y) in corners {
    tab.finger_down(stage, x * scale, y * scale, finger: finger + 1)
  }

  var still = ""
  for beat in 0..20 {
    if beat == 10 {
      tab.press_in("Copy link", "enter")
      still = code_in_clipboard(tab)
    }

    for index, color in ["Red", "Blue", "Yellow", "Green"] {
      angle = F64(beat) * 0.7 + F64(index) * 1.6
      (x, y) = (400.0 + 250.0 * angle.cos(), 400.0 + 250.0 * angle.sin())
      tab.finger_move(stage, x * scale, y * scale, finger: index + 1)
      tab.press_in("{color} magnet", if beat % 6 < 3 { "-" } else { "=" })
    }

    expect (line_under(tab) == recording_line) == (beat < 15)
    wait(1s)
    expect (line_under(tab) == held_line) == (beat == 14)
  }

  tab.cancel_touch()
  skit = copied_code(tab, button: "Copy skit link")
  expect timer(tab) == "0.0 / 15 s" and skit.size <= 16_000
  tab.close()

  friend = open_on_phone(skit)
  friend.type(slider, "10")
  wait(500ms)
  expect line_under(friend) == held_line and copied_code(friend) == still
}

test "the photo is a PNG that's named for the mood" {
  tab = open_page()
  tab.click("Photo")
  wait(500ms)
  expect tab.downloads().map(file => file.name) == ["gerald-deadpan.png"]
  png = tab.downloads()[0].body
  expect png.be32(16) == 1280 and png.be32(20) == 1410
}

fn take_photo(tab: BrowserTab) -> Image {
  tab.click("Photo")
  wait(500ms)
  Image.of((tab.downloads().last() else panic("there's no photo")).body)
}

// The picture is inside a border of 40 pixels, and has one and a half to a stage unit.
fn on_stage(card: Image, x: Int, y: Int) -> TestColor {
  card.color_at(40 + x * 3 / 2, 40 + y * 3 / 2)
}

fn are_alike(a: TestColor, b: TestColor) -> Bool {
  (a.r - b.r).abs() + (a.g - b.g).abs() + (a.b - b.b).abs() < 60
}

test "the photo shows the face that's on the page, inside a plain border" {
  set_time_limit(120s)
  tab = open_page()
  tab.click("Liquid stays where you drop it")
  drag(tab, "Red magnet", 220, 110)
  wait(2s)
  card = take_photo(tab)
  expect tab.downloads().map(file => file.name) == ["gerald-skeptical.png"]

  // The left brow has risen and opened its eye, and the right brow and lid are where they were.
  expect on_stage(card, 276, 245).r < 40 and on_stage(card, 300, 305).r > 200
  expect on_stage(card, 500, 305).r < 40
  expect on_stage(card, 280, 368).b > 230 and on_stage(card, 520, 368).b < 160

  // Spikes reach out past the pool, whose right edge is at 326.
  expect List.filled_by(80, i => on_stage(card, 333, 175 + i)).any(color => color.r < 40)

  // The two have different numbers of pixels, so they can differ along an edge.
  places = List.filled_by(400, i => (20 + i % 20 * 40, 20 + i / 20 * 40))
  expect places.count(((x, y)) => {
    not are_alike(on_stage(card, x, y), color_at(tab, F64(x), F64(y)))
  }) <= 12

  paper = TestColor { r: 0xff, g: 0xfc, b: 0xf5, a: 255 }
  for (x, y) in [(39, 600), (1240, 600), (600, 39), (600, 1240)] {
    expect card.color_at(x, y) == paper
  }
}

// The columns of the card's foot that have ink in them.
fn written_columns(card: Image) -> List<Int> {
  rows = List.filled_by(170, i => 1240 + i)
  List.filled_by(card.width, x => Int(x)).filter(x => rows.any(y => card.color_at(x, y).r < 100))
}

test "his remark or the caption is written on the photo's foot, and squeezed to fit" {
  set_time_limit(120s)
  tab = open_page()
  remark = written_columns(take_photo(tab))
  expect remark is [left, .., right] and 480 < right - left < 800

  tab.type("Caption", "Oh")
  short = written_columns(take_photo(tab))
  expect short is [first, .., last] and 540 < first < 620 and 660 < last < 740

  tab.type("Caption", "W".repeat(60))
  long = written_columns(take_photo(tab))
  expect long is [start, .., end] and 40 <= start < 80 and 1200 < end <= 1240
}

// Which pixels of the photo's foot are inked when it has this caption.
fn foot_with(tab: BrowserTab, caption: Str) -> List<Bool> {
  tab.type("Caption", caption)
  card = take_photo(tab)
  List.filled_by(
    170 * card.width,
    i => card.color_at(i % card.width, 1240 + i / card.width).r < 100,
  )
}

test "the photo's foot keeps the capitals of the caption, and of his remark" {
  set_time_limit(120s)
  tab = open_page()
  exact = foot_with(tab, "You did WHAT?")
  expect ["you did what?", "You did what?", "YOU DID WHAT?"].all(it => foot_with(tab, it) != exact)

  remark = foot_with(tab, "")
  expect remark == foot_with(tab, "This is my excited face.")
  expect remark != foot_with(tab, "this is my excited face.")
}
