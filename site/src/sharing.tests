import test_tabs { BrowserTab, TestColor, css, wait }
import ./helpers { color_at, drag, is_liquid_at, mood, open_at, open_page, place_of }
import ./png_reading { Image }

with test_tabs

test "a friend who opens the link sees the same face" {
  set_time_limit(120s)
  tab = open_page()
  drag(tab, "Red magnet", 220, 110)
  wait(1s)
  tab.type("Caption", "You did what?")
  tab.click("Copy link")
  link = tab.copied() else ""

  friend = open_at("/#{link.cut('#').1 else ""}", browser: "friend")
  expect mood(friend) == "Skeptical" and friend.texts(css("q")) == ["You did what?"]
  expect place_of(friend, "Red magnet") == (220, 110) and is_liquid_at(friend, 276, 225)
}

test "a broken link says so, and loses no liquid" {
  tab = open_at("/#AQAg")
  expect tab.is_visible("That link's pose couldn't be read.")
  expect tab.is_visible("600 drops in 3 pools")
}

test "a broken link that's pasted over a face leaves the face alone" {
  tab = open_page()
  tab.click("Liquid stays where you drop it")
  drag(tab, "Red magnet", 220, 110)
  wait(1s)
  tab.visit("/#AQAg")
  wait(1s)
  expect tab.is_visible("That link's pose couldn't be read.")
  expect place_of(tab, "Red magnet") == (220, 110) and is_liquid_at(tab, 276, 225)
  expect tab.is_checked("Liquid stays where you drop it")
}

test "the photo is a PNG that's named for the mood" {
  tab = open_page()
  tab.click("Photo")
  wait(500ms)
  expect tab.downloads().map(file => file.name) == ["gerald-deadpan.png"]
  png = tab.downloads()[0].body
  expect png.be32(16) == 1280 and png.be32(20) == 1410
}

fn take_photo(tab: BrowserTab) -> Image {
  tab.click("Photo")
  wait(500ms)
  Image.of((tab.downloads().last() else panic("there's no photo")).body)
}

// The picture is inside a border of 40 pixels, and has one and a half to a stage unit.
fn on_stage(card: Image, x: Int, y: Int) -> TestColor {
  card.color_at(40 + x * 3 / 2, 40 + y * 3 / 2)
}

fn are_alike(a: TestColor, b: TestColor) -> Bool {
  (a.r - b.r).abs() + (a.g - b.g).abs() + (a.b - b.b).abs() < 60
}

test "the photo shows the face that's on the page, inside a plain border" {
  set_time_limit(120s)
  tab = open_page()
  tab.click("Liquid stays where you drop it")
  drag(tab, "Red magnet", 220, 110)
  wait(2s)
  card = take_photo(tab)
  expect tab.downloads().map(file => file.name) == ["gerald-skeptical.png"]

  // The left brow has risen and opened its eye, and the right brow and lid are where they were.
  expect on_stage(card, 276, 245).r < 40 and on_stage(card, 300, 305).r > 200
  expect on_stage(card, 500, 305).r < 40
  expect on_stage(card, 280, 368).b > 230 and on_stage(card, 520, 368).b < 160

  // Spikes reach out past the pool, whose right edge is at 326.
  expect List.filled_by(80, i => on_stage(card, 333, 175 + i)).any(color => color.r < 40)

  // The two have different numbers of pixels, so they can differ along an edge.
  places = List.filled_by(400, i => (20 + i % 20 * 40, 20 + i / 20 * 40))
  expect places.count(((x, y)) => {
    not are_alike(on_stage(card, x, y), color_at(tab, F64(x), F64(y)))
  }) <= 12

  paper = TestColor { r: 0xff, g: 0xfc, b: 0xf5, a: 255 }
  for (x, y) in [(39, 600), (1240, 600), (600, 39), (600, 1240)] {
    expect card.color_at(x, y) == paper
  }
}

// The columns of the card's foot that have ink in them.
fn written_columns(card: Image) -> List<Int> {
  rows = List.filled_by(170, i => 1240 + i)
  List.filled_by(card.width, x => Int(x)).filter(x => rows.any(y => card.color_at(x, y).r < 100))
}

test "his remark or the caption is written on the photo's foot, and squeezed to fit" {
  set_time_limit(120s)
  tab = open_page()
  remark = written_columns(take_photo(tab))
  expect remark is [left, .., right] and 480 < right - left < 800

  tab.type("Caption", "Oh")
  short = written_columns(take_photo(tab))
  expect short is [first, .., last] and 540 < first < 620 and 660 < last < 740

  tab.type("Caption", "W".repeat(60))
  long = written_columns(take_photo(tab))
  expect long is [start, .., end] and 40 <= start < 80 and 1200 < end <= 1240
}

// Which pixels of the photo's foot are inked when it has this caption.
fn foot_with(tab: BrowserTab, caption: Str) -> List<Bool> {
  tab.type("Caption", caption)
  card = take_photo(tab)
  List.filled_by(
    170 * card.width,
    i => card.color_at(i % card.width, 1240 + i / card.width).r < 100,
  )
}

test "the photo's foot keeps the capitals of the caption, and of his remark" {
  set_time_limit(120s)
  tab = open_page()
  exact = foot_with(tab, "You did WHAT?")
  expect ["you did what?", "You did what?", "YOU DID WHAT?"].all(it => foot_with(tab, it) != exact)

  remark = foot_with(tab, "")
  expect remark == foot_with(tab, "This is my excited face.")
  expect remark != foot_with(tab, "this is my excited face.")
}
