// Steps and questions for the page tests. Positions are in stage units.
import json
import test_tabs { BrowserTab, TestColor, css, open_blank_tab, wait }
import ./album_storage { Kept }
import ./rules/fixtures { sample_pose }
import ./rules/grooves
import ./rules/head { Zone }
import ./rules/liquid { Liquid }
import ./rules/pose_links
import ./rules/poses { Pose }
import ./rules/scenes { Scene }
import ./rules/stage { Point }

const canvas = ".stage canvas"

// At 20 frames a second the liquid still keeps time, and a test has a third as much to draw.
pub fn open_at(address: Str, browser: Str = "tab") -> BrowserTab {
  tab = open_blank_tab(browser: browser)
  tab.visit(address)
  tab.set_frame_rate(20)
  wait(200ms)
  tab
}

// The page just as a link opens, before any frame has passed.
pub fn open_fresh(code: Str, browser: Str = "tab") -> BrowserTab {
  tab = open_blank_tab(browser: browser)
  tab.set_frame_rate(10)
  tab.visit("/#{code}")
  tab
}

// The link of a straight face, with every magnet in its corner.
pub fn straight_link(caption: Str) -> Text { pose_links.of(Pose { scene: Scene {}, caption }) }

// The page with a straight face, and every magnet in its corner.
pub fn open_page() -> BrowserTab {
  tab = open_at("/")
  tab.click("Deadpan")
  wait(800ms)
  tab
}

// Sets a held pose flowing, by trying to lift the green magnet, which has to be far away already.
pub fn wake(tab: BrowserTab) { tab.press_in("Green magnet", "-") }

// The page on sticky skin, with each drop put where `place` says, given its groove's zone and seat.
pub fn open_posed(place: fn(Zone, Point) -> Point) -> BrowserTab {
  drops = grooves.seats.map(seat => place(head.zone_of(seat), seat))
  posed = Liquid.at(drops) else panic("there's a seat for each drop")
  pose = Pose { scene: Scene { liquid: posed, skin: :sticky }, caption: "" }
  tab = open_at("/#{pose.code()}")
  wake(tab)
  wait(400ms)
  tab
}

pub fn pixels_per_unit(tab: BrowserTab) -> F64 { tab.bounding_box(css(canvas)).width / 800.0 }

fn color_in(tab: BrowserTab, picture: Str, x: F64, y: F64) -> TestColor {
  scale = tab.bounding_box(picture).width / 800.0
  tab.color_at(picture, x * scale, y * scale)
}

pub fn color_at(tab: BrowserTab, x: F64, y: F64) -> TestColor { color_in(tab, css(canvas), x, y) }

// The album must have just one picture.
pub fn color_in_album_at(tab: BrowserTab, x: F64, y: F64) -> TestColor {
  color_in(tab, css(".album canvas"), x, y)
}

// This tries a few pixels, since any one of them may be a highlight.
pub fn is_liquid_at(tab: BrowserTab, x: F64, y: F64) -> Bool {
  [0.0, 3.0, -3.0].any(offset => color_at(tab, x + offset, y + offset).r < 40)
}

pub fn is_eye_white_at(tab: BrowserTab, x: F64, y: F64) -> Bool { color_at(tab, x, y).b > 230 }

// The middle of a magnet's handle, to the nearest ten units.
pub fn place_of(tab: BrowserTab, magnet: Str) -> (Int, Int) {
  (stage, handle) = (tab.bounding_box(css(canvas)), tab.bounding_box(magnet))
  x = (handle.x + handle.width / 2.0 - stage.x) * 80.0 / stage.width
  y = (handle.y + handle.height / 2.0 - stage.y) * 80.0 / stage.width
  (10 * x.round().to_int_clamped(), 10 * y.round().to_int_clamped())
}

pub fn is_in_view(tab: BrowserTab, target: Str) -> Bool {
  box = tab.bounding_box(target)
  box.y >= 0.0 and box.y + box.height <= 800.0
}

pub fn move_pointer(tab: BrowserTab, x: F64, y: F64) {
  scale = pixels_per_unit(tab)
  tab.point_at(css(".stage"), x * scale, y * scale)
}

pub fn drag(tab: BrowserTab, magnet: Str, x: F64, y: F64) {
  tab.hover(magnet)
  tab.pointer_down()
  move_pointer(tab, x, y)
  tab.pointer_up()
}

pub fn mood(tab: BrowserTab) -> Text { tab.texts(css("figcaption strong")).join("") }

// Two moments are the same if this is.
pub fn copied_code(tab: BrowserTab, button: Str = "Copy link") -> Text {
  tab.click(button)
  code_in_clipboard(tab)
}

pub fn code_in_clipboard(tab: BrowserTab) -> Text {
  (tab.copied() else panic("nothing was copied")).cut('#').1 else panic("the link has no code")
}

pub fn counts(tab: BrowserTab) -> List<Text> { tab.texts(css(".census dt + dd")) }

// Each brow's height and slant, or "missing".
pub fn brows(tab: BrowserTab) -> List<Text> { tab.texts(css(".census .hint")) }

pub fn total(tab: BrowserTab) -> Text { tab.texts(css(".census h2")).join("") }

pub fn gaps(tab: BrowserTab) -> List<Text> { tab.texts(css(".distances small")) }

pub fn words(tab: BrowserTab) -> Text { tab.texts(css("figcaption q")).join("") }

// This goes by the note that stands in for the words. test/hidden_caption.mjs looks at the pixels.
pub fn hides_caption(tab: BrowserTab) -> Bool { tab.is_visible("Hidden while the skit plays") }

pub fn line_under(tab: BrowserTab) -> Text { tab.texts(css("figcaption small")).join("") }

pub fn timer(tab: BrowserTab) -> Text { tab.texts(css("[role=timer]")).join("") }

pub const slider = "Moment in the skit"

pub const posed_line = "Pose held. Touch a magnet to wake it."
pub const recording_line = "Recording a skit."
pub const playing_line = "Skit playing. Touch a magnet to take over."
pub const held_line = "Skit held. Touch a magnet to wake it."

// The page with a skit in which he loses both brows and gets them back. That takes 8 s, after the
// `dead_air`.
pub fn open_with_skit(dead_air: Duration = 0s) -> BrowserTab {
  tab = open_page()
  tab.click("Record")
  wait(dead_air)
  tab.click("Bereft")
  wait(4s)
  tab.click("Deadpan")
  wait(4s)
  tab.click("Stop")
  tab
}

pub fn cut_at(tab: BrowserTab, seconds: Str, button: Str) {
  tab.type(slider, seconds)
  tab.click(button)
}

// The page with a 1 s skit, in which a brow goes up.
pub fn open_with_short_skit() -> BrowserTab {
  tab = open_page()
  tab.click("Record")
  drag(tab, "Red magnet", 220, 110)
  wait(1s)
  tab.click("Stop")
  tab
}

pub fn save_as(tab: BrowserTab, caption: Str) {
  tab.type("Caption", caption)
  tab.click("Save pose")
}

pub fn captions(tab: BrowserTab) -> List<Text> { tab.texts(css(".album small")) }

pub fn lengths(tab: BrowserTab) -> List<Text> { tab.texts(css(".album .length")) }

pub fn blank_pictures(tab: BrowserTab) -> Int { tab.count(css(".album .undeveloped")) }

pub const unsaved_warning =
  "This browser hasn't saved the latest changes here. They'll go when the page does."

// A page whose pose is held, so that two saves differ only in their captions.
pub fn open_held() -> BrowserTab { open_at("/#{sample_pose}") }

pub fn stored_entries(tab: BrowserTab) -> List<Text> {
  json.try_decode<Kept>(tab.stored(:local, "poses") else "\{}")?.entries
    else panic("it's unreadable")
}

// Stores an album as another tab would, whether or not this one hears of it.
pub fn store_entries(tab: BrowserTab, entries: List<Text>, is_heard: Bool = true) {
  tab.store(:local, "poses", json.encode(Kept { entries }), is_heard: is_heard)
}
