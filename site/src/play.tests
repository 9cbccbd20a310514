import test_tabs { BrowserTab, css, wait }
import ./helpers {
  brows, copied_code, counts, drag, gaps, is_eye_white_at, line_under, mood, move_pointer, open_at,
  open_page, posed_line, straight_link,
}
import ./rules/fixtures { fall, unsteady }
import ./rules/pose_links

with test_tabs

test "a pose that's saved in mid-flight comes back as it was, and waits for a touch" {
  set_time_limit(5m)
  tab = open_page()
  tab.click("Bereft")
  wait(4s)
  tab.click("Deadpan")
  wait(100ms)
  tab.click("Save pose")
  wait(8s)
  expect mood(tab) == "Deadpan" and line_under(tab) == ""

  tab.click("Restore Bereft: I was using those.")
  for _ in 0..6 {
    wait(5s)
    expect mood(tab) == "Bereft" and counts(tab)[3] == "360" and line_under(tab) == posed_line
    expect is_eye_white_at(tab, 320, 364) and is_eye_white_at(tab, 480, 364)
  }

  tab.type("Caption", "Well?")
  tab.click("Photo")
  wait(2s)
  expect mood(tab) == "Bereft" and tab.downloads().map(file => file.name) == ["gerald-bereft.png"]

  tab.press_in("Yellow magnet", "right")
  wait(1s)
  expect counts(tab)[3] != "360" and line_under(tab) == ""
}

test "a link that's copied in mid-flight opens on that face, which stays" {
  set_time_limit(120s)
  tab = open_page()
  drag(tab, "Red magnet", 220, 110)
  wait(2s)
  tab.tap("Red magnet")
  code = copied_code(tab)
  tab.close()

  friend = open_at("/#{code}", browser: "friend")
  expect mood(friend) == "Skeptical"
  for _ in 0..2 {
    wait(5s)
    expect mood(friend) == "Skeptical"
    friend.click("Save pose")
  }

  expect friend.count(css(".album li")) == 1
}

// Every drop and magnet that's on the page, as a link has them.
fn scene_on(tab: BrowserTab) -> Scene {
  (pose_links.read(copied_code(tab)) else panic("the link is unreadable")).scene
}

type Bystander =
  | captioning
  | saving
  | photographing
  | deleting
  | hovering
  | tabbing
  | releasing_over_a_magnet
  | following_a_broken_link
  | resizing

fn stand_by(tab: BrowserTab, action: Bystander) {
  match action {
    :captioning => tab.type("Caption", "Other")
    :saving => tab.click("Save pose")
    :photographing => tab.click("Photo")
    :deleting => tab.press_in(css(".album li:first-child .delete"), "enter")
    :hovering => tab.hover("Green magnet")
    :tabbing => tab.press_in("Green magnet", "tab")
    :releasing_over_a_magnet => {
      move_pointer(tab, 400, 400)
      tab.pointer_down()
      tab.hover("Green magnet")
      tab.pointer_up()
    }
    :following_a_broken_link => tab.visit("/#AQAg")
    :resizing => tab.resize(1000, 700)
  }
}

test "however a pose arrives, nothing in it moves while the player leaves it alone" {
  set_time_limit(5m)
  saved = Pose { scene: unsteady(each(:slick, :sticky)), caption: "Up" }
  tab = open_at("/#{saved.code()}")
  if each(false, true) {
    // This one comes from the album, in the middle of a trick.
    tab.click("Save pose")
    tab.click("Bereft")
    wait(300ms)
    tab.click(css(".album .plain"))
  }

  for action in Bystander.all {
    stand_by(tab, action)
    wait(150ms)
    expect scene_on(tab) == saved.scene and line_under(tab) == posed_line
  }
}

type Touch = pointer | finger | wheel | arrow | plus | enter | distance | switch | trick

fn touch(tab: BrowserTab, how: Touch) {
  match how {
    :pointer => {
      tab.hover("Green magnet")
      tab.pointer_down()
    }
    :finger => tab.tap("Green magnet")
    :wheel => tab.scroll_by("Green magnet", 0.0, 1.0)
    :arrow => tab.press_in("Green magnet", "left")
    :plus => tab.press_in("Green magnet", "=")
    :enter => tab.press_in("Green magnet", "enter")
    :distance => tab.type("Green distance", "99")
    :switch => tab.click("Liquid stays where you drop it")
    :trick => tab.click("Deadpan")
  }
}

test "each kind of touch wakes a pose, which flows on from where it stood" {
  set_time_limit(5m)

  // The skin is slick after every touch, since the switch turns it so.
  how = each(Touch.all)
  saved = Pose { scene: unsteady(if how == :switch { :sticky } else { :slick }), caption: "" }
  tab = open_at("/#{saved.code()}")
  wait(500ms)
  expect brows(tab)[1] == "+20 mm, 0°"

  // The right brow has started to fall, and hasn't made up for the time that it was held.
  touch(tab, how)
  wait(150ms)
  expect brows(tab)[1].cut(' ').0.to_int() is some(10..=19)
  expect line_under(tab) == ""
}

test "a shortcut on a magnet doesn't wake a pose, and a key that's held down lowers it only once" {
  link = straight_link("")
  tab = open_at("/#{link}")
  tab.press_in("Red magnet", "ctrl+right")
  wait(200ms)
  expect copied_code(tab) == link and line_under(tab) == posed_line

  tab.focus("Red magnet")
  tab.key_down("space")
  tab.key_repeat("space")
  tab.key_up("space")
  expect line_under(tab) == "" and gaps(tab) == ["20 mm", "100 mm", "100 mm", "100 mm"]
}

test "each kind of touch takes over from a skit, playing or paused, and leaves it as it was" {
  set_time_limit(5m)
  code = fall(:sticky)
  tab = open_at("/#{code}")
  is_paused = each(false, true)
  for how in Touch.all {
    if tab.is_enabled("Play") { tab.click("Play") }
    wait(100ms)
    if is_paused { tab.click("Pause") }
    expect line_under(tab).starts_with("Skit")
    touch(tab, how)
    expect line_under(tab) == ""
    if how == :pointer { tab.pointer_up() }
  }

  expect copied_code(tab, button: "Copy skit link") == code
}
