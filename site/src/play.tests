import test_tabs { BrowserTab, css, wait }
import ./helpers { drag, is_eye_white_at, mood, open_at, open_page }

with test_tabs

fn copied_code(tab: BrowserTab) -> Text {
  tab.click("Copy link")
  (tab.copied() else panic("nothing was copied")).cut('#').1 else panic("the link has no code")
}

fn astray(tab: BrowserTab) -> Text { tab.texts(css(".census dt + dd"))[3] }

test "a pose that's saved in mid-flight comes back as it was, and waits for a touch" {
  set_time_limit(5m)
  tab = open_page()
  tab.click("Bereft")
  wait(4s)
  tab.click("Deadpan")
  wait(100ms)
  tab.click("Save pose")
  wait(8s)
  expect mood(tab) == "Deadpan"

  tab.click("Restore Bereft: I was using those.")
  for _ in 0..6 {
    wait(5s)
    expect mood(tab) == "Bereft" and astray(tab) == "360"
    expect is_eye_white_at(tab, 320, 364) and is_eye_white_at(tab, 480, 364)
  }

  tab.type("Caption", "Well?")
  tab.click("Photo")
  wait(2s)
  expect mood(tab) == "Bereft" and tab.downloads().map(file => file.name) == ["gerald-bereft.png"]

  tab.press_in("Yellow magnet", "right")
  wait(1s)
  expect astray(tab) != "360"
}

test "a link that's copied in mid-flight opens on that face, which stays" {
  set_time_limit(120s)
  tab = open_page()
  drag(tab, "Red magnet", 220, 110)
  wait(2s)
  tab.tap("Red magnet")
  code = copied_code(tab)
  tab.close()

  friend = open_at("/#{code}", browser: "friend")
  expect mood(friend) == "Skeptical"
  for _ in 0..2 {
    wait(5s)
    expect mood(friend) == "Skeptical"
    friend.click("Save pose")
  }

  expect friend.count(css(".album li")) == 1
}
