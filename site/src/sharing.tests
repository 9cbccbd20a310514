import test_tabs { css, wait }
import ./helpers { drag, is_liquid_at, mood, open_at, open_page, place_of }

with test_tabs

test "a friend who opens the link sees the same face" {
  set_time_limit(120s)
  tab = open_page()
  drag(tab, "Red magnet", 220, 110)
  wait(1s)
  tab.type("Caption", "You did what?")
  tab.click("Copy link")
  link = tab.copied() else ""

  friend = open_at("/#{link.cut('#').1 else ""}", browser: "friend")
  expect mood(friend) == "Skeptical" and friend.texts(css("q")) == ["You did what?"]
  expect place_of(friend, "Red magnet") == (220, 110) and is_liquid_at(friend, 276, 225)
}

test "a broken link says so, and loses no liquid" {
  tab = open_at("/#AQAg")
  expect tab.is_visible("That link's pose couldn't be read.")
  expect tab.is_visible("600 drops in 3 pools")
}

test "the photo is a PNG that's named for the mood" {
  tab = open_page()
  tab.click("Photo")
  wait(500ms)
  expect tab.downloads().map(file => file.name) == ["gerald-deadpan.png"]
  png = tab.downloads()[0].body
  expect png.be32(16) == 1280 and png.be32(20) == 1410
}
