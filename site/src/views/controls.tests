import test_tabs { css, wait }
import ../helpers {
  brows, counts, drag, gaps, is_eye_white_at, is_liquid_at, mood, open_page, open_posed, total,
}
import ../rules/grooves
import ../rules/stage { point }

with test_tabs

test "the slider, the wheel, the keys and a tap all set the distance" {
  tab = open_page()
  tab.type("Blue distance", "40")
  expect gaps(tab) == ["100 mm", "40 mm", "100 mm", "100 mm"]
  for _ in 0..4 { tab.scroll_by("Blue magnet", 0.0, 10.0) }

  expect tab.value("Blue distance") == "42"
  for key in ["=", "=", "-"] { tab.press_in("Blue magnet", key) }

  expect tab.value("Blue distance") == "37"
  tab.tap("Blue magnet")
  expect tab.value("Blue distance") == "100"
  tab.right_click("Blue magnet")
  tab.press_in("Blue magnet", "enter")
  expect tab.value("Blue distance") == "20"
}

test "the census follows a brow up the forehead and off the head" {
  set_time_limit(120s)
  tab = open_page()
  expect total(tab) == "600 drops in 3 pools"
  expect counts(tab) == ["180", "180", "240", "0"]
  expect brows(tab) == ["0 mm, 0°", "0 mm, 0°"]

  // On sticky skin the brow gathers right on the magnet's spot, 82 units above its groove.
  tab.click("Liquid stays where you drop it")
  drag(tab, "Red magnet", 220, 110)
  wait(2s)
  expect brows(tab)[0].starts_with("+27 mm")

  for x in [160.0, 100.0, 40.0] {
    drag(tab, "Red magnet", x, 70)
    wait(700ms)
  }

  expect counts(tab) == ["0", "180", "240", "180"]
  expect brows(tab) == ["missing", "0 mm, 0°"]
}

test "a brow that's mostly torn off is missing, for his mood, his eye and the census" {
  set_time_limit(120s)
  tab = open_page()
  drag(tab, "Red magnet", 84, 175)
  wait(5s)
  expect counts(tab)[0].to_int() is some(70..=82)
  expect brows(tab)[0] == "missing"
  expect mood(tab) == "Robbed" and is_eye_white_at(tab, 320, 364)
}

test "a pose with 90 drops on the left forehead has a brow there, and one with 89 doesn't" {
  kept = each(90, 89)
  cut = grooves.left_brow.map(seat => seat.x).sorted()[180 - kept]
  tab = open_posed((zone, seat) => {
    if zone == :left_forehead and seat.x < cut { seat - point(180.0, 0.0) } else { seat }
  })

  expect counts(tab) == ["{kept}", "180", "240", "{180 - kept}"]
  expect total(tab) == "600 drops in 4 pools"
  expect brows(tab)[0].ends_with("°") == (kept == 90)
  expect (brows(tab)[0] == "missing") == (kept == 89)
  expect (mood(tab) == "Robbed") == (kept == 89)
}

test "the census gives each brow its own height and slant" {
  // The right brow's end by the nose tips up by 11°, and loses one of those as the liquid settles.
  tab = open_posed((zone, seat) => match zone {
    :left_forehead => seat - point(0.0, 30.0)
    :right_forehead => seat + point(0.0, 15.0 + (seat.x - 504.0) * 0.2)
    else => seat
  })

  expect brows(tab) == ["+10 mm, 0°", "-5 mm, +10°"]
}

test "the page keeps working until liquid from a far corner has crept all the way home" {
  set_time_limit(120s)
  tab = open_posed((_, seat) => point(20.0, 640.0) + (seat - point(200.0, 260.0)) * 0.4)
  expect mood(tab) == "Bereft"
  tab.click("Liquid stays where you drop it")
  wait(7s)
  expect counts(tab) == ["180", "180", "240", "0"]
  expect mood(tab) == "Deadpan"
  expect brows(tab).all(it => it.starts_with("0 mm"))
}

test "liquid stays where it's dropped until the switch is turned off" {
  set_time_limit(120s)
  tab = open_page()
  tab.click("Liquid stays where you drop it")
  drag(tab, "Blue magnet", 580, 110)
  wait(1500ms)
  tab.click("Blue magnet")
  drag(tab, "Blue magnet", 750, 300)

  // This is long enough for the page to stop working on the liquid.
  wait(26s)
  expect mood(tab) == "Skeptical" and is_liquid_at(tab, 524, 215)
  tab.click("Liquid stays where you drop it")
  wait(2s)
  expect mood(tab) == "Deadpan" and not is_liquid_at(tab, 524, 215)
}

test "a trick leads the magnets, even on sticky skin, and its button lights when it has worked" {
  set_time_limit(120s)
  tab = open_page()
  tab.click("Liquid stays where you drop it")
  tab.click("Bereft")
  expect tab.texts(css("[aria-current=true]")) == ["Deadpan"]
  wait(3500ms)
  expect tab.texts(css("[aria-current=true]")) == ["Bereft"]
  expect is_liquid_at(tab, 100, 215) and is_liquid_at(tab, 700, 215)
  expect not tab.is_checked("Liquid stays where you drop it")
}

test "taking a magnet stops a trick" {
  tab = open_page()
  tab.click("Bereft")
  wait(300ms)
  tab.type("Red distance", "90")
  wait(2s)
  expect tab.value("Red distance") == "90" and mood(tab) == "Deadpan"
}
