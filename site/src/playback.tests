import test_tabs { wait }
import ./helpers {
  copied_code, gaps, held_line, line_under, mood, open_at, open_fresh, open_page, playing_line,
  slider, timer, wake,
}
import ./rules/fixtures { fall, idle_code }
import ./rules/pose_links
import ./rules/poses { Pose }

with test_tabs

type Haste = waiting | copying | playing | touching

test "a moment that's asked for before it's been worked out is found, and the page goes on" {
  set_time_limit(5m)
  tab = open_page()
  tab.visit("/#{idle_code("")}")
  tab.type(slider, "3")
  expect line_under(tab) == "Finding that moment…" and timer(tab) == "3.0 / 4 s"
  expect tab.is_disabled("Start here") and tab.is_disabled("End here")
  match each(Haste.all) {
    :waiting => {
      wait(200ms)
      expect line_under(tab) == held_line and timer(tab) == "3.0 / 4 s"
      expect tab.is_enabled("Start here") and tab.is_enabled("End here")
    }
    :copying => {
      hasty = copied_code(tab)
      wait(200ms)
      tab.type(slider, "3")
      expect copied_code(tab) == hasty
    }
    :playing => {
      tab.click("Play")
      wait(550ms)
      expect line_under(tab) == playing_line and timer(tab) == "3.5 / 4 s"
    }
    :touching => {
      tab.type("Red distance", "50")
      wait(200ms)
      expect line_under(tab) == "" and gaps(tab)[0] == "50 mm"
    }
  }
}

// The skit of a `fall` without its first 14 ticks, and the codes of the moments that are left.
fn late_fall() -> (Text, List<Text>) {
  var sent = CaptionedSkit.from_code(fall(:slick)) else panic("it's unreadable")
  var played = Reel(sent.skit), moments = List<Text>()
  while not played.is_at_end() {
    played.advance()
    if played.tick >= 14 {
      moments.push(pose_links.of(Pose { scene: played.scene, caption: "" }))
    }
  }

  sent.skit.cut(:start_here, 14)
  (sent.code(), moments)
}

test "a cut skit opens on its new first moment for a second, and what was cut off never shows" {
  set_time_limit(120s)
  (code, moments) = late_fall()
  tab = open_page()
  tab.visit("/#{code}")

  // All that was cut off has the red magnet down, and he's still as he was.
  expect line_under(tab) == "Finding that moment…" and timer(tab) == "0.0 / 0.8 s"
  expect tab.value("Red distance") == "100" and mood(tab) == "Deadpan"
  wait(950ms)
  expect tab.value("Red distance") == "20" and copied_code(tab) == moments[0]
  wait(1s)
  expect timer(tab) == "0.8 / 0.8 s" and copied_code(tab) == moments.last()

  tab.type(slider, "0.3")
  expect copied_code(tab) == moments[18]
  wake(tab)
  expect timer(tab) == "0.0 / 0.8 s"
  tab.click("Play")
  expect copied_code(tab) == moments[0] and copied_code(tab, button: "Copy skit link") == code
}

test "a cut skit can be copied, paused or taken over before its first moment has been found" {
  set_time_limit(120s)
  (code, moments) = late_fall()
  tab = open_page()
  tab.visit("/#{code}")
  button = each("Copy link", "Pause", "Deadpan")
  tab.click(button)
  wait(200ms)
  if button == "Deadpan" {
    expect line_under(tab) == "" and tab.value("Red distance") == "100"
    tab.click("Play")
  }

  expect copied_code(tab) == moments[0] and tab.is_enabled("Play") == (button == "Pause")
}

test "Pause and then Play don't wait out the rest of a skit's opening second" {
  tab = open_fresh(idle_code(""))
  wait(300ms)
  expect timer(tab) == "0.0 / 4 s" and line_under(tab) == playing_line
  tab.click("Pause")
  tab.click("Play")
  wait(500ms)
  expect timer(tab) == "0.5 / 4 s"
}

test "no order of presses breaks a page that has a skit" {
  set_time_limit(5m)
  open_at("/#{if each(false, true) { late_fall().0 } else { fall(:slick) }}").run_random_steps(60)
}
