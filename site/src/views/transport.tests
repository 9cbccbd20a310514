import test_tabs { BrowserTab, css, wait }
import ../helpers {
  copied_code, counts, cut_at, gaps, held_line, is_liquid_at, line_under, mood, open_at, open_fresh,
  open_page, open_with_short_skit, open_with_skit, place_of, playing_line, posed_line,
  recording_line, slider, straight_link, timer, words,
}
import ../rules/fixtures { in_flight }
import ../rules/pose_links
import ../rules/poses { Pose }

with test_tabs

const switch = "Liquid stays where you drop it"

test "a skit is held at its end, and plays back after the page has gone to rest" {
  set_time_limit(5m)
  tab = open_with_skit()
  last = copied_code(tab)
  expect timer(tab) == "8.0 / 8 s" and line_under(tab) == held_line
  expect mood(tab) == "Deadpan" and counts(tab) == ["180", "180", "240", "0"]
  wait(30s)
  expect copied_code(tab) == last

  tab.click("Play")
  wait(3500ms)
  expect mood(tab) == "Bereft" and counts(tab)[3] == "360" and is_liquid_at(tab, 100, 215)
  expect gaps(tab) == ["18 mm", "18 mm", "100 mm", "100 mm"]
  wait(4400ms)
  expect line_under(tab) == playing_line
  wait(200ms)
  expect line_under(tab) == held_line and copied_code(tab) == last
}

test "a key takes over from a skit, which then plays from the start as it was" {
  set_time_limit(5m)
  tab = open_with_skit()
  last = copied_code(tab)
  tab.click("Play")
  wait(3500ms)
  tab.press_in("Yellow magnet", "right")
  wait(5s)
  expect mood(tab) == "Bereft" and line_under(tab) == ""
  expect gaps(tab) == ["18 mm", "18 mm", "20 mm", "100 mm"]

  tab.click("Play")
  expect mood(tab) == "Deadpan"
  for _ in 0..8 {
    expect place_of(tab, "Yellow magnet") == (70, 720) and line_under(tab) == playing_line
    wait(1s)
  }

  expect copied_code(tab) == last
}

test "a recording takes in a trick that's under way, the switch and taps" {
  set_time_limit(5m)
  tab = open_page()
  tab.click("Bereft")
  wait(1500ms)
  before = (counts(tab), gaps(tab), place_of(tab, "Red magnet"))
  tab.click("Record")
  expect (counts(tab), gaps(tab), place_of(tab, "Red magnet")) == before
  wait(3s)
  tab.click(switch)
  tab.tap("Red magnet")
  tab.tap("Blue magnet")
  wait(2s)
  tab.click("Stop")
  last = copied_code(tab)

  tab.click("Play")
  expect (counts(tab), gaps(tab), place_of(tab, "Red magnet")) == before
  wait(2950ms)
  expect place_of(tab, "Red magnet") == (40, 110) and not tab.is_checked(switch)
  wait(100ms)
  expect tab.is_checked(switch)
  wait(2s)
  expect copied_code(tab) == last and mood(tab) == "Bereft" and counts(tab)[3] == "360"
  expect gaps(tab) == ["100 mm", "100 mm", "100 mm", "100 mm"]
}

test "Pause holds the moment and shows the caption, and Play goes on from there" {
  set_time_limit(120s)
  tab = open_with_short_skit()
  tab.click("Play")
  tab.type("Caption", "Hm.")
  wait(600ms)
  expect words(tab) == "Go on."
  moment = copied_code(tab)
  tab.click("Pause")
  wait(1s)
  expect words(tab) == "Hm." and copied_code(tab) == moment and line_under(tab) == held_line

  tab.click("Play")
  wait(350ms)
  expect words(tab) == "Go on."
  wait(50ms)
  expect words(tab) == "Hm." and line_under(tab) == held_line
}

test "a skit keeps time, and has the same moments, at any frame rate" {
  set_time_limit(120s)
  tab = open_with_short_skit()
  var seen = List<(Text, Text)>()
  for rate in [20, 4, 10, 100] {
    tab.set_frame_rate(rate)
    wait(500ms)
    tab.click("Play")
    wait(500ms)
    middle = copied_code(tab)
    wait(500ms)
    seen.push((middle, copied_code(tab)))
    expect line_under(tab) == held_line and seen.last() == seen.first()
  }

  expect seen[0].0 != seen[0].1
}

test "the seconds count down, and a hidden tab's don't count, in recording or in playing" {
  set_time_limit(120s)
  tab = open_page()
  tab.click("Record")
  expect timer(tab) == "15 s left" and line_under(tab) == recording_line
  wait(1s)
  tab.hide()
  wait(20s)
  tab.show()
  wait(950ms)
  expect timer(tab) == "14 s left"
  wait(50ms)
  expect timer(tab) == "13 s left"
  tab.click("Stop")
  expect timer(tab) == "2.0 / 2 s"

  tab.click("Play")
  tab.hide()
  wait(20s)
  tab.show()
  wait(1900ms)
  expect line_under(tab) == playing_line
}

test "a recording runs its 15 seconds on a page that had gone to rest, with nothing touched" {
  set_time_limit(5m)
  tab = open_page()
  wait(30s)
  tab.click("Record")
  wait(14900ms)
  expect timer(tab) == "1 s left"
  wait(200ms)
  expect timer(tab) == "15.0 / 15 s" and line_under(tab) == held_line
}

test "Record wakes a held pose, and restoring one drops the recording but not the skit" {
  set_time_limit(120s)
  code = pose_links.of(Pose { scene: in_flight(), caption: "" })
  tab = open_at("/#{code}")
  tab.click("Save pose")
  tab.click("Record")
  expect copied_code(tab) == code
  wait(500ms)
  tab.click("Stop")
  last = copied_code(tab)
  expect last != code

  for interrupted in ["Record", "Play"] {
    tab.click(interrupted)
    wait(200ms)
    tab.click(css(".album .plain"))
    wait(200ms)
    expect copied_code(tab) == code and tab.is_disabled("Stop") and tab.is_disabled("Pause")
    expect line_under(tab) == posed_line
  }

  tab.click("Play")
  wait(500ms)
  expect copied_code(tab) == last
}

test "Stop keeps a move that no frame has shown yet, and ends a trick" {
  set_time_limit(120s)
  tab = open_page()
  tab.click("Record")
  tab.type("Green distance", "40")
  tab.click("Bereft")
  tab.click("Stop")
  expect gaps(tab)[3] == "40 mm"
  tab.press_in("Red magnet", "-")
  wait(1s)
  expect gaps(tab) == ["100 mm", "100 mm", "100 mm", "40 mm"]
}

test "the slider comes back to the same moment, and stills don't interrupt the skit" {
  set_time_limit(5m)
  tab = open_with_skit()
  last = copied_code(tab)
  expect tab.value(slider) == "8"
  tab.type(slider, "2")
  tab.click("Save pose")
  tab.press_in(slider, "end")
  expect copied_code(tab) == last
  tab.press_in(slider, "home")
  for seconds in ["6", "2"] { tab.type(slider, seconds) }

  wait(500ms)
  tab.click("Save pose")
  expect tab.count(css(".album li")) == 1 and timer(tab) == "2.0 / 8 s"

  tab.click("Play")
  wait(1500ms)
  tab.click("Photo")
  wait(4400ms)
  expect tab.downloads().map(file => file.name) == ["gerald-bereft.png"]
  expect line_under(tab) == playing_line and tab.value(slider) == "7.9"
  wait(100ms)
  expect copied_code(tab) == last
}

test "the keys step through the very moments that were performed, which stills didn't interrupt" {
  set_time_limit(120s)
  tab = open_page()
  tab.click("Record")
  var seen = List<Text>()
  for tenth in 0..6 {
    // No frame has taken in this move yet, so it isn't part of the moment.
    tab.press_in("Red magnet", "down")
    seen.push(copied_code(tab))
    tab.type("Caption", "")
    if tenth == 2 { tab.click("Save pose") }
    if tenth == 3 { tab.click("Photo") }
    wait(100ms)
  }

  expect tab.is_disabled(slider)
  tab.click("Stop")
  for moment in reverse seen {
    tab.press_in(slider, "left")
    expect copied_code(tab) == moment
  }
}

test "the slider holds a skit that's playing or taken over, even where it already stands" {
  set_time_limit(120s)
  tab = open_with_short_skit()
  tab.click("Play")
  first = copied_code(tab)
  wait(200ms)
  tab.click(slider)
  wait(300ms)
  expect timer(tab) == "0.5 / 1 s" and line_under(tab) == held_line

  tab.click("Bereft")
  wait(300ms)
  if each(false, true) {
    tab.press_in(slider, "home")
  } else {
    tab.point_at(slider, 6.0, tab.bounding_box(slider).height / 2.0)
    tab.pointer_down()
    tab.pointer_up()
  }

  wait(300ms)
  expect copied_code(tab) == first and line_under(tab) == held_line
}

const buttons: List<Text> = ["Record", "Stop", "Play", "Pause"]

test "only the buttons that apply are enabled, and the focus goes to the next one" {
  set_time_limit(120s)
  tab = open_page()
  expect buttons.filter(it => tab.is_enabled(it)) == ["Record"]
  tab.focus("Record")
  steps: List<(Text, List<Text>)> = [
    ("Stop", ["Stop"]),
    ("Play", ["Record", "Play"]),
    ("Pause", ["Record", "Pause"]),
    ("Play", ["Record", "Play"]),
  ]

  for (focused, enabled) in steps {
    tab.press("enter")
    wait(300ms)
    expect tab.is_focused(focused) and buttons.filter(it => tab.is_enabled(it)) == enabled
    if focused == "Stop" { wait(300ms) }
  }

  // Here the skit ends by itself.
  tab.press("enter")
  wait(1s)
  expect tab.is_focused("Play")
}

test "Start here makes the held moment the first, and the rest plays just as it did" {
  set_time_limit(5m)
  tab = open_with_skit(dead_air: 2s)
  last = copied_code(tab)
  tab.type(slider, "2")
  first = copied_code(tab)
  tab.click("Start here")
  wait(500ms)
  expect timer(tab) == "0.0 / 8 s" and line_under(tab) == held_line and copied_code(tab) == first
  expect mood(tab) == "Deadpan" and gaps(tab) == ["100 mm", "100 mm", "100 mm", "100 mm"]

  tab.click("Play")
  wait(3500ms)
  expect timer(tab) == "3.5 / 8 s" and mood(tab) == "Bereft" and counts(tab)[3] == "360"
  expect gaps(tab) == ["18 mm", "18 mm", "100 mm", "100 mm"]
  wait(4400ms)
  expect line_under(tab) == playing_line
  wait(100ms)
  expect timer(tab) == "8.0 / 8 s" and line_under(tab) == held_line and copied_code(tab) == last
  expect mood(tab) == "Deadpan" and counts(tab) == ["180", "180", "240", "0"]

  tab.click("Play")
  expect copied_code(tab) == first
}

test "End here makes the held moment the last, and leaves the caption alone" {
  set_time_limit(5m)
  tab = open_with_skit(dead_air: 2s)
  tab.type("Caption", "Mine.")
  tab.type(slider, "6")
  last = copied_code(tab)
  tab.click("End here")
  expect timer(tab) == "6.0 / 6 s" and line_under(tab) == held_line and copied_code(tab) == last
  expect mood(tab) == "Bereft" and words(tab) == "Mine."

  tab.click("Play")
  expect timer(tab) == "0.0 / 6 s" and mood(tab) == "Deadpan"
  wait(5900ms)
  expect line_under(tab) == playing_line
  wait(100ms)
  expect line_under(tab) == held_line and copied_code(tab) == last
}

const cuts: List<Text> = ["Start here", "End here"]

fn enabled_cuts(tab: BrowserTab) -> List<Text> { cuts.filter(it => tab.is_enabled(it)) }

test "a skit is cut only at a held moment between its ends, and the focus then goes to Play" {
  set_time_limit(5m)
  tab = open_with_skit(dead_air: 2s)
  tab.click("Save pose")
  for seconds in ["0", "0.1", "9.9", "10"] {
    tab.type(slider, seconds)
    expect enabled_cuts(tab) == if seconds is "0" | "10" { [] } else { cuts }
  }

  for other in ["Record", "Play", "Red magnet", css(".album .plain")] {
    tab.type(slider, "5")
    expect enabled_cuts(tab) == cuts
    tab.click(other)
    wait(200ms)
    expect enabled_cuts(tab).is_empty()
    if other == "Record" { tab.click(css(".album .plain")) }
  }

  (seconds, button, key, time) =
    each(("0.1", "End here", "enter", "0.1 / 0.1 s"), ("9.9", "Start here", "space", "0.0 / 0.1 s"))

  tab.type(slider, seconds)
  tab.press_in(button, key)
  wait(100ms)
  expect timer(tab) == time and tab.is_focused("Play") and enabled_cuts(tab).is_empty()
}

test "there's nothing to cut before there's a skit" { expect enabled_cuts(open_page()).is_empty() }

test "a skit that's stopped before any frame counts as a tenth, and a friend gets just its pose" {
  set_time_limit(120s)
  link = straight_link("Hm.")
  tab = open_at("/#{link}")
  tab.click("Record")
  tab.click("Stop")
  expect timer(tab) == "0.1 / 0.1 s"
  expect (buttons + cuts).filter(it => tab.is_enabled(it)) == ["Record", "Play"]

  friend = open_fresh(copied_code(tab, button: "Copy skit link"), browser: "friend")
  wait(2s)
  expect line_under(friend) == held_line and words(friend) == "Hm." and copied_code(friend) == link
}

test "a moment that Pause holds between two tenths is the one that's cut at" {
  set_time_limit(120s)
  tab = open_with_short_skit()
  last = copied_code(tab)
  tab.click("Play")
  wait(950ms)
  tab.click("Pause")
  expect enabled_cuts(tab) == ["End here"]

  tab.press_in(slider, "home")
  tab.click("Play")
  wait(50ms)
  tab.click("Pause")
  first = copied_code(tab)
  expect enabled_cuts(tab) == ["Start here"]
  tab.click("Start here")
  for (key, moment) in [("end", last), ("home", first)] {
    tab.press_in(slider, key)
    expect copied_code(tab) == moment
  }
}

test "the controls are in view with the whole face, and nothing moves as they change" {
  set_time_limit(120s)
  tab = open_page()
  width = each(1280, 390)
  tab.type("Caption", "I have never been so insulted in my life, and I was there.")
  tab.resize(width, 800)
  tab.scroll_by(css(".stage"), 0.0, -2000.0)
  wait(100ms)
  parts =
    [css(".stage"), css(".timeline input")] + buttons.map(it => css("#{it.lower_ascii()}")) + cuts
  places = parts.map(part => tab.bounding_box(part))
  for box in places {
    expect box.x >= 0.0 and box.x + box.width <= F64(width)
    expect box.y >= 0.0 and box.y + box.height <= 800.0
  }

  for button in buttons {
    tab.click(button)
    wait(if button == "Record" { 500ms } else { 100ms })
    expect parts.map(part => tab.bounding_box(part)) == places
    expect not tab.overflows_horizontally(css("html"))
  }

  for button in cuts {
    cut_at(tab, "0.1", button)
    wait(100ms)
    expect tab.is_disabled(button) and parts.map(part => tab.bounding_box(part)) == places
  }
}
