import test_tabs { BrowserTab, css, wait }
import ../helpers {
  captions, color_in_album_at, copied_code, cut_at, drag, gaps, held_line, is_in_view, is_liquid_at,
  lengths, line_under, mood, open_page, open_posed, open_with_short_skit, open_with_skit, place_of,
  playing_line, posed_line, recording_line, save_as, timer, unsaved_warning, words,
}
import ../rules/fixtures { sample_pose }
import ../rules/pose_links
import ../rules/stage { point }

with test_tabs

test "a saved pose outlasts a reload, and comes back with its liquid, magnets and caption" {
  set_time_limit(120s)
  tab = open_page()
  expect tab.is_visible("Poses that you save are kept here.")
  drag(tab, "Red magnet", 220, 110)
  wait(1s)
  save_as(tab, "Really?")
  tab.reload()

  expect color_in_album_at(tab, 300, 305).r > 200
  expect color_in_album_at(tab, 500, 305).r < 60

  tab.click("Restore Skeptical: Really?")
  wait(1s)
  expect mood(tab) == "Skeptical" and words(tab) == "Really?"
  expect place_of(tab, "Red magnet") == (220, 110) and is_liquid_at(tab, 276, 225)
  expect gaps(tab) == ["20 mm", "100 mm", "100 mm", "100 mm"]
}

test "a restored pose leaves no trace of the liquid that it replaces" {
  set_time_limit(120s)
  save_as(open_page(), "Tidy")
  tab = open_posed((zone, seat) => if zone == :left_forehead { seat + point(0, 420) } else { seat })

  expect is_liquid_at(tab, 300, 722)
  tab.click("Restore Deadpan: Tidy")
  wait(100ms)
  expect is_liquid_at(tab, 300, 305) and not is_liquid_at(tab, 300, 722)
}

// His mood, and all that the census says.
fn figures(tab: BrowserTab) -> List<Text> {
  tab.texts(css("figcaption strong, .census :is(h2, dd)"))
}

test "a face that trembles between two moods is saved and restored as the page showed it" {
  set_time_limit(5m)
  tab = open_page()
  drag(tab, "Green magnet", 406, 705)
  tab.type("Green distance", "30")
  wait(5s)
  var shown = List<(Text, List<Text>)>()
  for number in 0..40 {
    shown.push(("Restore {mood(tab)}: {number}", figures(tab)))
    save_as(tab, "{number}")
    wait(200ms)
  }

  expect shown.any(it => it.1[0] == "Deadpan") and shown.any(it => it.1[0] == "Delighted")
  for (button, expected) in shown {
    tab.press_in(button, "enter")
    expect figures(tab) == expected
  }
}

test "a pose that's saved again moves to the front, and isn't kept twice" {
  tab = open_page()
  for caption in ["One", "Two", "One"] { save_as(tab, caption) }

  expect captions(tab) == ["One", "Two"]
}

test "Undo puts a deleted pose back in its place" {
  tab = open_page()
  for caption in ["One", "Two", " "] { save_as(tab, caption) }

  tab.press_in("Delete Deadpan: Two", "enter")
  expect captions(tab) == ["This is my excited face.", "One"]
  tab.click("Undo")
  expect captions(tab) == ["This is my excited face.", "Two", "One"]
}

test "a skit is kept once beside an older pose, and choosing either shows it on a phone" {
  set_time_limit(5m)
  tab = open_with_skit()
  tab.resize(390, 800)
  tab.store(:local, "poses", "\{\"codes\":[\"{sample_pose}\"]}")
  for _ in 0..2 { tab.click("Save skit") }

  tab.reload()
  expect captions(tab) == ["This is my excited face.", "Où sont-ils?"]
  expect lengths(tab) == ["Skit, 8 s"]

  skit = "Play skit of 8 s, Deadpan: This is my excited face."
  tab.hover(skit)
  expect not is_in_view(tab, css(".stage"))
  tab.click(skit)
  wait(950ms)
  expect is_in_view(tab, css(".stage")) and is_in_view(tab, css(".transport"))
  expect timer(tab) == "0.0 / 8 s"
  wait(3550ms)
  expect mood(tab) == "Bereft" and line_under(tab) == playing_line

  tab.click("Restore Bereft: Où sont-ils?")
  wait(1s)
  expect is_in_view(tab, css(".stage")) and line_under(tab) == posed_line
  expect pose_links.read(copied_code(tab))?.code() == sample_pose
  tab.click("Save pose")
  expect captions(tab) == ["Où sont-ils?", "This is my excited face."]
}

test "a skit is saved with its last face and the caption in the box, whatever is on the stage" {
  set_time_limit(120s)
  tab = open_with_short_skit()
  (skit, last) = (copied_code(tab, button: "Copy skit link"), copied_code(tab))
  tab.click("Deadpan")
  wait(1s)
  tab.click("Record")
  tab.type("Caption", "Well?")
  tab.click("Save skit")
  expect tab.is_visible("Skit saved.") and line_under(tab) == recording_line

  expect color_in_album_at(tab, 300, 305).r > 200

  tab.type("Caption", "")
  tab.click("Play skit of 1 s, Skeptical: Well?")
  expect tab.is_disabled("Stop") and words(tab) == "This is my excited face."

  // Its last face hasn't been worked out again yet, and it's still the same entry.
  tab.click("Save skit")
  wait(2100ms)
  expect captions(tab) == ["Well?"] and words(tab) == "Well?"
  tab.type("Caption", "")
  expect (copied_code(tab, button: "Copy skit link"), copied_code(tab)) == (skit, last)
}

test "a cut skit is saved beside the whole one, which stays as it was" {
  set_time_limit(5m)
  tab = open_with_skit(dead_air: 2s)
  tab.click("Save skit")
  cut_at(tab, "6", "End here")
  tab.click("Save skit")
  tab.reload()
  expect lengths(tab) == ["Skit, 6 s", "Skit, 10 s"]
  expect tab.is_visible("Play skit of 6 s, Bereft: I was using those.")

  tab.click("Play skit of 10 s, Deadpan: This is my excited face.")
  wait(10900ms)
  expect line_under(tab) == playing_line
  wait(200ms)
  expect line_under(tab) == held_line and timer(tab) == "10.0 / 10 s"
}

test "a skit from the album can be cut, and cut again, and the album changes only on saving" {
  set_time_limit(120s)
  tab = open_with_short_skit()
  last = copied_code(tab)
  for length in ["1", "0.7"] {
    tab.click("Save skit")
    stored = tab.stored(:local, "poses")
    tab.click("Play skit of {length} s, Skeptical: Go on.")
    wait(200ms)
    cut_at(tab, "0.3", "Start here")
    expect tab.stored(:local, "poses") == stored
  }

  tab.click("Save skit")
  tab.reload()
  expect lengths(tab) == ["Skit, 0.4 s", "Skit, 0.7 s", "Skit, 1 s"]
  tab.click("Play skit of 0.4 s, Skeptical: Go on.")
  wait(1600ms)
  expect timer(tab) == "0.4 / 0.4 s" and copied_code(tab) == last
}

test "a skit is deleted, brought back and refused as a pose is" {
  set_time_limit(120s)
  tab = open_with_short_skit()
  tab.type("Caption", "One")
  tab.click("Save skit")
  save_as(tab, "Two")
  tab.press_in("Delete skit of 1 s, Skeptical: One", "enter")
  expect captions(tab) == ["Two"] and tab.is_visible("Skit deleted.")
  tab.click("Undo")
  expect captions(tab) == ["Two", "One"]

  wait(3s)
  tab.set_storage_full(true)
  tab.click("Save skit")
  expect tab.is_visible("This browser wouldn't save the skit.") and tab.is_visible(unsaved_warning)
  expect not tab.is_visible("Skit saved.")
}

test "the face and its controls stay in view beside a long album" {
  set_time_limit(120s)
  tab = open_with_short_skit()
  tab.click("Save skit")
  for number in 0..24 { save_as(tab, "{number}") }

  tab.click(css(".album li:last-child .plain"))
  expect is_in_view(tab, css(".stage")) and is_in_view(tab, css(".transport"))
  tab.click("Pause")
  expect is_in_view(tab, css(".album li:last-child .plain"))
}
