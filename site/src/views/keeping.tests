import random
import test_tabs { BrowserTab, css, wait }
import ../helpers {
  copied_code, held_line, hides_caption, line_under, open_at, open_fresh, open_with_skit,
  playing_line, timer, words,
}
import ../rules/fixtures { idle_code }
import ../rules/skit_codes { CaptionedSkit }

with test_tabs

test "the Caption box hides its words while a skit plays, unless it has the focus" {
  set_time_limit(5m)
  tab = open_with_skit(dead_air: 2s)
  tab.type("Caption", "Mine.")
  tab.click("Play")
  wait(1s)
  tab.click("Save pose")
  expect hides_caption(tab) and tab.is_visible("Restore Deadpan: Mine.")

  wait(1s)
  tab.click("Caption")
  expect tab.value("Caption") == "Mine." and not hides_caption(tab)
  tab.press("!")
  wait(500ms)
  expect tab.value("Caption") == "Mine.!" and line_under(tab) == playing_line
  expect timer(tab) == "2.5 / 10 s"
  tab.press("tab")
  expect hides_caption(tab)

  // Tab selects the words, as in any box.
  tab.press("shift+tab")
  tab.press("o")
  tab.press("tab")
  tab.click(each("Pause", "Red magnet"))
  expect tab.value("Caption") == "o" and words(tab) == "o" and not hides_caption(tab)
}

test "a skit with no caption hides nothing, and plays on when the address loses its code" {
  tab = open_fresh(idle_code(""))
  wait(1500ms)
  expect line_under(tab) == playing_line and not hides_caption(tab)
  tab.visit("/#")
  wait(500ms)
  expect tab.count(css(".toast")) == 0
  expect line_under(tab) == playing_line and timer(tab) == "1.0 / 4 s"
}

// The page with a paused skit of 4 s, whose caption "mine" has had " too" typed after it.
fn open_with_edit() -> BrowserTab {
  tab = open_at("/#{idle_code("mine")}")
  tab.set_frame_rate(10)
  tab.click("Pause")
  tab.press_in("Caption", "end")
  for key in ["space", "t", "o", "o"] { tab.press(key) }

  tab
}

test "Ctrl+Z while a skit plays takes back only the last edit, which Redo brings back" {
  set_time_limit(120s)
  tab = open_with_edit()
  tab.click("Play")
  wait(500ms)
  tab.press("ctrl+z")
  wait(4s)
  expect line_under(tab) == held_line and words(tab) == "mine" and tab.value("Caption") == "mine"
  tab.press("ctrl+shift+z")
  expect words(tab) == "mine too" and tab.value("Caption") == "mine too"
}

type Edit =
  | typing
  | erasing
  | pasting
  | undoing
  | redoing
  | clicking
  | tabbing_in
  | leaving
  | switching_tabs

fn make(tab: BrowserTab, step: Edit) {
  match step {
    :typing => tab.press_in("Caption", "x")
    :erasing => tab.press_in("Caption", "backspace")
    :pasting => tab.paste("Caption", "!?")
    :undoing => tab.press("ctrl+z")
    :redoing => tab.press("ctrl+shift+z")
    :clicking => tab.click("Caption")
    :tabbing_in => tab.press_in("Save pose", "shift+tab")
    :leaving => tab.focus("Photo")
    :switching_tabs => {
      tab.hide()
      tab.show()
    }
  }
}

// The caption after each run of edits, as a skit's link has it.
fn captions_after(runs: [List<Edit>], is_playing: Bool) -> List<Text> {
  tab = open_with_edit()
  if is_playing { tab.click("Play") } else { tab.focus("Play") }
  var captions = List<Text>()
  for run in runs {
    for step in run { make(tab, step) }

    code = copied_code(tab, button: "Copy skit link")
    captions.push((CaptionedSkit.from_code(code) else panic("it's unreadable")).caption)
  }

  expect line_under(tab) == if is_playing { playing_line } else { held_line }
  tab.close()
  captions
}

test "any edits do the same to the caption while a skit plays as while it's paused" {
  set_time_limit(5m)
  var dice = random.new(each(1, 2, 3))
  runs = List.filled_by(12, _ => List.filled_by(3, _ => Edit.all[dice.below(Edit.all.size)]))
  expect captions_after(runs, true) == captions_after(runs, false)
}
