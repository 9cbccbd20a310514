import test_tabs { BrowserTab, wait }
import ../helpers { held_line, line_under, open_at, words }
import ../rules/skit_codes { Captioned }
import ../rules/skits { idle_for }

with test_tabs

// The page with a paused skit of 4 s, whose caption "mine" has had " too" typed after it.
fn open_with_edit() -> BrowserTab {
  tab = open_at("/#{Captioned { skit: idle_for(240), caption: "mine" }.code()}")
  tab.set_frame_rate(10)
  tab.click("Pause")
  tab.press_in("Caption", "end")
  for key in ["space", "t", "o", "o"] { tab.press(key) }

  tab
}

test "Ctrl+Z while a skit plays takes back only the last edit, which Redo brings back" {
  set_time_limit(120s)
  tab = open_with_edit()
  tab.click("Play")
  wait(500ms)
  tab.press("ctrl+z")
  wait(4s)
  expect line_under(tab) == held_line and words(tab) == "mine" and tab.value("Caption") == "mine"
  tab.press("ctrl+shift+z")
  expect words(tab) == "mine too" and tab.value("Caption") == "mine too"
}
