import test_tabs { BrowserTab, TestColor, css, open_blank_tab, wait }
import ./helpers {
  blank_pictures, captions, color_in_album_at, copied_code, held_line, lengths, line_under, open_at,
  open_fresh, open_held, open_page, slider, store_entries, stored_entries, unsaved_warning,
}
import ./rules/fixtures { idle_code, sample_entry, sample_last_face, sample_skit }

with test_tabs

// The code of a 15 s skit with the caption "Gone.", in which he loses his brows after 10 s, and of
// its last moment.
fn late_loss() -> (Text, Text) {
  tab = open_page()
  tab.set_frame_rate(5)
  tab.click("Record")
  wait(10s)
  tab.click("Bereft")
  wait(5500ms)
  tab.type("Caption", "Gone.")
  codes = (copied_code(tab, button: "Copy skit link"), copied_code(tab))
  tab.close()
  codes
}

fn is_liquid_in_album_at(tab: BrowserTab, x: F64, y: F64) -> Bool {
  color_in_album_at(tab, x, y) is TestColor { r: 0..=59, a: 255, .. }
}

test "a friend's skit is kept though the tab is closed straight after Save skit" {
  set_time_limit(5m)
  (skit, last) = late_loss()
  friend = open_blank_tab(browser: "friend")
  friend.visit("/#{skit}")
  friend.click("Save skit")
  friend.hide()
  friend.close()

  tab = open_at("/", browser: "friend")
  expect captions(tab) == ["Gone."] and lengths(tab) == ["Skit, 15 s"]
  wait(1s)
  expect is_liquid_in_album_at(tab, 100, 215) and not is_liquid_in_album_at(tab, 300, 305)

  tab.set_frame_rate(5)
  tab.click("Play skit of 15 s, Bereft: Gone.")
  wait(16500ms)
  expect line_under(tab) == held_line and copied_code(tab) == last
}

test "a skit is stored at once and only once, and its last face joins it in its place" {
  set_time_limit(120s)
  tab = open_fresh(sample_skit)
  for _ in 0..2 { tab.click("Save skit") }

  expect stored_entries(tab) == [sample_skit] and tab.is_visible("Skit saved.")
  tab.click("Save pose")
  tab.focus(css(".album li:last-child .plain"))
  wait(200ms)
  expect stored_entries(tab)[1..] == [sample_entry]
  expect tab.is_focused(css(".album li:last-child .plain"))

  wait(4s)
  tab.click("Save skit")
  expect stored_entries(tab) is [first, _] and first == sample_entry

  // Here the album knows its last face, and the skit on the stage doesn't.
  tab.reload()
  tab.click("Save skit")
  expect stored_entries(tab) is [again, _] and again == sample_entry
}

test "a skit that's deleted before its face is found stays deleted, unless that's undone" {
  set_time_limit(120s)
  tab = open_fresh(sample_skit)
  tab.click("Save skit")
  expect blank_pictures(tab) == 1
  if each(false, true) {
    store_entries(tab, [], is_heard: false)
    wait(1s)
    expect stored_entries(tab).is_empty() and captions(tab).is_empty()
  } else {
    tab.press_in(css(".album .delete"), "enter")
    wait(1s)
    expect stored_entries(tab).is_empty() and captions(tab).is_empty()
    tab.click("Undo")
    wait(200ms)
    expect stored_entries(tab) == [sample_entry]
  }
}

test "a skit that's cut and saved just before a reload gets its face and his remark" {
  set_time_limit(120s)
  tab = open_fresh(sample_skit)
  tab.type("Caption", "")
  tab.type(slider, "0.5")
  wait(10ms)
  tab.click("Start here")
  tab.click("Save skit")
  expect captions(tab) == ["…"]
  tab.reload()
  expect lengths(tab) == ["Skit, 2.5 s"]
  wait(200ms)
  last = Pose.from_code(sample_last_face) else panic("it's unreadable")
  expect tab.is_visible("Play skit of 2.5 s, {last.mood().label}: {last.mood().remark}")
}

test "a skit that's saved under two captions before its face is found gets both pictures" {
  set_time_limit(120s)
  tab = open_fresh(idle_code("One"))
  tab.click("Save skit")
  tab.type("Caption", "Two")
  tab.click("Save skit")
  expect captions(tab) == ["Two", "One"] and lengths(tab) == ["Skit, 4 s", "Skit, 4 s"]
  expect blank_pictures(tab) == 2
  wait(2s)
  expect captions(tab) == ["Two", "One"] and blank_pictures(tab) == 0

  // No time passes here, so these faces come from the storage.
  tab.reload()
  expect captions(tab) == ["Two", "One"] and blank_pictures(tab) == 0
}

test "a face that there's no room to store still shows, and a broken skit doesn't hold it up" {
  set_time_limit(120s)
  tab = open_held()
  store_entries(tab, [sample_skit, "skit.torn"])
  tab.set_storage_full(true)
  wait(200ms)
  expect captions(tab).size == 1 and blank_pictures(tab) == 0
  expect stored_entries(tab) == [sample_skit, "skit.torn"] and not tab.is_visible(unsaved_warning)
}
