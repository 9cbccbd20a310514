import json
import random
import test_tabs { BrowserTab, TestColor, css, open_blank_tab, wait }
import ../album_storage { Kept }
import ../helpers {
  color_in_album_at, copied_code, cut_at, drag, gaps, held_line, is_in_view, is_liquid_at,
  line_under, mood, open_at, open_fresh, open_page, open_posed, open_with_short_skit,
  open_with_skit, place_of, playing_line, posed_line, recording_line, slider, timer, words,
}
import ../rules/fixtures { idle_code, sample_entry, sample_last_face, sample_pose, sample_skit }
import ../rules/pose_links
import ../rules/stage { point }

with test_tabs

fn save_as(tab: BrowserTab, caption: Str) {
  tab.type("Caption", caption)
  tab.click("Save pose")
}

fn captions(tab: BrowserTab) -> List<Text> { tab.texts(css(".album small")) }

fn lengths(tab: BrowserTab) -> List<Text> { tab.texts(css(".album .length")) }

fn blank_pictures(tab: BrowserTab) -> Int { tab.count(css(".album .undeveloped")) }

test "a saved pose outlasts a reload, and comes back with its liquid, magnets and caption" {
  set_time_limit(120s)
  tab = open_page()
  expect tab.is_visible("Poses that you save are kept here.")
  drag(tab, "Red magnet", 220, 110)
  wait(1s)
  save_as(tab, "Really?")
  tab.reload()

  expect color_in_album_at(tab, 300, 305).r > 200
  expect color_in_album_at(tab, 500, 305).r < 60

  tab.click("Restore Skeptical: Really?")
  wait(1s)
  expect mood(tab) == "Skeptical" and words(tab) == "Really?"
  expect place_of(tab, "Red magnet") == (220, 110) and is_liquid_at(tab, 276, 225)
  expect gaps(tab) == ["20 mm", "100 mm", "100 mm", "100 mm"]
}

test "a restored pose leaves no trace of the liquid that it replaces" {
  set_time_limit(120s)
  save_as(open_page(), "Tidy")
  tab = open_posed((zone, seat) => if zone == :left_forehead { seat + point(0, 420) } else { seat })

  expect is_liquid_at(tab, 300, 722)
  tab.click("Restore Deadpan: Tidy")
  wait(100ms)
  expect is_liquid_at(tab, 300, 305) and not is_liquid_at(tab, 300, 722)
}

// His mood, and all that the census says.
fn figures(tab: BrowserTab) -> List<Text> {
  tab.texts(css("figcaption strong, .census :is(h2, dd)"))
}

test "a face that trembles between two moods is saved and restored as the page showed it" {
  set_time_limit(5m)
  tab = open_page()
  drag(tab, "Green magnet", 406, 705)
  tab.type("Green distance", "30")
  wait(5s)
  var shown = List<(Text, List<Text>)>()
  for number in 0..40 {
    shown.push(("Restore {mood(tab)}: {number}", figures(tab)))
    save_as(tab, "{number}")
    wait(200ms)
  }

  expect shown.any(it => it.1[0] == "Deadpan") and shown.any(it => it.1[0] == "Delighted")
  for (button, expected) in shown {
    tab.press_in(button, "enter")
    expect figures(tab) == expected
  }
}

test "a pose that's saved again moves to the front, and isn't kept twice" {
  tab = open_page()
  for caption in ["One", "Two", "One"] { save_as(tab, caption) }

  expect captions(tab) == ["One", "Two"]
}

test "Undo puts a deleted pose back in its place" {
  tab = open_page()
  for caption in ["One", "Two", " "] { save_as(tab, caption) }

  tab.press_in("Delete Deadpan: Two", "enter")
  expect captions(tab) == ["This is my excited face.", "One"]
  tab.click("Undo")
  expect captions(tab) == ["This is my excited face.", "Two", "One"]
}

test "two tabs save to one album" {
  set_time_limit(120s)
  (first, second) = (open_page(), open_page())
  save_as(first, "One")
  save_as(second, "Two")
  expect captions(first) == ["Two", "One"] and captions(second) == ["Two", "One"]
}

test "the page doesn't claim to have saved when the browser is full" {
  tab = open_page()
  tab.set_storage_full(true)
  save_as(tab, "One")
  expect tab.is_visible("This browser wouldn't save the pose.")
    and not tab.is_visible("Pose saved.")
  tab.set_storage_full(false)
  save_as(tab, "Two")
  expect tab.is_visible("Pose saved.")
}

const unsaved_warning =
  "This browser hasn't saved the latest changes here. They'll go when the page does."

test "a pose that the browser refused doesn't pass for saved once the toast has gone" {
  set_time_limit(120s)
  tab = open_page()
  tab.set_storage_full(true)
  save_as(tab, "One")
  tab.click("Dismiss")
  expect captions(tab) == ["One"] and tab.is_visible(unsaved_warning)
}

type Change = saving | deleting | undoing

// Makes a change to an album that has "Two" in it, and has just lost "One".
fn make(tab: BrowserTab, change: Change) {
  match change {
    :saving => save_as(tab, "Three")
    :deleting => tab.press_in("Delete Deadpan: Two", "enter")
    :undoing => tab.click("Undo")
  }
}

test "after any change, the album is what the next visit will find, or it says that it isn't" {
  set_time_limit(5m)
  tab = open_page()
  for caption in ["One", "Two"] { save_as(tab, caption) }

  tab.press_in("Delete Deadpan: One", "enter")
  tab.set_storage_full(each(true, false))
  make(tab, each(Change.all))
  if each(false, true) {
    tab.set_storage_full(false)
    save_as(tab, "Four")
  }

  (shown, is_warned) = (captions(tab), tab.is_visible(unsaved_warning))
  tab.reload()
  expect is_warned == (captions(tab) != shown)
}

// A page whose pose is held, so that two saves differ only in their captions.
fn open_held() -> BrowserTab { open_at("/#{sample_pose}") }

fn delete_as(tab: BrowserTab, caption: Str) { tab.press_in("Delete Bereft: {caption}", "enter") }

test "a tab that was refused saves again once there's room, and keeps what another tab did" {
  set_time_limit(120s)
  (first, second) = (open_held(), open_held())
  for caption in ["a", "b", "c", "d", "e", "f"] { save_as(first, caption) }

  wait(3s)
  first.set_storage_full(true)
  save_as(first, "refused")
  expect first.is_visible(unsaved_warning) and not first.is_visible("Pose saved.")
  for caption in ["f", "e", "d"] { delete_as(second, caption) }

  first.set_storage_full(false)
  save_as(second, "from b")
  save_as(first, "again")
  expect first.is_visible("Pose saved.") and not first.is_visible(unsaved_warning)
  all: List<Text> = ["again", "refused", "from b", "c", "b", "a"]
  expect captions(first) == all and captions(second) == all
  first.reload()
  expect captions(first) == all
}

// Saves a new pose, saves one that the tab shows again, or deletes one. `wanted` has the captions
// that were saved, and haven't been deleted since. A pose isn't saved again while its deletion is
// waiting in the other tab, since only this fake storage refuses one (see test/full_storage.mjs).
fn act_at_random(tab: BrowserTab, edit dice: random.Rng, new_caption: Str, edit wanted: Set<Text>) {
  shown = captions(tab)
  caption: Text = shown.get(dice.below(2 * shown.size + 1)) else new_caption
  if shown.has(caption) and dice.below(2) == 0 {
    delete_as(tab, caption)
    _ = wanted.swap_remove(caption)
  } else if wanted.has(caption) or caption == new_caption {
    save_as(tab, caption)
    wanted.add(caption)
  }
}

test "whatever two tabs do as the storage fills and empties, the last word on each pose stands" {
  set_time_limit(5m)
  tabs = [open_held(), open_held()]
  var dice = random.new(each(1, 2, 3)), wanted = Set<Text>()
  for round in 0..3 {
    for step in 0..10 {
      tab = tabs[dice.below(2)]
      tab.set_storage_full(step >= 3)
      act_at_random(tab, edit dice, "{round}.{step}", edit wanted)
      if not tab.is_visible(unsaved_warning) { expect captions(tab) == stored_captions(tab) }
      wait(1s)
    }

    for index, tab in tabs {
      tab.set_storage_full(false)
      save_as(tab, "Room {round}.{index}")
      wanted.add("Room {round}.{index}")
      expect not tab.is_visible(unsaved_warning) and captions(tab).first() == "Room {round}.{index}"
    }

    expect stored_captions(tabs[0]).sorted() == wanted.keys().sorted()
    for tab in tabs { expect captions(tab) == stored_captions(tab) }
  }
}

// What the next visit will find.
fn stored_captions(tab: BrowserTab) -> List<Text> {
  stored_entries(tab).map(code => (Pose.from_code(code) else panic("it isn't a pose")).caption)
}

test "a save keeps what the tab hadn't heard of, and sets aside an album that can't be read" {
  set_time_limit(120s)
  tab = open_held()
  tab.store(:local, "poses", json.encode(Kept { entries: [sample_pose] }), is_heard: false)
  save_as(tab, "One")
  expect stored_captions(tab) == ["One", "Où sont-ils?"]

  tab.store(:local, "poses", "torn")
  tab.reload()
  save_as(tab, "Two")
  expect stored_captions(tab) == ["Two"] and tab.stored(:local, "poses.unread") == "torn"
}

test "a skit is kept once beside an older pose, and choosing either shows it on a phone" {
  set_time_limit(5m)
  tab = open_with_skit()
  tab.resize(390, 800)
  tab.store(:local, "poses", "\{\"codes\":[\"{sample_pose}\"]}")
  for _ in 0..2 { tab.click("Save skit") }

  tab.reload()
  expect captions(tab) == ["This is my excited face.", "Où sont-ils?"]
  expect lengths(tab) == ["Skit, 8 s"]

  skit = "Play skit of 8 s, Deadpan: This is my excited face."
  tab.hover(skit)
  expect not is_in_view(tab, css(".stage"))
  tab.click(skit)
  wait(950ms)
  expect is_in_view(tab, css(".stage")) and is_in_view(tab, css(".transport"))
  expect timer(tab) == "0.0 / 8 s"
  wait(3550ms)
  expect mood(tab) == "Bereft" and line_under(tab) == playing_line

  tab.click("Restore Bereft: Où sont-ils?")
  wait(1s)
  expect is_in_view(tab, css(".stage")) and line_under(tab) == posed_line
  expect pose_links.read(copied_code(tab))?.code() == sample_pose
  tab.click("Save pose")
  expect captions(tab) == ["Où sont-ils?", "This is my excited face."]
}

test "a skit is saved with its last face and the caption in the box, whatever is on the stage" {
  set_time_limit(120s)
  tab = open_with_short_skit()
  (skit, last) = (copied_code(tab, button: "Copy skit link"), copied_code(tab))
  tab.click("Deadpan")
  wait(1s)
  tab.click("Record")
  tab.type("Caption", "Well?")
  tab.click("Save skit")
  expect tab.is_visible("Skit saved.") and line_under(tab) == recording_line

  expect color_in_album_at(tab, 300, 305).r > 200

  tab.type("Caption", "")
  tab.click("Play skit of 1 s, Skeptical: Well?")
  expect tab.is_disabled("Stop") and words(tab) == "This is my excited face."

  // Its last face hasn't been worked out again yet, and it's still the same entry.
  tab.click("Save skit")
  wait(2100ms)
  expect captions(tab) == ["Well?"] and words(tab) == "Well?"
  tab.type("Caption", "")
  expect (copied_code(tab, button: "Copy skit link"), copied_code(tab)) == (skit, last)
}

// The code of a 15 s skit with the caption "Gone.", in which he loses his brows after 10 s, and of
// its last moment.
fn late_loss() -> (Text, Text) {
  tab = open_page()
  tab.set_frame_rate(5)
  tab.click("Record")
  wait(10s)
  tab.click("Bereft")
  wait(5500ms)
  tab.type("Caption", "Gone.")
  codes = (copied_code(tab, button: "Copy skit link"), copied_code(tab))
  tab.close()
  codes
}

fn is_liquid_in_album_at(tab: BrowserTab, x: F64, y: F64) -> Bool {
  color_in_album_at(tab, x, y) is TestColor { r: 0..=59, a: 255, .. }
}

test "a friend's skit is kept though the tab is closed straight after Save skit" {
  set_time_limit(5m)
  (skit, last) = late_loss()
  friend = open_blank_tab(browser: "friend")
  friend.visit("/#{skit}")
  friend.click("Save skit")
  friend.hide()
  friend.close()

  tab = open_at("/", browser: "friend")
  expect captions(tab) == ["Gone."] and lengths(tab) == ["Skit, 15 s"]
  wait(1s)
  expect is_liquid_in_album_at(tab, 100, 215) and not is_liquid_in_album_at(tab, 300, 305)

  tab.set_frame_rate(5)
  tab.click("Play skit of 15 s, Bereft: Gone.")
  wait(16500ms)
  expect line_under(tab) == held_line and copied_code(tab) == last
}

fn stored_entries(tab: BrowserTab) -> List<Text> {
  json.try_decode<Kept>(tab.stored(:local, "poses") else "\{}")?.entries
    else panic("it's unreadable")
}

test "a skit is stored at once and only once, and its last face joins it in its place" {
  set_time_limit(120s)
  tab = open_fresh(sample_skit)
  for _ in 0..2 { tab.click("Save skit") }

  expect stored_entries(tab) == [sample_skit] and tab.is_visible("Skit saved.")
  tab.click("Save pose")
  tab.focus(css(".album li:last-child .plain"))
  wait(200ms)
  expect stored_entries(tab)[1..] == [sample_entry]
  expect tab.is_focused(css(".album li:last-child .plain"))

  wait(4s)
  tab.click("Save skit")
  expect stored_entries(tab) is [first, _] and first == sample_entry

  // Here the album knows its last face, and the skit on the stage doesn't.
  tab.reload()
  tab.click("Save skit")
  expect stored_entries(tab) is [again, _] and again == sample_entry
}

test "a skit that's deleted before its face is found stays deleted, unless that's undone" {
  set_time_limit(120s)
  tab = open_fresh(sample_skit)
  tab.click("Save skit")
  expect blank_pictures(tab) == 1
  if each(false, true) {
    tab.store(:local, "poses", json.encode(Kept {}), is_heard: false)
    wait(1s)
    expect stored_entries(tab).is_empty() and captions(tab).is_empty()
  } else {
    tab.press_in(css(".album .delete"), "enter")
    wait(1s)
    expect stored_entries(tab).is_empty() and captions(tab).is_empty()
    tab.click("Undo")
    wait(200ms)
    expect stored_entries(tab) == [sample_entry]
  }
}

test "a skit that's cut and saved just before a reload gets its face and his remark" {
  set_time_limit(120s)
  tab = open_fresh(sample_skit)
  tab.type("Caption", "")
  tab.type(slider, "0.5")
  wait(10ms)
  tab.click("Start here")
  tab.click("Save skit")
  expect captions(tab) == ["…"]
  tab.reload()
  expect lengths(tab) == ["Skit, 2.5 s"]
  wait(200ms)
  last = Pose.from_code(sample_last_face) else panic("it's unreadable")
  expect tab.is_visible("Play skit of 2.5 s, {last.mood().label}: {last.mood().remark}")
}

test "a skit that's saved under two captions before its face is found gets both pictures" {
  set_time_limit(120s)
  tab = open_fresh(idle_code("One"))
  tab.click("Save skit")
  tab.type("Caption", "Two")
  tab.click("Save skit")
  expect captions(tab) == ["Two", "One"] and lengths(tab) == ["Skit, 4 s", "Skit, 4 s"]
  expect blank_pictures(tab) == 2
  wait(2s)
  expect captions(tab) == ["Two", "One"] and blank_pictures(tab) == 0

  // No time passes here, so these faces come from the storage.
  tab.reload()
  expect captions(tab) == ["Two", "One"] and blank_pictures(tab) == 0
}

test "a face that there's no room to store still shows, and a broken skit doesn't hold it up" {
  set_time_limit(120s)
  tab = open_held()
  tab.store(:local, "poses", json.encode(Kept { entries: [sample_skit, "skit.torn"] }))
  tab.set_storage_full(true)
  wait(200ms)
  expect captions(tab).size == 1 and blank_pictures(tab) == 0
  expect stored_entries(tab) == [sample_skit, "skit.torn"] and not tab.is_visible(unsaved_warning)
}

test "a cut skit is saved beside the whole one, which stays as it was" {
  set_time_limit(5m)
  tab = open_with_skit(dead_air: 2s)
  tab.click("Save skit")
  cut_at(tab, "6", "End here")
  tab.click("Save skit")
  tab.reload()
  expect lengths(tab) == ["Skit, 6 s", "Skit, 10 s"]
  expect tab.is_visible("Play skit of 6 s, Bereft: I was using those.")

  tab.click("Play skit of 10 s, Deadpan: This is my excited face.")
  wait(10900ms)
  expect line_under(tab) == playing_line
  wait(200ms)
  expect line_under(tab) == held_line and timer(tab) == "10.0 / 10 s"
}

test "a skit from the album can be cut, and cut again, and the album changes only on saving" {
  set_time_limit(120s)
  tab = open_with_short_skit()
  last = copied_code(tab)
  for length in ["1", "0.7"] {
    tab.click("Save skit")
    stored = tab.stored(:local, "poses")
    tab.click("Play skit of {length} s, Skeptical: Go on.")
    wait(200ms)
    cut_at(tab, "0.3", "Start here")
    expect tab.stored(:local, "poses") == stored
  }

  tab.click("Save skit")
  tab.reload()
  expect lengths(tab) == ["Skit, 0.4 s", "Skit, 0.7 s", "Skit, 1 s"]
  tab.click("Play skit of 0.4 s, Skeptical: Go on.")
  wait(1600ms)
  expect timer(tab) == "0.4 / 0.4 s" and copied_code(tab) == last
}

test "a skit is deleted, brought back and refused as a pose is" {
  set_time_limit(120s)
  tab = open_with_short_skit()
  tab.type("Caption", "One")
  tab.click("Save skit")
  save_as(tab, "Two")
  tab.press_in("Delete skit of 1 s, Skeptical: One", "enter")
  expect captions(tab) == ["Two"] and tab.is_visible("Skit deleted.")
  tab.click("Undo")
  expect captions(tab) == ["Two", "One"]

  wait(3s)
  tab.set_storage_full(true)
  tab.click("Save skit")
  expect tab.is_visible("This browser wouldn't save the skit.") and tab.is_visible(unsaved_warning)
  expect not tab.is_visible("Skit saved.")
}

test "the face and its controls stay in view beside a long album" {
  set_time_limit(120s)
  tab = open_with_short_skit()
  tab.click("Save skit")
  for number in 0..24 { save_as(tab, "{number}") }

  tab.click(css(".album li:last-child .plain"))
  expect is_in_view(tab, css(".stage")) and is_in_view(tab, css(".transport"))
  tab.click("Pause")
  expect is_in_view(tab, css(".album li:last-child .plain"))
}
