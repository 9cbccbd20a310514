import random
import test_tabs { BrowserTab, wait }
import ./helpers {
  captions, open_held, open_page, save_as, store_entries, stored_entries, unsaved_warning,
}
import ./rules/fixtures { sample_pose }
import ./rules/poses { Pose }

with test_tabs

test "two tabs save to one album" {
  set_time_limit(120s)
  (first, second) = (open_page(), open_page())
  save_as(first, "One")
  save_as(second, "Two")
  expect captions(first) == ["Two", "One"] and captions(second) == ["Two", "One"]
}

test "the page doesn't claim to have saved when the browser is full" {
  tab = open_page()
  tab.set_storage_full(true)
  save_as(tab, "One")
  expect tab.is_visible("This browser wouldn't save the pose.")
    and not tab.is_visible("Pose saved.")
  tab.set_storage_full(false)
  save_as(tab, "Two")
  expect tab.is_visible("Pose saved.")
}

test "a pose that the browser refused doesn't pass for saved once the toast has gone" {
  set_time_limit(120s)
  tab = open_page()
  tab.set_storage_full(true)
  save_as(tab, "One")
  tab.click("Dismiss")
  expect captions(tab) == ["One"] and tab.is_visible(unsaved_warning)
}

type Change = saving | deleting | undoing

// Makes a change to an album that has "Two" in it, and has just lost "One".
fn make(tab: BrowserTab, change: Change) {
  match change {
    :saving => save_as(tab, "Three")
    :deleting => tab.press_in("Delete Deadpan: Two", "enter")
    :undoing => tab.click("Undo")
  }
}

test "after any change, the album is what the next visit will find, or it says that it isn't" {
  set_time_limit(5m)
  tab = open_page()
  for caption in ["One", "Two"] { save_as(tab, caption) }

  tab.press_in("Delete Deadpan: One", "enter")
  tab.set_storage_full(each(true, false))
  make(tab, each(Change.all))
  if each(false, true) {
    tab.set_storage_full(false)
    save_as(tab, "Four")
  }

  (shown, is_warned) = (captions(tab), tab.is_visible(unsaved_warning))
  tab.reload()
  expect is_warned == (captions(tab) != shown)
}

fn delete_as(tab: BrowserTab, caption: Str) { tab.press_in("Delete Bereft: {caption}", "enter") }

test "a tab that was refused saves again once there's room, and keeps what another tab did" {
  set_time_limit(120s)
  (first, second) = (open_held(), open_held())
  for caption in ["a", "b", "c", "d", "e", "f"] { save_as(first, caption) }

  wait(3s)
  first.set_storage_full(true)
  save_as(first, "refused")
  expect first.is_visible(unsaved_warning) and not first.is_visible("Pose saved.")
  for caption in ["f", "e", "d"] { delete_as(second, caption) }

  first.set_storage_full(false)
  save_as(second, "from b")
  save_as(first, "again")
  expect first.is_visible("Pose saved.") and not first.is_visible(unsaved_warning)
  all: List<Text> = ["again", "refused", "from b", "c", "b", "a"]
  expect captions(first) == all and captions(second) == all
  first.reload()
  expect captions(first) == all
}

// Saves a new pose, saves one that the tab shows again, or deletes one. `wanted` has the captions
// that were saved, and haven't been deleted since. A pose isn't saved again while its deletion is
// waiting in the other tab, since only this fake storage refuses one (see test/full_storage.mjs).
fn act_at_random(tab: BrowserTab, edit dice: random.Rng, new_caption: Str, edit wanted: Set<Text>) {
  shown = captions(tab)
  caption: Text = shown.get(dice.below(2 * shown.size + 1)) else new_caption
  if shown.has(caption) and dice.below(2) == 0 {
    delete_as(tab, caption)
    _ = wanted.swap_remove(caption)
  } else if wanted.has(caption) or caption == new_caption {
    save_as(tab, caption)
    wanted.add(caption)
  }
}

test "whatever two tabs do as the storage fills and empties, the last word on each pose stands" {
  set_time_limit(5m)
  tabs = [open_held(), open_held()]
  var dice = random.new(each(1, 2, 3)), wanted = Set<Text>()
  for round in 0..3 {
    for step in 0..10 {
      tab = tabs[dice.below(2)]
      tab.set_storage_full(step >= 3)
      act_at_random(tab, edit dice, "{round}.{step}", edit wanted)
      if not tab.is_visible(unsaved_warning) { expect captions(tab) == stored_captions(tab) }
      wait(1s)
    }

    for index, tab in tabs {
      tab.set_storage_full(false)
      save_as(tab, "Room {round}.{index}")
      wanted.add("Room {round}.{index}")
      expect not tab.is_visible(unsaved_warning) and captions(tab).first() == "Room {round}.{index}"
    }

    expect stored_captions(tabs[0]).sorted() == wanted.keys().sorted()
    for tab in tabs { expect captions(tab) == stored_captions(tab) }
  }
}

// What the next visit will find.
fn stored_captions(tab: BrowserTab) -> List<Text> {
  stored_entries(tab).map(code => (Pose.from_code(code) else panic("it isn't a pose")).caption)
}

test "a save keeps what the tab hadn't heard of, and sets aside an album that can't be read" {
  set_time_limit(120s)
  tab = open_held()
  store_entries(tab, [sample_pose], is_heard: false)
  save_as(tab, "One")
  expect stored_captions(tab) == ["One", "Où sont-ils?"]

  tab.store(:local, "poses", "torn")
  tab.reload()
  save_as(tab, "Two")
  expect stored_captions(tab) == ["Two"] and tab.stored(:local, "poses.unread") == "torn"
}
