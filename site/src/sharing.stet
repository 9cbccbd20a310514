// Sends a pose or a skit to a friend, and opens one that a friend has sent.
import browser
import widgets/toasts
import ./paint/photo
import ./play
import ./playback
import ./rules/pose_links
import ./rules/skit_codes { CaptionedSkit, kind_of }

pub action download_photo() {
  skip if running

  if await photo.develop(play.pose()) is some(file) {
    Files.download(file)
  } else {
    toasts.show("This browser couldn't make the photo.", kind: :error)
  }
}

pub fn copy_link() {
  copy_address(pose_links.of(play.pose()), "Link copied. It opens on this face.")
}

pub fn copy_skit_link() {
  if playback.skit() is some(skit) {
    copy_address(skit.code(), "Link copied. It plays your skit.")
  }
}

action copy_address(code: Text, notice: Text) {
  skip if running

  if await Clipboard.write("{window.location.origin}{window.location.pathname}#{code}") {
    toasts.show(notice, kind: :success)
  } else {
    toasts.show("This browser wouldn't copy the link.", kind: :error)
  }
}

// `code` is what follows the # in the page's address.
pub fn open_link(code: Str) {
  // A new address mustn't cost the player their face, their skit or their recording, unless it has
  // something to put in its place.
  claim if pose_links.read(code) is none and CaptionedSkit.from_code(code) is none {
    play.stir never called
      and play.set_caption never called
      and play.show never called
      and play.restore never called
      and playback.open never called
  }

  if pose_links.read(code) is some(pose) { return play.restore(pose) }
  if CaptionedSkit.from_code(code) is some(skit) { return playback.open(skit) }
  if not code.is_empty() {
    toasts.show("That link's {kind_of(code).name} couldn't be read.", kind: :warning)
  }
}
