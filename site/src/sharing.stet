// Sends a pose to a friend, and opens one that a friend has sent.
import browser
import widgets/toasts
import ./paint/photo
import ./play
import ./rules/poses { Pose }

pub action download_photo() {
  skip if running

  if await photo.develop(play.pose()) is some(file) {
    Files.download(file)
  } else {
    toasts.show("This browser couldn't make the photo.", kind: :error)
  }
}

pub action copy_link() {
  skip if running

  link = "{window.location.origin}{window.location.pathname}#{play.pose().code()}"
  if await Clipboard.write(link) {
    toasts.show("Link copied. It opens on this face.", kind: :success)
  } else {
    toasts.show("This browser wouldn't copy the link.", kind: :error)
  }
}

// `code` is what follows the # in the page's address.
pub fn open_link(code: Str) {
  // A new address mustn't cost the player their face, unless it has a pose to put in its place.
  claim if Pose.from_code(code) is none { play.stir never called and play.set_caption never called }

  if Pose.from_code(code) is some(pose) { return play.restore(pose) }
  if not code.is_empty() {
    toasts.show("That link's pose couldn't be read.", kind: :warning)
  }
}
