# Reviews

## 2027-01-09, of 6539e2b

Three bugs were seen, all on the released page in headless Chromium.

### Bugs, worst first

**1. Ctrl+Z while a skit plays erases the whole caption.**
- Input: save a skit of 4 s with the caption `mine`, reload, choose it from the album, and Pause. Type ` too` at the end of the caption. Move the slider to 3 s, press End here and then Play, and press Ctrl+Z while it plays, as someone who regrets the cut would. The cut isn't needed: any typing in the box, Play and Ctrl+Z will do.
- Right answer: the caption is still `mine too`, or at worst `mine`, which is what Ctrl+Z leaves if Play isn't pressed. The ticket says that the box hides its words and "the caption itself doesn't change".
- What it did: the caption became blank, even the part that came from the album. Nothing shows it until the skit ends on his own remark, since the box looks empty while it plays anyway. Redo doesn't bring it back.

**2. A pose's link that's cut short opens with part of its punchline, and no warning.**
- Input: Copy link with the caption `I told you not to touch the red one.`, take the last 20 characters off, and open it in a page that's 2 s into a recording.
- Right answer: a warning, and no change. README.md says "A broken link costs nothing", and that's what a skit's link gets, or this one with 2, 3 or 52 characters off.
- What it did: it dropped the recording, replaced the face, and showed “I told you not to tou”, with no warning. With 48 off, the friend reads “I was using those.”, as if there were no caption. It also opened with 1, 4, 8, 12, 16, 24 or 40 off.

**3. A tab that was once refused a save can't save again after another tab makes room.**
- Input: with six poses in the album and the storage full, Save pose in tab A, which is refused. In tab B delete three poses and save one, which works. Free the rest of the storage too, and Save pose in A.
- Right answer: it's saved, since the browser would take it. README.md says that the album warns "until a save works".
- What it did: it said "This browser wouldn't save the pose." with the storage nearly empty. Deleting in A wasn't saved either, and A never showed B's changes. A reload dropped both of A's poses. A did warn throughout, and nothing of B's was lost.

### For the owner to decide

- **Save skit gives no sign that it's waiting,** which README.md names. Pressed 2 s after opening a skit of 15 s, it took about 4 s, or 18 s on a CPU slowed four times. A reload 1.5 s after the press left nothing in the album.
- **The album gives away the punchline** of a skit that's played from it, which README.md names. At 1280 by 800 the words are in view right after the entry is clicked.
- **Start here can leave half a tenth,** which README.md names, though the ticket asks for a tenth. A skit of 9.95 s that's cut at 9.9 keeps 0.05 s, and reads "0.1 s".
- **What Start here cuts off is still sent,** which README.md names. With 14.9 s of 15 cut off, the link was no shorter, and the page showed the face that it had before for 2 s. The page doesn't tell the sender.
- **Going to the link that's already in the address bar does nothing.** Open a skit's link, cut the skit, and go to that link again in the same tab: the cut skit stays, with no notice. A reload brings the whole one back. This was a navigation sent to the browser, since there's no address bar here to type in.
- **Notices cover controls that README.md doesn't list:** the tricks at 1280 by 800 when it's scrolled down, Save skit and the album on a phone, and Record, Stop and the slider at 768 by 1024.

### Tried, and found right

- 60 random skits of drags, taps, distances, tricks and the switch. Each was taken over, cut at both ends, saved, and opened from its link and the album in a phone-sized tab. The moments that were compared had the same link and figures, the counts added up to 600, and nothing panicked.
- Cuts by mouse, touch and keys, a skit that's stopped at once, and three saves that queue up between cuts.
- Captions with emoji, Arabic, markup, odd spaces and 60 characters, through both kinds of link. Malformed addresses, and forged cuts at and past a skit's ends.
- Notices in ten window sizes. None lay over the picture.
- Albums of 500 and 2,000 poses, which load in 3 s and 12 s.
- As native code, every trick after every other, and 108 tricks after random messes. Each reached its mood.

### What's called proved

Two slips in a scratch copy left all 134 claims proved. In one, an unreadable link cuts the page's skit and starts a new recording. In the other, the moving face melts toward the opposite of its look. README.md now says where those proofs stop.

## 2027-01-09, second review, of 9c5e71a

This one looked where the first didn't: leaving the page and coming back, a browser that loses things, touch, and the strongest fields. Three more bugs were seen, all on the released page in headless Chromium. The code hasn't changed since the first review, whose bugs weren't tried again. Places are in stage units.

### Bugs, worst first

**4. Save skit can stall for minutes in a hidden tab, and closing the tab then loses the save.**
- Input: open the link of a skit of 15 s (Bereft at once, and Deadpan at 7 s). Press Save skit 2 s later, and half a second after that switch to another tab, as if to answer the friend. Close the skit's tab a minute later, without going back to it.
- Right answer: the skit is in the album. README.md says that Save skit waits "a few seconds", and with the tab in front it took 2.6 s.
- What it did: nothing was saved, and nothing warned of it. In another try it still wasn't saved after 380 s. Going back to the tab finished the save in 1.5 s, and a skit that had been watched to its end was saved at once. The first review's wait of 4 s is the same one, with the tab in front.

**5. While a skit plays, adding words to the caption can replace all of it.**
- Input: open a skit of 8 s with the caption `I told you not to`. While it plays, click in the Caption box, press End, and type ` touch`. Switch to another tab for 20 s, come back, and type ` it`.
- Right answer: `I told you not to touch it`, which is what the same steps give with the skit paused. The ticket says that the box "takes typing" while the skit plays, and that hiding doesn't change the caption.
- What it did: the caption became ` it`. On the return the whole caption was selected, though the caret had been at its end.
- A second way: while that skit plays, drag the text ` touch` into the box and drop it. The caption becomes ` touch`, where a paused skit's becomes `I told you not to touch`.
- Unlike bug 1, both can be seen as they happen, and Ctrl+Z brings the words back.

**6. After the browser's graphics restart, a held face has no liquid and the album has no pictures.**
- Input: with the canvas drawn by the GPU, choose Astonished, Save pose, and open its link. Then restart the GPU process, as a driver's reset would. Here the GPU was SwiftShader, and the restart was DevTools' `Browser.crashGpuProcess`. The canvas got `contextlost` and then `contextrestored`.
- Right answer: the same picture again. README.md says that a pose "stays so until it's woken", and the spec that the liquid is always all there.
- What it did: 15 s later Gerald was drawn with no brows and no mustache, beside "600 drops in 3 pools" and "Pose held". Waking the pose brought the liquid back, but the album's picture stayed blank. Nothing that was saved was lost.

### For the owner to decide

- **Four magnets at 10 mm on one spot make the pool throb without end.** Pointed at 400,420 and left for a minute, they still swung the count astray between 389 and 455. At 400,370 he changed between Worried and Single-minded 66 times in 600 frames. Four at 20 mm, or three at 10 mm, held it steady.
- **A round ball between his eyes reads as two slanting brows.** With red and blue pointed at 400,370, at 20 mm, he's Worried, with slants of +12° and +11°. At 400,290 he's Single-minded, with 0° and +1°. README.md does say that each brow is measured in its own zone.
- **On a phone, scrolling can take over from a held skit.** A swipe up that began on the yellow distance slider scrolled the page, set yellow to 38 mm, and set the liquid flowing. The sliders lie between the face and Save skit.
- **A second finger can't press Stop** while the first holds a magnet. The recording goes on.
- **A skit's link can play out of sight.** Opened in a phone's tab that's already on the page and scrolled to the album, it doesn't bring the face into view, as choosing from the album does.
- **An album that can't be read looks like a new one.** With the last five characters of its stored text cut off by hand, the page said only "Poses that you save are kept here." The next save began a new album. The old text is kept under `poses.unread`, but the page doesn't say so.
- **Two Undos can swap two entries.** Delete the first entry twice, and undo the earlier deletion first. Both come back, in the other order.

### Tried, and found right

- Back to a pose's link and a skit's. Back to a page that the browser had cached while another tab saved, and then saving there: both poses were kept.
- Six deletions in two seconds, undone from the last to the first. A double click on Delete took only one entry.
- Storage that's blocked outright, which warns, and Copy link on plain HTTP, which works.
- A first drag at eight moments of the opening trick, and a right click in the middle of a drag.
- The sliders keep to their figures after a click, a drag, keys, a tap and a swipe.
- A skit of 15 s of the throbbing pool kept time, and ended on the same moment in another tab.
- A held moment through four changes of size and pixel density. A phone on its side in dark mode, a caption of 60 characters in six window sizes, and a photo with 60 Ws.
