# Reviews

## 2027-01-09, of 6539e2b

Three bugs were seen, all on the released page in headless Chromium.

### Bugs, worst first

**1. Ctrl+Z while a skit plays erases the whole caption.**
- Input: save a skit of 4 s with the caption `mine`, reload, choose it from the album, and Pause. Type ` too` at the end of the caption. Move the slider to 3 s, press End here and then Play, and press Ctrl+Z while it plays, as someone who regrets the cut would. The cut isn't needed: any typing in the box, Play and Ctrl+Z will do.
- Right answer: the caption is still `mine too`, or at worst `mine`, which is what Ctrl+Z leaves if Play isn't pressed. The ticket says that the box hides its words and "the caption itself doesn't change".
- What it did: the caption became blank, even the part that came from the album. Nothing shows it until the skit ends on his own remark, since the box looks empty while it plays anyway. Redo doesn't bring it back.

**2. A pose's link that's cut short opens with part of its punchline, and no warning.**
- Input: Copy link with the caption `I told you not to touch the red one.`, take the last 20 characters off, and open it in a page that's 2 s into a recording.
- Right answer: a warning, and no change. README.md says "A broken link costs nothing", and that's what a skit's link gets, or this one with 2, 3 or 52 characters off.
- What it did: it dropped the recording, replaced the face, and showed “I told you not to tou”, with no warning. With 48 off, the friend reads “I was using those.”, as if there were no caption. It also opened with 1, 4, 8, 12, 16, 24 or 40 off.

**3. A tab that was once refused a save can't save again after another tab makes room.**
- Input: with six poses in the album and the storage full, Save pose in tab A, which is refused. In tab B delete three poses and save one, which works. Free the rest of the storage too, and Save pose in A.
- Right answer: it's saved, since the browser would take it. README.md says that the album warns "until a save works".
- What it did: it said "This browser wouldn't save the pose." with the storage nearly empty. Deleting in A wasn't saved either, and A never showed B's changes. A reload dropped both of A's poses. A did warn throughout, and nothing of B's was lost.

### For the owner to decide

- **Save skit gives no sign that it's waiting,** which README.md names. Pressed 2 s after opening a skit of 15 s, it took about 4 s, or 18 s on a CPU slowed four times. A reload 1.5 s after the press left nothing in the album.
- **The album gives away the punchline** of a skit that's played from it, which README.md names. At 1280 by 800 the words are in view right after the entry is clicked.
- **Start here can leave half a tenth,** which README.md names, though the ticket asks for a tenth. A skit of 9.95 s that's cut at 9.9 keeps 0.05 s, and reads "0.1 s".
- **What Start here cuts off is still sent,** which README.md names. With 14.9 s of 15 cut off, the link was no shorter, and the page showed the face that it had before for 2 s. The page doesn't tell the sender.
- **Going to the link that's already in the address bar does nothing.** Open a skit's link, cut the skit, and go to that link again in the same tab: the cut skit stays, with no notice. A reload brings the whole one back. This was a navigation sent to the browser, since there's no address bar here to type in.
- **Notices cover controls that README.md doesn't list:** the tricks at 1280 by 800 when it's scrolled down, Save skit and the album on a phone, and Record, Stop and the slider at 768 by 1024.

### Tried, and found right

- 60 random skits of drags, taps, distances, tricks and the switch. Each was taken over, cut at both ends, saved, and opened from its link and the album in a phone-sized tab. The moments that were compared had the same link and figures, the counts added up to 600, and nothing panicked.
- Cuts by mouse, touch and keys, a skit that's stopped at once, and three saves that queue up between cuts.
- Captions with emoji, Arabic, markup, odd spaces and 60 characters, through both kinds of link. Malformed addresses, and forged cuts at and past a skit's ends.
- Notices in ten window sizes. None lay over the picture.
- Albums of 500 and 2,000 poses, which load in 3 s and 12 s.
- As native code, every trick after every other, and 108 tricks after random messes. Each reached its mood.

### What's called proved

Two slips in a scratch copy left all 134 claims proved. In one, an unreadable link cuts the page's skit and starts a new recording. In the other, the moving face melts toward the opposite of its look. README.md now says where those proofs stop.
