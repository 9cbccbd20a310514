# Magnetic Liquid Eyebrows

Gerald's eyebrows and mustache are ferrofluid. Lead them around with four magnets, raise them into spikes, or pull them clean off his head, and see what he makes of it.

    stet run --watch    # serves the page
    stet test           # runs the tests, some of them in Chromium
    stet test --scripts # also runs those in test/, which drive the built page with node
    stet prove          # proves the claims
    stet release        # writes the site to site/dist

It's written in Stet, whose pages are experimental. It has only been tried in Chromium.

## Playing

- **Drag a magnet,** with a mouse or several fingers, or focus it and use the arrow keys.
- **Move it closer or farther** with its slider, the wheel, or `+` and `-`. A tap or Enter lifts it away or lowers it. A distant magnet bends a brow, and a near one tears it off.
- Dropped liquid creeps home, unless you switch on **Liquid stays where you drop it**.
- A brow takes 90 drops, half of what it starts with, and with fewer it's missing. It takes 30 to make half a mustache, or a runaway pool for him to watch, and 30 on each side for the brows to meet.
- His mouth follows his mustache, but he doesn't smile while he's furious, worried or weary. A corner that would have risen then stays at rest.
- **Show me how** leads the magnets to nine of his fourteen moods. The rest are yours to find.
- **Save pose** keeps the face and its caption in this browser. **Photo** downloads it, and **Copy link** puts the whole pose in an address for a friend. A link that's cut short or altered gets a warning, and changes nothing.
- If the browser refuses a save, the album shows it with a warning, and it goes in with the next change that there's room for. Meanwhile what other tabs save and delete still shows, and stands.
- A pose that's restored, or opened from a link, holds still until you touch a magnet, a distance, the switch or a trick. A line under the face says so. You can caption, save, photograph and send it without waking it.
- If the browser's graphics restart, the picture and the album's pictures are drawn again, and nothing is woken. In an album of hundreds, those far from view take longer than two seconds.
- Where the controls stand beside the picture, notices keep off it and the words under it.

## Skits

- **Record** starts from the face as it stands, and takes in all that the magnets, their distances and the switch do, until **Stop** or for 15 seconds. Time in a hidden tab doesn't count. Choosing from the album, or opening a readable link, drops an unfinished recording. The page keeps its skit until another is finished or opened.
- **Play** runs it once and holds its last moment. **Pause** holds the present one, and the slider any tenth of a second. Play goes on from a held moment, and otherwise starts again. Whatever wakes a pose takes over from a skit, and doesn't change it.
- **Start here** cuts off all that comes before the held moment, and **End here** all that comes after it. That moment stays held, the slider and the length count from the new start, and the focus goes to Play. What's left plays just as it did. A cut has no Undo, and changes neither the caption nor the album.
- Those two work only while a moment of the skit is held, and not while it's still being found. Each is disabled where it would cut nothing, or leave less than a tenth of a second. The slider's last step counts as a tenth, though rounding can make it as short as half of one.
- The caption is the punchline: while a skit plays he makes his own remarks, and the caption shows once it's paused or over. Meanwhile the Caption box hides its words too, unless it has the focus. Typing, undo and redo work there just as they do when it's paused.
- **Save pose**, **Photo** and **Copy link** keep the present moment, and interrupt nothing.
- **Save skit** puts it in the album at once, and **Copy skit link** in an address with at most 16,000 characters after the #. Both take the caption that's in the box. A skit that's opened shows its first moment for a second, and then plays. A link that's cut short, unreadable or over 15 seconds gets a warning, and changes nothing.
- A skit's picture in the album is its last face. If that hasn't been worked out yet, the picture is blank for a few seconds, in this visit or the next, and a skit with no caption has “…” under it meanwhile.

### In another make of browser

A skit should play the same in any browser, but that hasn't been tried: there's only Chromium here. A link has the first moment and what the player did, and each browser works out the liquid again. So a difference in the last digit of one sum could grow into another ending, and nothing would warn of it.

What's known is that the liquid uses plain arithmetic and square roots, which IEEE 754 fixes to the bit, and Stet's own sine and cosine. Watched by hand through a whole skit, the page never called the browser's `Math.sin`, `Math.pow` or the like, which may differ between makes. The liquid takes nothing from the clock, the frame rate or the window. A test replays a skit that Chromium recorded as native code, with no browser, and it ends on the same moment.

## Limits

- Only the mustache's slant counts, so he ignores its height, and can be deadpan with half of it gone. A half that's rolled into a ball is level, which counts as curling up.
- Each brow is measured in its own zone, so a round ball between his eyes can read as two slanting brows.
- Four magnets at 10 mm on one spot make the pool throb without end, which can make his mood flicker.
- An unsaved face has no Undo. A trick, a restored pose, a friend's link or a reload replaces it.
- A pose's link from before they began with `#pose.` still opens, but a cut in its caption may go unnoticed. It then opens with part of the caption, and no warning.
- The album is in the browser's local storage, so a browser that's killed can lose its last minute of saves. That storage has no lock, so if two tabs save within a few milliseconds, one save may be lost.
- An album that can't be read looks like a new one. The next save keeps its text under `poses.unread`, but the page doesn't say so.
- Undoing two deletions, the earlier one first, can swap the two entries.
- Going to the link that's already in the address bar does nothing. A reload opens it again.
- A link that's opened in a tab that's scrolled down doesn't bring the face into view, so a skit can play out of sight.
- On a phone, a scroll that starts on a distance slider moves it, and so takes over from a held skit.
- A second finger can't press Stop while the first holds a magnet.
- His eyes follow only a magnet that a pointer holds, and not one that the keys move.
- A skit takes in the magnets 60 times a second. If three or four keep moving at once, that can fall to 30, so that the link fits. Blinks aren't recorded.
- A skit's length is shown to the nearest tenth, and the slider's last stop is its very end.
- A skit that has just been opened takes a few seconds to work through. Until then the slider may say "Finding that moment…". A still that's asked for during that search holds up the page until the moment is found.
- A skit keeps time down to 4 frames a second, in recording and in playing. Otherwise the liquid slows down below 20.
- An unsaved skit has no Undo either.
- What Start here cuts off is never shown, but stays in the skit's code as a lead-in, since that's the only way for a link to have the very same liquid. So the link is no shorter, and on opening it the page keeps the face that it had, and says "Finding that moment…", until it has worked through the lead-in. For the busiest skit that took 0.2 s with 2 s cut off, and 1.5 s with 14.9 s cut off, or 5 s on a CPU slowed four times. What End here cuts off is gone.
- The album shows each entry's words even while that skit plays. The Caption box hides them only from sight, so a screen reader can read them there too.
- Notices lie over controls for their few seconds. Beside the picture that's the distance sliders, or the tricks or the album once scrolled. On a phone it can be Save skit and the album, and on an upright tablet Record, Stop and the skit's slider.
- Any change to how the liquid flows would change the skits that have been saved and sent. The test of rules/sample_skit.txt is there to notice that.

## The rules

The proofs are about what the rules work out. That the page gives the rules the right scene, and shows their answers, is only tested, except where a line below says more.

**The liquid always adds up to 600 drops.**
- Proved: there are always 600 drops, all on the stage, even in a pose from a forged link. Each drop is in exactly one pool. The counts for the two brows, the mustache and what's astray add up to 600. A brow's or the mustache's count is the number of drops in its zone of the face, leaving out specks of under six drops.
- Only tested: how the drops move, that none jumps, that they creep home, and that the page goes to rest only once they've lain still for 20 seconds. So are which drops share a pool, and where the zones' edges are.

**Spikes rise only where the local field beats surface tension and gravity.**
- Proved: every spike has a drop within 2 mm of its base, and a field of over 15 mT there. A spike does rise at each wet place in the rings around the strongest magnet, once the field there is over 15.01 mT. The field is too weak wherever all four magnets are at least a quarter of the stage away. The code that draws the liquid is given just those spikes, and the scene's own drops.
- Only tested: where the rings lie, the spikes' height and lean, and their pixels. A pool on the canvas bristles in a strong field, ripples just above the threshold, and lies flat just below it.

**The face takes its expression from the pools' actual height and slant.** The code that measures them is given the drops, and nothing else. It rounds their places to a twelfth of a millimeter, as a saved pose does.
- Proved, about the measuring: each brow, and each half of the mustache, is measured from the drops in its own zone, and from how tall the pools are that reach into it. A brow is missing exactly when its count is under 90.
- Proved, about his mood: none of the fourteen shows without its cause. For instance, he's astonished only with both brows up, and shaven only with no mustache. Each does show in its plain case, such as worried when both brows slant up by 6°. He's never deadpan with a brow missing, or measured as 12 mm high or low, or as slanting by 12°. Swapping the sides doesn't change his mood.
- Proved, about the look that he settles into: an eye widens exactly when its brow is up or gone, and narrows when it's down, and its lid tilts the brow's way. A corner of the mouth rises only with its own tip of the mustache, and always falls with it. When he's delighted one corner is up, by at least as much as the other is down, and when he's glum it's the reverse. Neither corner is up while he's furious, worried or weary, even as one look melts into the next. His jaw drops exactly when each brow is 10 mm up or gone.
- Proved, about the drawing: a lid is turned the way that it should tilt, except in a blink or for less than a degree.
- Only tested: the arithmetic of height and slant, at every angle, whether the brows meet, where he looks, and that the magnets can reach all fourteen moods. So is that the moving face does settle into its look, and how that's drawn: tests read back each lid's height and tilt, the pupils, and the mouth's corners and jaw.
- Checked at run time: a measured height or slant is within the range that the proofs cover.

**A pose comes back as it was saved, and stays so until it's woken.** One that was saved when 30 drops made a brow has the same liquid, and is read by today's rules.
- Proved: if a pose is read back from the album or a whole link, it has the counts, heights and slants that it was saved with, and so the same mood.
- Only tested: that it does read back, with its magnets and caption, and that the page, the album and the photo's name show that mood. So is all of the holding: that nothing moves, what wakes it and what doesn't, and the line that says so.

**A skit plays back as it was performed.**
- Proved: a skit's liquid, magnets and switch at any moment are the same whether it's being recorded, played or jumped to, and recording on changes no earlier moment. What's proved here about the drops, the spikes, the face and the magnets is proved for every scene, so it holds in a forged skit too.
- Proved: no skit is longer than 15 seconds, counting what Start here has cut off, and no skit's link has more than 16,000 characters after the #.
- Only tested: that a skit takes in what the player did, that a link or the album gives back the very same skit, and that a link that's cut short or altered is refused. So is all that the page does with a skit: showing the right moment at any frame rate, his eyes, the caption and its box, taking over, and the album's last face.

**A cut takes off one end of a skit, and changes nothing else.**
- Proved: the moment that's cut at stays the same, and becomes the first or the last. The other end stays where it was, and each moment that's left has the same liquid, magnets and switch as before.
- Proved: a cut takes something off, and leaves at least a tenth of a second, or half of one from the slider's last step. It's allowed at every stop between the slider's ends, and at every moment that's a tenth or more from both.
- Only tested: that a link or the album gives back the cut skit, and all that the page does: when the buttons work, the slider and the length, that what's cut off never shows, and that the album and the caption are left alone.

**What's saved is kept, or the page says that it isn't.**
- Proved: Save pose and Save skit try to write the album before the press is over, with nothing to wait for.
- Proved: saving or deleting adds or removes that one entry. When a tab takes in the stored album, what another tab saved is there, what it deleted is gone, and nothing else comes or goes, so a refused save still waits.
- Only tested: the entries' order, that they reach the browser's storage, the warning, a skit's last face joining it later, and two tabs taking turns as the storage fills and empties.

**The photo's foot has the caption, or his remark if that's blank.**
- Proved: the one line that's written on a photo is those words in quotation marks, less any spaces around them.
- Only tested: that it's in the downloaded file, where it lies, and that other capitals give other pixels. No test reads the letters themselves from the pixels.

**A magnet can always be got back.**
- Proved: its spot and the middle of its horseshoe stay on the stage, whatever a drag, a trick or a link asks for.

**A broken link costs nothing.**
- Proved: a link that can't be read doesn't wake the face, set the caption, or open a pose or a skit.
- Proved: a pose's link, as they're made today, can't be read as a pose once it has lost any of its end. A whole one reads just as its entry in the album does.
- Only tested: the warning, which other links can't be read, and that the face and a finished skit stay, and a recording goes on.

Nothing else is proved about the drawing or the photo, and nothing about the controls. Page tests use the controls and read back the figures, and the scripts in test/ try a restart of the graphics, a storage that's really full, and the hidden caption's pixels. Tests also decode the downloaded photo, and compare it with the page. No test judges how handsome he is.

The physics is a toy's. Magnets' strengths add, and never cancel. A millimeter of a magnet's distance from the skin counts for a third of one across the face. Gravity presses the liquid onto the face, so nothing drips. Spikes are placed in rings, out to 55 mm from each magnet, and don't emerge from the flow.

## The code

In site/src, rules/ has the liquid, the field, the face, skits and the album, with no page in them. paint/ draws on the 2D canvas, and shades the liquid in Wasm. play.stet has the scene's state, and views/ has the controls. png_reading.tests decodes the photo for its tests, since this copy of Stet has no PNG library.

The page uses Stet's look, icons, toasts and gestures. It leaves out widgets/shortcuts, since its keys belong to the focused magnet, and extra/sortable, since the album is simply newest first. The skit's slider has one thumb, so it's the browser's own.
